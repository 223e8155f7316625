#!/bin/sh
# Runs the scripts that fill the server, with more memory than the gate gives them.
# Run `stet build` first. It takes about 25 minutes on four cores.
project=$(cd "$(dirname "$0")/.." && pwd)
folder=$(mktemp -d)
trap 'rm -rf "$folder"' EXIT
export PROGRAM="$project/tmp/main" PORT="${PORT:-8099}"
cd "$folder" && "$project/test/full_memory.py" 512 && "$project/test/hostile_managers.py" 512 &&
  "$project/test/handover_memory.py" 512 && "$project/test/handover_memory.py" 1024 &&
  "$project/test/full_directory.py" 96 && "$project/test/late_directory.py" 256 &&
  PYTHONPATH="$project/test" "$project/slow/emptied_groups.py"
