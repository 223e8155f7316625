#!/bin/sh
# Runs the scripts that fill the server, with enough memory for several entitlements of the largest size.
# Run `stet build` first. It takes several minutes.
project=$(cd "$(dirname "$0")/.." && pwd)
folder=$(mktemp -d)
trap 'rm -rf "$folder"' EXIT
export PROGRAM="$project/tmp/main" PORT="${PORT:-8099}"
cd "$folder" && "$project/test/full_memory.py" 512 && "$project/test/hostile_managers.py" 512 &&
  "$project/test/handover_memory.py" 512 && "$project/test/handover_memory.py" 1024
