#!/bin/sh
# Runs test/full_memory.py with enough memory for several entitlements of the largest size.
# Run `stet build` first. It takes several minutes.
project=$(cd "$(dirname "$0")/.." && pwd)
folder=$(mktemp -d)
trap 'rm -rf "$folder"' EXIT
cd "$folder" && PROGRAM="$project/tmp/main" PORT="${PORT:-8099}" "$project/test/full_memory.py" 512
