#!/bin/sh
# Runs test/flood.py with the most messages on every drawing, which takes about a minute.
set -e
cd "$(dirname "$0")/.."
stet build
project=$PWD folder=$(mktemp -d)
trap 'rm -rf "$folder"' EXIT
cd "$folder"
export PORT="${PORT:-8090}"
PROGRAM="$project/tmp/main" URL="http://127.0.0.1:$PORT" "$project/test/flood.py" 1000
