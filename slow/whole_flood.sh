#!/bin/sh
# Runs test/flood.py with the most messages on every drawing, and test/small_server.py with all
# 100,000 of its tries. Each takes about a minute.
set -e
cd "$(dirname "$0")/.."
stet build
project=$PWD folder=$(mktemp -d)
trap 'rm -rf "$folder"' EXIT
cd "$folder"
export PORT="${PORT:-8090}"
export PROGRAM="$project/tmp/main" URL="http://127.0.0.1:$PORT"
DATA=flood "$project/test/flood.py" 1000
DATA=small "$project/test/small_server.py" --keep-trying
