#!/bin/sh
# Runs WEEK REPORT at its largest, with 1,000 jobs that work round the clock. Run `stet build` first.
set -e
top=$(cd "$(dirname "$0")/.." && pwd)
folder=$(mktemp -d)
trap 'rm -r "$folder"' EXIT
cd "$folder"
PROGRAM="$top/tmp/main" PORT="${PORT:-9000}" "$top/test/week_model.py" 1000
