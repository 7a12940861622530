#!/bin/sh
# The largest evenings again, with 1,000 packs on every line, and on the second with the names that
# are longest in JSON, and a return from every shop. It takes about four minutes.
# Usage: PROGRAM=/path/to/the/server PORT=8099 slow/most_packs.sh
set -e
script=$(cd "$(dirname "$0")/../test" && pwd)/largest.py
folder=$(mktemp -d)
trap 'rm -rf "$folder"' EXIT
cd "$folder"
PACKS=1000 RETURNS=3000 ESCAPES=1 "$script"
