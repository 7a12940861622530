#!/bin/sh
# The largest evenings again, with 1,000 packs on every line. It takes about two minutes.
# Usage: PROGRAM=/path/to/the/server PORT=8099 slow/most_packs.sh
set -e
script=$(cd "$(dirname "$0")/../test" && pwd)/largest.py
folder=$(mktemp -d)
trap 'rm -rf "$folder"' EXIT
cd "$folder"
PACKS=1000 "$script"
