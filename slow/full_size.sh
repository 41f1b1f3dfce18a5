#!/bin/sh
# Runs test/large.py on 100,000 records, and on the largest cages that fit in a record. It takes
# about two minutes. PROGRAM is the built program's full path.
set -eu

script=$(cd "$(dirname "$0")/../test" && pwd)/large.py
folder=$(mktemp -d)
trap 'rm -r "$folder"' EXIT
cd "$folder"
"$script" 50000 33
