#!/bin/sh
# Runs bench/sheets.stet, which checks its own results, in an optimized build.
set -eu
folder=$(mktemp -d)
trap 'rm -rf "$folder"' EXIT
stet build bench/sheets.stet -o "$folder/sheets" >/dev/null
"$folder/sheets"
