#!/bin/sh
# Runs bench/waits.stet, which checks its own results, in an optimized build.
set -eu
folder=$(mktemp -d)
trap 'rm -rf "$folder"' EXIT
stet build bench/waits.stet -o "$folder/waits" >/dev/null
"$folder/waits"
