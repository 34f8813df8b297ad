#!/bin/sh
# Runs bench/idle_filters.stet, which checks its own results, in an optimized build.
set -eu
folder=$(mktemp -d)
trap 'rm -rf "$folder"' EXIT
stet build bench/idle_filters.stet -o "$folder/idle_filters" >/dev/null
"$folder/idle_filters"
