#!/bin/sh
# The studio's pan, with two pieces and a frame, matches whole pictures on one core and on four.
# A camera frame skips the same rows on both.
set -eu
folder=$(mktemp -d)
trap 'rm -rf "$folder"' EXIT
stet build test/optimized/framed_pan.stet -o "$folder/framed_pan" >/dev/null
stet build test/camera.stet -o "$folder/camera" >/dev/null

STET_CORES=1 "$folder/framed_pan"
STET_CORES=4 "$folder/framed_pan"
STET_CORES=1 "$folder/camera"
STET_CORES=4 "$folder/camera"
