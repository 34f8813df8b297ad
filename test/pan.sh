#!/bin/sh
# Runs the studio's pan in an optimized build, where the vector code and the threads are real.
# The checksums came from plain filters on one core, which passed over no clear blocks.
set -eu
folder=$(mktemp -d)
trap 'rm -rf "$folder"' EXIT
stet build bench/pan.stet -o "$folder/pan" >/dev/null

check() {
  checksum=$1
  shift
  [ "$("$folder/pan" "$@")" = "checksum $checksum" ] || { echo "the pan of $* is wrong"; exit 1; }
}

check 5554a6eb 8192 60000
check 7456d4ab 8192 3000 10
check f9856f03 4099 6000
check 3064c93e 1000000 40
check 16753364 7 200000
STET_CORES=1 check f9856f03 4099 6000

# Placing pieces gives what padding them by hand does. The frame's is that of a plan with no strips.
check fccd7a78 padded
check fccd7a78 placed
check ab8cbfee cropped

# Skipping the rows outside a camera frame doesn't change it.
check 8a2cb640 frame
check 8a2cb640 skipping

# These are from plans with no strips.
check 3c422eb6 logo
check 5e5a3045 badge
