#!/bin/sh
# Runs the checks that need an optimized build, for their size, their timing or its vector code.
# Each is a program that panics if it finds a fault. Most are kept in tests/optimized/, since Stet
# takes any program in test/ for a script, and runs it unoptimized.
set -eu
folder=$(mktemp -d)
trap 'rm -rf "$folder"' EXIT

# Builds a program, and runs it with each of the given numbers of cores.
check() {
  stet build "$1" -o "$folder/check" >/dev/null
  shift
  for cores in "$@"; do STET_CORES=$cores "$folder/check"; done
}

check test/camera.stet 1 4
check tests/optimized/framed_pan.stet 1 4
check tests/optimized/contact_sheets.stet 4
check tests/optimized/waits.stet 4
check tests/optimized/idle_filters.stet 4
