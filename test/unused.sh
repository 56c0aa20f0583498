#!/bin/sh
# Times unused bytes in a real build. A script's own build runs vector code a lane at a time.
set -eu

folder=$(mktemp -d)
trap 'rm -rf "$folder"' EXIT

stet build tests/unused.stet -o "$folder/unused"
"$folder/unused"
