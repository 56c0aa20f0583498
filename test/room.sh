#!/bin/sh
# Times unused room in a real build. A script's own build runs vector code a lane at a time.
set -eu

folder=$(mktemp -d)
trap 'rm -rf "$folder"' EXIT

stet build tests/room.stet -o "$folder/room"
"$folder/room"
