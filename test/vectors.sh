#!/bin/sh
# The ordinary tests run vector code a lane at a time. This runs their random layouts through real
# builds: one with the widest vectors that this processor has, and one without AVX-512.
set -eu

folder=$(mktemp -d)
trap 'rm -rf "$folder"' EXIT

stet build tests/built.stet -o "$folder/widest"
stet build tests/built.stet --no-avx512 -o "$folder/narrow"
"$folder/widest"
"$folder/narrow"
