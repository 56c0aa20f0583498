#!/bin/sh
# Tests and programs get 64 MiB of stack, but a runtime's threads often have far less. This runs the
# deepest layouts with 2 MiB, and those of 500 levels on a script engine's default stack.
set -eu

folder=$(mktemp -d)
trap 'rm -rf "$folder"' EXIT

stet build tests/deep.stet --stack 2097152 -o "$folder/deep"
"$folder/deep"

stet run tests/deep.stet --js -- 500
stet run tests/deep.stet --wasm -- 500
