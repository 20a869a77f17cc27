#!/bin/sh
# Runs a million rows through draws in an optimized build. It fails if one is wrong or slow.
set -eu

work=$(mktemp -d)
trap 'rm -rf "$work"' EXIT

stet build bench/draws.stet -o "$work/draws"
"$work/draws"
