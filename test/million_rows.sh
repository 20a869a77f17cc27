#!/bin/sh
# Runs a million rows through draws in an optimized build. It fails if one is wrong or slow.
. "$(dirname "$0")/common.sh"

stet build bench/draws.stet -o "$work/draws"
"$work/draws"
