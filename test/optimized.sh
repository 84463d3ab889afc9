#!/bin/sh
# `stet test` builds the .stet scripts without optimizing. This runs them as a user's build would,
# with its tighter layouts and fewer guards.
set -eu

work=$(mktemp -d)
trap 'rm -rf "$work"' EXIT

stet build test/large_lists.stet -o "$work/large_lists"
"$work/large_lists"

stet build test/compacting.stet -o "$work/compacting"
"$work/compacting"

stet build test/changing_limits.stet -o "$work/changing_limits"
"$work/changing_limits"

stet build test/memory.stet -o "$work/memory"
"$work/memory" optimized

stet build test/speed.stet -o "$work/speed"
"$work/speed" optimized
