#!/bin/sh
# Runs tests/large_sites.stet as `stet build` makes it, since its limit is a promise about the built
# package. A .stet file in this folder would be run as a development build, which is slower.
set -eu

work=$(mktemp -d)
trap 'rm -rf "$work"' EXIT

stet build tests/large_sites.stet -o "$work/large_sites"
"$work/large_sites" "$@"
