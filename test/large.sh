#!/bin/sh
# Sorts 16 MiB of each kind of data in an optimized build. The benchmark checks every result.
set -e
stet build bench/main.stet -o tmp/large
tmp/large 16
