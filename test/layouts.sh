#!/bin/sh
# Sorts 16 MiB of pcap records in an optimized build, then 12 MiB of them in a block with a filler,
# and small records by each prefix and by the layout that describes it. The benchmark checks every
# result.
set -e
stet build bench/layouts.stet -o tmp/layouts
tmp/layouts 1
