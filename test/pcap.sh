#!/bin/sh
# Sorts 16 MiB of pcap records in an optimized build, and then 12 MiB of them in a block with a
# filler. The program checks every result.
set -e
stet build bench/pcap.stet -o tmp/pcap
tmp/pcap
