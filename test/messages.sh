#!/bin/sh
# Sorts each size and shape of message buffer once, in an optimized build, which has the vector
# code. The benchmark checks every result.
set -e
stet build bench/messages.stet -o tmp/messages
tmp/messages 1
