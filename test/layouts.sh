#!/bin/sh
# Sorts small records by each prefix and by the layout that describes it, in an optimized build. The
# benchmark checks that the results agree.
set -e
stet build bench/layouts.stet -o tmp/layouts
tmp/layouts 1
