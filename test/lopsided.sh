#!/bin/sh
# Checks how often each byte is moved, with records of up to 32 MiB among tiny ones.
set -e
stet build bench/lopsided.stet -o tmp/lopsided
tmp/lopsided 600
