#!/bin/sh
# Checks every answer at the spec's full size, in an optimized build.
set -e

stet build bench/main.stet -o tmp/bench
tmp/bench
