#!/bin/sh
# Checks every answer at the spec's full size, in an optimized build.
set -e

stet build bench/full_size.stet -o tmp/full_size
tmp/full_size
