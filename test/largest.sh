#!/bin/sh
# Checks catalogues on both sides of the compact layout's limit, in an optimized build.
set -e

stet build bench/largest.stet -o tmp/largest
tmp/largest
