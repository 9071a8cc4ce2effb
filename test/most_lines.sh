#!/bin/sh
# Checks both sides of the compact layout's limit on the total number of lines, in an optimized
# build.
set -e

stet build bench/most_lines.stet -o tmp/most_lines
tmp/most_lines
