#!/bin/sh
# Checks both sides of the compact layout's limit on the total number of lines, in an optimized
# build.
set -e

stet build checks/lines_in_all.stet -o tmp/lines_in_all
tmp/lines_in_all
