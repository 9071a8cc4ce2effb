#!/bin/sh
# Checks how a query's time grows with the lines and the catalogues, in an optimized build.
set -e

stet build bench/scaling.stet -o tmp/scaling
tmp/scaling
