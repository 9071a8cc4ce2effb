#!/bin/sh
# Checks the time of long flames with a resolution, in an optimized build.
set -e

stet build bench/resolution.stet -o tmp/resolution
tmp/resolution
