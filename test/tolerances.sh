#!/bin/sh
# Checks the time of a thousand flames at several tolerances, in an optimized build.
set -e

stet build bench/tolerances.stet -o tmp/tolerances
tmp/tolerances
