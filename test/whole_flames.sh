#!/bin/sh
# Checks a thousand flames against a million lines, in an optimized build.
set -e

stet build bench/whole_flames.stet -o tmp/whole_flames
tmp/whole_flames
