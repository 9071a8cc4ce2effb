#!/bin/sh
# Checks what a thousand flames name among a million lines, in an optimized build.
set -e

stet build checks/tally.stet -o tmp/tally
tmp/tally
