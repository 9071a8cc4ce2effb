#!/bin/sh
# Checks both sides of the compact layout's limit on a catalogue's length, in an optimized build.
set -e

stet build checks/lines_per_catalogue.stet -o tmp/lines_per_catalogue
tmp/lines_per_catalogue
