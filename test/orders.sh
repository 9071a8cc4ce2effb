#!/bin/sh
# Checks long flames against catalogues in both orders of size, in an optimized build.
set -e

stet build bench/orders.stet -o tmp/orders
tmp/orders
