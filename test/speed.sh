#!/bin/sh
# The time limit is for optimized code, which a .stet script isn't.
set -e
stet build bench/main.stet -o tmp/speed
tmp/speed
