#!/bin/sh
# slow/alphabets.sh does the same for more alphabets.
set -e
stet build bench/alphabets.stet -o tmp/alphabets
tmp/alphabets uneven
