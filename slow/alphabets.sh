#!/bin/sh
# Times recommending in alphabets of many sizes, which takes about two minutes.
set -e
stet build bench/alphabets.stet -o tmp/all_alphabets
tmp/all_alphabets 26 300 1000 3000 20000
