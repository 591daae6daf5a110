#!/bin/sh
# The plain encoder would take minutes in the development build that a script in Stet gets.
set -e
stet build "$(dirname "$0")/plain/compare.stet" -o "$PWD/compare"
./compare
