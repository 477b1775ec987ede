#!/bin/sh
# Like vectors.sh, but with generated shapes and settings, and with odd readings such as NaN.
set -e

stet build tests/varied.stet -o tmp/varied
tmp/varied 1000
