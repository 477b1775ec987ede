#!/bin/sh
# Like vectors.sh, but with generated shapes and settings, and with odd readings such as NaN.
set -e

stet build tests/varied.stet -o tmp/varied
tmp/varied 1000

stet build tests/varied.stet --no-avx512 -o tmp/varied-narrow
tmp/varied-narrow 1000
