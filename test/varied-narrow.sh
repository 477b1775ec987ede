#!/bin/sh
# Like varied.sh, but without AVX-512.
set -e

stet build tests/varied.stet --no-avx512 -o tmp/varied-narrow
tmp/varied-narrow 1000
