#!/bin/sh
# The other tests run vector code a lane at a time, on one thread. This compares the built code with
# the plain version, with and without AVX-512, at a real size and at awkward ones.
set -e

stet build bench/main.stet -o tmp/vectors
stet build bench/main.stet --no-avx512 -o tmp/vectors-narrow

for program in tmp/vectors tmp/vectors-narrow; do
  "$program" 900 4096 --compare
  "$program" 70 16400 --compare
  "$program" 333 517 --compare
  "$program" 37 1001 --compare
  "$program" 1 5000 --compare
  "$program" 5000 1 --compare
  "$program" 70 16400 --compare --bandpass
  "$program" 333 517 --compare --bandpass
  "$program" 37 1001 --compare --bandpass
  "$program" 70 16400 --compare --busy
  "$program" 333 517 --compare --bandpass --busy
done
