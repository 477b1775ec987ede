#!/bin/sh
# The detection rates need too many cells for a test that runs a lane at a time.
set -e

stet build tests/rates.stet -o tmp/rates
tmp/rates
