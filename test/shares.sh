#!/bin/sh
# The shares that are lost and caught need too many cells for a test that runs a lane at a time.
set -e

stet build tests/shares/main.stet -o tmp/shares
tmp/shares
