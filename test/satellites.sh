#!/bin/sh
# Like scans.sh, but with a bandpass.
set -e

stet build tests/satellites.stet -o tmp/satellites
tmp/satellites
