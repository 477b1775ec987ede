#!/bin/sh
# Like rates.sh, but for particular scans, each with its own limits.
set -e

stet build tests/scans.stet -o tmp/scans
tmp/scans
