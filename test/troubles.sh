#!/bin/sh
# Like rates.sh, but for troubles that have spoiled the background, the noise or the quiet level.
set -e

stet build tests/troubles.stet -o tmp/troubles
tmp/troubles
