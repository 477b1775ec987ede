#!/bin/sh
# Adds the package to a new program, which has to be told of no guard or loop that isn't proved, and
# has to pass its own `stet prove`. The gate shows neither. Run this from the project's top.
set -e

package=$PWD
work=$(mktemp -d)
trap 'rm -rf "$work"' EXIT
cd "$work"
stet new caller tool empty > /dev/null
cd caller

report=$(stet add "$package" radio/rfi 2>&1) || { echo "$report"; exit 1; }
if echo "$report" | grep -E 'could panic|may not terminate'; then exit 1; fi

cat > src/main.stet <<'END'
import radio/rfi

fn main() -> u8 {
  flags = rfi.flag(List.filled(Env.args().size, F32(1)), 1) catch _ { return 2 }
  u8(flags.mask.has(true))
}
END

# A proof that this machine kept from an earlier version could hide one that a user wouldn't find.
stet prove --fresh
