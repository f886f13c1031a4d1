#!/bin/sh
# Tests that a released director.h calls proved what README.md does. It runs in the package's folder.
set -eu

stet release director.stet --lib c --no-tests -o dist/released
header=dist/released/director.h

if grep -A 5 'not proved' $header; then
  echo 'director.h says that those claims are not proved.' >&2
  exit 1
fi

# No taking back: each call that may change a run has to claim it.
awk '
  /^$/ { is_claimed = 0 }
  /^\/\/ - `@keeps_results_of\(old self\)`/ { is_claimed = 1 }
  /^static inline .*[(,] ?director_Run \*/ && !/director_drop_Run/ {
    calls++
    if (!is_claimed) { print "This may take back a result: " $0; has_failed = 1 }
  }
  END { exit has_failed || calls == 0 }
' $header
