#!/bin/sh
# Times the trays of 10,000 samples. An argument says how many analytes to follow, in place of one.
# It runs in the package's folder.
set -eu

stet build --lib c director.stet -o dist/large
cc -O2 -Wall -Wextra -Werror -iquote dist/large hosts/c/test_large_trays.c hosts/c/night.c \
  hosts/c/instrument.c dist/large/director_rt.c dist/large/libdirector.a -pthread -lm \
  -o dist/test_large_trays
dist/test_large_trays "$@"
