#!/bin/sh
# Runs the trays of 10,000 samples with all 32 analytes, which takes some minutes. Run it in the
# package's folder.
set -eu

stet build --lib c director.stet -o dist/c
cc -O2 -Wall -Wextra -Werror -iquote dist/c hosts/c/test_large_trays.c hosts/c/instrument.c \
  dist/c/director_rt.c dist/c/libdirector.a -pthread -lm -o dist/test_large_trays
dist/test_large_trays 32
