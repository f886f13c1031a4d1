#!/bin/sh
# Builds the library for C, and runs the C tests. It runs in the package's folder.
set -eu

stet build --lib c director.stet -o dist/c

compile() {
  cc -O2 -Wall -Wextra -Werror -iquote dist/c "$@" dist/c/director_rt.c dist/c/libdirector.a -pthread
}

compile hosts/c/test_api.c -o dist/test_api
dist/test_api
