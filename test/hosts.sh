#!/bin/sh
# Builds the library for C, and runs the C tests. It runs in the package's folder.
set -eu

stet build --lib c director.stet -o dist/c

compile() {
  cc -O2 -Wall -Wextra -Werror -iquote dist/c "$@" dist/c/director_rt.c dist/c/libdirector.a -pthread -lm
}

compile hosts/c/test_api.c -o dist/test_api
dist/test_api

# The example in README.md has to print what README.md says it does.
shown() { sed -n "/^\`\`\`$1\$/,/^\`\`\`\$/p" README.md | sed '1d;$d'; }
shown c > dist/tray.c
compile dist/tray.c -o dist/tray
dist/tray > dist/tray.txt
shown text | diff - dist/tray.txt

compile hosts/c/overnight.c hosts/c/instrument.c -o dist/overnight
dist/overnight > dist/overnight.txt
diff hosts/c/overnight.expected dist/overnight.txt

compile hosts/c/test_report.c hosts/c/instrument.c -o dist/test_report
dist/test_report > dist/report.txt
diff hosts/c/test_report.expected dist/report.txt

compile hosts/c/test_bad_curve.c hosts/c/night.c hosts/c/instrument.c -o dist/test_bad_curve
dist/test_bad_curve

compile hosts/c/test_accuracy.c hosts/c/night.c hosts/c/instrument.c -o dist/test_accuracy
dist/test_accuracy
dist/test_accuracy 10000
