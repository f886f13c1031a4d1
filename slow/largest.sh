#!/bin/sh
# Runs the trays of 10,000 samples with all 32 analytes, which takes some minutes. Run it in the
# package's folder.
set -eu

sh test/large_trays.sh 32
