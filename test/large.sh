#!/bin/sh
set -e

# A script written in Stet isn't optimized, so build the check to reach the real vector code.
mkdir -p tmp
stet build checks/large.stet --quiet -o tmp/large
stet build checks/large.stet --quiet --no-avx512 -o tmp/large-narrow
tmp/large
tmp/large-narrow
