#!/bin/sh
set -e

# As in large.sh, only a build reaches the real vector code.
mkdir -p tmp
stet build checks/search.stet --quiet -o tmp/check-search
stet build checks/search.stet --quiet --no-avx512 -o tmp/check-search-narrow
tmp/check-search
tmp/check-search-narrow
