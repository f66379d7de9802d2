#!/bin/sh
set -e

mkdir -p tmp
stet build checks/memory.stet --quiet -o tmp/check-memory
tmp/check-memory
