#!/bin/sh
set -e

mkdir -p tmp
stet build checks/deleted.stet --quiet -o tmp/check-deleted
tmp/check-deleted
