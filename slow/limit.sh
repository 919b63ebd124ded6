#!/bin/sh
set -e

mkdir -p tmp
stet build slow/limit.stet -o tmp/limit
tmp/limit
