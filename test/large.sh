#!/bin/sh
set -e

# Only an optimized build has vector instructions. The second one covers AVX2 on a newer processor.
mkdir -p tmp
stet build tests/large/main.stet -o tmp/large
tmp/large
stet build tests/large/main.stet --no-avx512 -o tmp/large
tmp/large
