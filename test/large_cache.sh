#!/bin/sh
# Runs a cache through 20 million keys, which can take a minute unless the build is optimized.
set -e
mkdir -p tmp

cat > tmp/large_cache.stet <<END
import ../hopscotch { Options }
import ../test/caches { run_cache }

fn main() { run_cache(Options { expected_size: 1_000_000 }, size: 50_000, end: 20_000_000) }
END

stet build tmp/large_cache.stet -o tmp/large_cache
tmp/large_cache
