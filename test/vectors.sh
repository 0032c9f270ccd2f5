#!/bin/sh
# The compiler decides for itself whether a function gets a version for AVX-512, and a small edit can
# change its mind (tables/rows.stet). Without that version, `record` takes nearly three times as long.
set -e
mkdir -p tmp
stet build bench/ingester.stet --target x86_64-linux-gnu -v -o tmp/vectors > tmp/vectors.log 2>&1
for name in Registry.record Service.begin_batch Terms.find; do
  grep "a version for AVX-512" tmp/vectors.log | grep -q "$name " || {
    echo "$name has no version for AVX-512"
    exit 1
  }
done
