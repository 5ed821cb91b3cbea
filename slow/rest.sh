#!/bin/sh
# Runs the tests of coming to rest that take too long for the gate. The gate would find a .tests
# file even in this folder, so they're written out in tmp/ for just this run.
set -e
cd "$(dirname "$0")/.."
mkdir -p tmp
trap 'rm tmp/rest.tests' EXIT
cat > tmp/rest.tests <<'END'
import /site/src/resting

test "the drain of 98 tiles is at rest in time, after 15 to 25 seconds of Deluge" {
  set_time_limit(60m)
  resting.expect_small_drain_to_rest(each(15..=25))
}

test "the drain of 196 tiles is at rest in time, after 25 to 36 seconds of Deluge" {
  set_time_limit(60m)
  resting.expect_large_drain_to_rest(each(25..=36))
}

test "ten more caverns that trickle into sealed ones are at rest in time" {
  set_time_limit(60m)
  resting.expect_any_caverns_to_rest(each(2..12))
}
END
stet test --optimized tmp/rest.tests
