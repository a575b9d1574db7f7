#!/bin/sh
# With no fault, the built program finds no disagreement in any building or traffic, and everybody
# arrives, even in a very long rush.
set -e
for building in flats hospital office tower; do
  for traffic in morning lunch evening quiet crowds; do
    "$PROGRAM" compare --building $building --traffic $traffic --runs 5 > output
    test "$(grep -c 'they agree on 200 calls' output)" = 5
  done
done

"$PROGRAM" compare --building tower --passengers 20000 > output
grep -q 'they agree on 20,000 calls' output
