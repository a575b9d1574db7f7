#!/bin/sh
# With no fault, the built program finds no disagreement in any building or traffic, and everybody
# arrives, even in a very long rush.
set -e
for building in flats hospital office tower; do
  for traffic in morning lunch evening quiet crowds; do
    "$PROGRAM" compare --building $building --traffic $traffic --runs 5 > output
    test "$(grep -c 'they agree on 200 calls' output)" = 5
  done
done

"$PROGRAM" compare --building tower --passengers 20000 > output
grep -q 'they agree on 20,000 calls' output

# The largest building that can be described, in its busiest rush. Each car has a zone of its own.
printf '%s\n' 'building largest' 'top 63' 'height 10' 'speed 10' 'acceleration 2' 'doors 3' \
  'rush 1000' > largest
for lowest in $(seq 1 2 51); do
  echo "car 100 63 0,$lowest-63" >> largest
done

for traffic in morning lunch evening quiet crowds; do
  "$PROGRAM" compare --building-file largest --traffic $traffic --passengers 2000 > output
  grep -q 'they agree on 2,000 calls' output
done

# The same with cars out of service. Without A, no car serves floors 1 and 2, and Z is left alone
# in the last run.
for cars in A Z,M,B A,B,C,D,E,F,G,H,I,J,K,L,M,N,O,P,Q,R,S,T,U,V,W,X,Y; do
  "$PROGRAM" compare --building-file largest --traffic lunch --passengers 2000 \
    --out-of-service $cars > output
  grep -q 'they agree on 2,000 calls' output
done
