#!/bin/sh
# For every fault, the built program catches it and saves a case. That case disagrees when it's
# replayed, and agrees when any one of its passengers is removed.
set -e

expect_exit() {
  expected=$1
  shift
  status=0
  "$PROGRAM" "$@" > output || status=$?
  if [ "$status" != "$expected" ]; then
    echo "liftdiff $* exited with $status, not $expected" >&2
    exit 1
  fi
}

# Takes compare's options.
expect_round_trip() {
  expect_exit 1 compare "$@" --save case
  expect_exit 1 replay case
  for line in $(grep -n '^[0-9]' case | cut -d: -f1); do
    sed "${line}d" case > smaller
    expect_exit 0 replay smaller
  done
}

for building in flats hospital office tower; do
  for fault in last-tie load-blind overfill beeline short-mask deaf-top; do
    options="--building $building --traffic lunch --runs 10 --fault $fault"
    if [ $fault = short-mask ] && [ $building != tower ]; then
      expect_exit 0 compare $options  # Only the tower has a floor above 15.
      continue
    fi

    expect_round_trip $options
  done
done

cat > zoned <<END
building zoned
top 20
height 3.5
speed 4
acceleration 1.2
doors 3
rush 20
car 4 0 0-10
car 6 0 0-10
car 6 0 0,11-20
car 4 20 0,11-20
car 1 5 0-20
END

for fault in last-tie load-blind overfill beeline short-mask deaf-top zone-blind; do
  expect_round_trip --building-file zoned --traffic lunch --runs 10 --fault $fault

  # Car E is the only one that goes between the zones.
  expect_round_trip --building-file zoned --traffic lunch --runs 10 --fault $fault \
    --out-of-service E,A
  grep -qx 'out-of-service A,E' case
done
