#!/bin/sh
# A finished run's line is in the log while the built program is still at work, so stopping it there
# doesn't lose the line.
set -e

# Takes the start of the first run's line, and then a command that goes on for long after that run.
expect_line_survives() {
  line=$1
  shift
  : > log
  "$PROGRAM" "$@" > log &
  for _ in $(seq 300); do
    if [ -s log ]; then break; fi
    sleep 0.1
  done

  # A script's background job ignores Ctrl-C's signal, so this sends SIGTERM.
  kill $! || true
  status=0
  wait $! 2> /dev/null || status=$?
  if [ $status != 143 ] || grep -q '^Shrunk' log || ! grep -q "^$line" log; then
    echo "liftdiff $* didn't write its first line before it went on" >&2
    exit 1
  fi
}

expect_line_survives 'tower, lunch, seed 2: they disagree at 1:16.0, on call 61 of 200$' \
  compare --building tower --traffic lunch --fault overfill --seed 2

expect_line_survives 'tower, morning, seed 1: they agree on 2,000 calls' \
  compare --building tower --runs 1000 --passengers 2000

# It takes hundreds of passengers to fill these cars, so the case is slow to shrink.
printf '%s\n' 'building hall' 'top 20' 'height 4' 'speed 1' 'acceleration 1' 'doors 3' 'rush 60' \
  'car 100 0 0-20' 'car 100 0 0-20' 'car 100 0 0-20' 'car 100 0 0-20' 'fault overfill' > crowd
for passenger in $(seq 401); do
  echo "0 0 $((1 + passenger % 20))" >> crowd
done

expect_line_survives 'crowd: they disagree at 0:00.0' shrink crowd
