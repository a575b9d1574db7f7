#!/bin/sh
# Output that can't be written gives no verdict, but doesn't cost the saved case.
set -e

# The disagreement is in the third run, so there are lines to write before it's found.
options='--fault deaf-top --passengers 50 --runs 9'
"$PROGRAM" compare $options --save expected > output || test $? = 1

status=0
"$PROGRAM" compare $options --save with_full_disk > /dev/full 2> errors || status=$?
test $status = 2
grep -q "can't write the output: the disk is full" errors
cmp expected with_full_disk

# Descriptor 4 is a pipe whose reader has left.
mkfifo pipe
exec 3<> pipe 4> pipe 3<&-

# Takes compare's options.
expect_quiet_end() {
  status=0
  timeout 60 "$PROGRAM" compare "$@" >&4 2> errors || status=$?
  test $status = 141
  test ! -s errors
}

expect_quiet_end $options --save with_no_reader
cmp expected with_no_reader

# With nothing to save, it doesn't go on for nobody.
expect_quiet_end --runs 4000000000
