#!/bin/sh
# Takes the built program, $PROGRAM, through a reminder's life on a real disk.
set -eu

wheel() { "$PROGRAM" reviews "$@"; }

expect() {
  [ "$1" = "$2" ] || { echo "expected '$2', but got '$1'"; exit 1; }
}

wheel init 2027-01-08T09:00:00Z
wheel schedule 17 2027-01-08T09:10:00Z
wheel schedule 18446744073709551615 9999-12-31T23:59:59Z
expect "$(wheel advance 2027-01-08T09:09:59Z)" "caught up"
expect "$(wheel due)" ""
expect "$(wheel advance 2027-01-08T09:10:00Z)" "caught up"

# The program's limits allow the folder, however it's spelled.
expect "$(cd reviews && "$PROGRAM" ./. due)" "17 2027-01-08T09:10:00Z"
expect "$(mkdir reviews/below && cd reviews/below && "$PROGRAM" ../. due)" "17 2027-01-08T09:10:00Z"
"$PROGRAM" new/. init 0
expect "$(ls -A new)" pages

# A take whose output is lost has still held its review.
expect "$(wheel take 2027-01-08T09:15:00Z >/dev/full 2>/dev/null || echo $?)" 3
expect "$(wheel taken)" "17 2027-01-08T09:10:00Z 1 2027-01-08T09:15:00Z"

expect "$(wheel advance 9999-12-31T23:59:59Z)" "caught up"
expect "$(wheel due --limit 1)" "17 2027-01-08T09:10:00Z"
wheel ack 17 2027-01-08T09:10:00Z
expect "$(wheel due)" "18446744073709551615 9999-12-31T23:59:59Z"

# Output that a full disk has lost is reported as a disk failure, by each command that prints.
for command in due "show 18446744073709551615" status check "advance 9999-12-31T23:59:59Z"; do
  expect "$command: $(wheel $command >/dev/full 2>/dev/null || echo $?)" "$command: 3"
done

# A malformed batch is read to its end, so that its writer doesn't meet a closed pipe.
code=$({ seq 1000000 && touch all_written; } | wheel batch 2>/dev/null || echo $?)
expect "$code $(ls all_written)" "2 all_written"
