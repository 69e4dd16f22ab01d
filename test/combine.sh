#!/bin/sh
# Runs 999 route bulletins of five lines through the built program, $PROGRAM, in an empty folder.
set -e

awk 'function position() {
  return sprintf("%d-%02d.%dN %03d-%02d.%dE", 60 + below(30), below(60), below(10), below(180),
    below(60), below(10))
}
function below(n) { seed = seed * 16807 % 2147483647; return seed % n }
BEGIN { seed = 1; for (n = 1; n <= 999; n++) {
  printf "ICE ROUTE BULLETIN %d FOR POLAR TERN\n", n
  printf "PROCEED TO %s, THEN STEER %03d\n", position(), below(360)
  printf "LEAD OPEN FROM %s TO %s\n", position(), position()
  printf "AVOID PRESSURE RIDGE NEAR %s\n", position()
  printf "HOLD AT %s UNTIL %02d00 UTC\n\n", position(), below(24)
} }' > text

# Prints each confirmed entry on one line.
entries() { awk 'BEGIN { RS = "" } /^confirmed/ { gsub("\n", "|"); print }' "$1"; }

awk 'BEGIN { RS = "" } { printf "confirmed %03d\n%s\n\n", NR, $0 }' text > expected
entries expected > sent

# Combines the log in under ten seconds, counts what's confirmed, and checks that it was all sent.
confirm() {
  code=0
  timeout 10 "$PROGRAM" combine log > printed || code=$?
  test "$code" -eq 1  # Some copy has always lost its seals.
  entries printed > confirmed
  if grep -vxFf sent confirmed; then
    echo "those bulletins were never sent"
    exit 1
  fi
  count=$(wc -l < confirmed)
}

# Sends the series $1 times over a link with the settings that follow.
hear() {
  repeats=$1
  shift
  "$PROGRAM" send --number 1 --repeat "$repeats" text | "$PROGRAM" link "$@" > signal
  "$PROGRAM" receive signal > log || test $? -eq 1
}

"$PROGRAM" send --number 1 text | "$PROGRAM" receive | "$PROGRAM" combine > printed
cmp expected printed

hear 3
confirm
test "$count" -ge 990  # README.md's table gives 99.9% for three copies.

hear 9
confirm
test "$count" -eq 999

# The same log, saved from a wide terminal.
mv log plain_log
mv printed plain_printed
awk '{ printf "%-200s\r\n", $0 }' plain_log > log
confirm
cmp plain_printed printed
mv plain_log log

# The search takes longest when it fails. Here no copy has an R, in either shift.
tr 'R)' '__' < log > worse
mv worse log
confirm
test "$count" -eq 0

hear 9 --flip-every 20
confirm

"$PROGRAM" send --number 1 --repeat 9 text > signal
for seed in 1 2 3 4 5 6 7 8; do
  "$PROGRAM" link --fade-length 150 --seed "$seed" signal | "$PROGRAM" receive > "heard$seed" &
  listeners="$listeners $!"
done
for listener in $listeners; do wait "$listener" || test $? -eq 1; done

# Each further broadcast is added to the log. None may lose a bulletin that was confirmed before it.
: > broadcasts
: > confirmed_before
for seed in 1 2 3 4 5 6 7 8; do
  cat "heard$seed" >> broadcasts
  case $seed in 5 | 6 | 7) continue ;; esac

  cp broadcasts log
  confirm
  echo "$((9 * seed)) copies confirm $count"
  test "$count" -ge 990
  if grep -vxFf confirmed confirmed_before > lost; then
    echo "$(wc -l < lost) bulletins were confirmed from fewer copies, but not now"
    exit 1
  fi
  mv confirmed confirmed_before
done
