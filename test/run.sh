#!/bin/sh
# Runs the built program, $PROGRAM, in an empty folder, for what a simulated machine can't show.
set -e

# A large signal: 20,000 bulletins, or about 28 million bits.
awk 'BEGIN { for (n = 0; n < 20000; n++)
  printf "BULLETIN %d\nHOLD AT 78-%02d.%dN 015-%02d.5E\n\n", n, n % 60, n % 10, n % 59 }' > text
"$PROGRAM" send text > signal
"$PROGRAM" receive signal > printed
cmp text printed

# Through the link, each line that has no brackets is a line that was sent.
code=0
"$PROGRAM" link signal | "$PROGRAM" receive > printed || code=$?
test "$code" -eq 1
grep -vF '[' printed > believed
test "$(grep -c HOLD believed)" -gt 7919  # Flagging everything would pass the next check.
if grep -vxFf text believed; then
  echo "those lines were never sent"
  exit 1
fi

# A bulletin is printed as it arrives, while the input is still open.
mkfifo air paper
"$PROGRAM" receive < air > paper &
exec 3> air 4< paper
echo 'HOLD AT 78N' | "$PROGRAM" send >&3
read -r line <&4
test "$line" = 'HOLD AT 78N'
exec 3>&-
wait $!
