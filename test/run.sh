#!/bin/sh
# Runs the built program, $PROGRAM, in an empty folder.
set -e

echo 'HOLD AT 78N' | "$PROGRAM" send > signal
test "$(tr -cd 01 < signal | wc -c)" -eq 720
