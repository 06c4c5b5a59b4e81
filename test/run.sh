#!/bin/sh
# Plays the built program, $PROGRAM. It runs in an empty folder.
set -eu

expect_text() {
  grep -qF -- "$1" out || { echo "expected '$1', but got: $(tail -n 40 out)"; exit 1; }
}

# A player who says nothing loses when the episodes run out.
yes wait | head -n 12 | "$PROGRAM" --seed 4294967295 > out
expect_text 'EPISODE 12 OF 12'
expect_text 'You have lost.'

# A 10 MB line is only a mistake.
{ head -c 10000000 /dev/zero | tr '\0' x; printf '\nwait\n'; } | "$PROGRAM" --seed 1 > out
expect_text "isn't in the script"
expect_text 'EPISODE 2 OF 12'

"$PROGRAM" --help > out
expect_text '--seed'
