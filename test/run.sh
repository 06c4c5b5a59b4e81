#!/bin/sh
# Plays the built program, $PROGRAM. It runs in an empty folder.
set -eu

expect_text() {
  grep -qF -- "$1" out || { echo "expected '$1', but got: $(tail -n 40 out)"; exit 1; }
}

# A player who says nothing loses when the episodes run out.
yes wait | head -n 12 | "$PROGRAM" --seed 4294967295 > out
expect_text 'EPISODE 12 OF 12'
expect_text 'You have lost, with 0 of 5 convinced after 12 episodes.'

# Season 3 can be won, in the last episode.
printf 'tell %s\n' 'everett 14' 'everett 8' 'everett 22' 'conrad 9' 'delphine 4' 'blanche 15' \
  'delphine 3' 'delphine 18' 'conrad 2' 'augusta 21' 'blanche 13' 'blanche 10' \
  | "$PROGRAM" --seed 3 > out
expect_text 'five fingers point at you'
expect_text 'HOW HE KNEW'
expect_text 'You have won, with 5 of 5 convinced after 12 episodes.'

# In season 1, these moves leave Conrad with nothing private to hear.
printf 'tell %s\n' 'augusta 19' 'blanche 4' 'conrad 5' 'delphine 8' 'blanche 3' 'delphine 16' \
  'delphine 1' 'augusta 22' 'everett 9' 'everett 20' 'blanche 21' 'conrad 24' \
  | "$PROGRAM" --seed 1 > out
expect_text 'That leaves Conrad'
expect_text 'Mrs. Pike told the other Dorian'
expect_text 'You have lost, with 4 of 5 convinced after 12 episodes.'

# A 10 MB line is only a mistake.
{ head -c 10000000 /dev/zero | tr '\0' x; printf '\nwait\n'; } | "$PROGRAM" --seed 1 > out
expect_text "isn't in the script"
expect_text 'EPISODE 2 OF 12'

# The end of the input is a normal exit, but input that can't be read isn't.
"$PROGRAM" --seed 1 < /dev/null > out
status=0
"$PROGRAM" --seed 1 < . > out 2>&1 || status=$?
[ "$status" = 1 ] || { echo "expected unreadable input to exit with 1, not $status"; exit 1; }
expect_text 'prove-that-its-you: '

# Nor is output that can't be written.
status=0
"$PROGRAM" --seed 1 < /dev/null > /dev/full 2> out || status=$?
[ "$status" = 101 ] || { echo "expected a full device to exit with 101, not $status"; exit 1; }

"$PROGRAM" --help > out
expect_text '--seed'
