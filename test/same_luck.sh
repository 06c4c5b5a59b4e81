#!/bin/sh
# The same seed and moves go on giving the same season. The checksum covers every room, speech,
# tally, dig and ending of 100 seasons in which nobody lies, and leaves out the opening and the
# count of lies. If you mean to change the output, compare the old with the new before you take a
# new checksum.
set -eu

moves() {
  turn=0
  while [ "$turn" -lt 30 ]; do
    for name in augusta blanche conrad delphine everett; do
      turn=$((turn + 1))
      echo "tell $name $((($1 + turn * 7) % 24 + 1))"
    done
    echo "dig $((($1 + turn) % 24 + 1))"
    echo wait
  done
}

seed=0
while [ "$seed" -lt 100 ]; do
  moves "$seed" | "$PROGRAM" --seed "$seed" | sed -n '/^=== EPISODE 1 /,$p' | grep -vx 'Lies left: 2.'
  seed=$((seed + 1))
done > out

sum=$(cksum < out)
[ "$sum" = '3439202640 1957126' ] || { echo "the seasons have changed: their checksum is $sum"; exit 1; }
