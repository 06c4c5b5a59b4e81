# Reviews

## 2027-01-09, at ca2e0ca
**No bug found.**

### What I tried
- 21,000 seasons of the built program, with the lowest and the highest seeds, against a model that I
  wrote from the rules and that reads only what's printed. The player dug, lied, repeated himself
  and asked for convinced relatives. Every tally, refusal, list in `look`, choice of the rival's and
  final score agreed. So did the rehearsal before each telling, whether exact or a range.
- A search for a win in seasons 0 to 99,999, knowing all that's hidden and the luck to come. It won
  every one. I replayed 3,000 of those wins in the built program.
- Odd input: capitals, tabs, CR LF, a byte order mark, bytes that aren't text, no last newline,
  numbers with signs, zeros or 23 digits, near misses such as `wait a moment`, a 1 GB line (4 s),
  and the program's own output. Also bad seeds, closed input and output that can't be written.

### For the owner to decide
NOTES.md allows each of these, so none is a bug. The one that could hurt a player most is first.
1. **One good-looking move can lose the season, and the game never says so.** With `--seed 6`, type
   `dig 9`, `rehearse conrad 9` and `tell conrad 9`. It earns +5, as rehearsed. But it was Blanche's
   only secret, so she can never be convinced. Eleven more episodes play on, and `look` still offers
   her `maybe secret: 2 10 13`, all of which have got out. In 48 of seasons 0 to 999, a first move
   that earns +5 loses like this. Should the game say when a season can't be won, or give each
   relative a secret that nobody else can check? Saying so would give away something that's hidden.
2. **Most rehearsals give only a range.** With `--seed 1`, `rehearse augusta 19` gives `0 to +5`.
   About three in four of the tallies that my player rehearsed were for a memory whose history was
   still hidden. So a player who has no dig to spare can still end up one point short, which the
   ticket wanted to stop. This is the open question in NOTES.md.
3. **A stray `q` ends the season at once.** It doesn't ask, and nothing is saved. `q` is next to
   `w`, for `wait`. The only way back is to type every move again with the same seed.
4. **A stock line can contradict the record.** With `--seed 14`, type `wait`, `wait` and
   `tell augusta 4`. She has "kept that behind my teeth for twenty years", but `recall 4` shows that
   Everett told her in 1986. The tally is right.

### What README.md calls proved
I made three slips, each in its own copy of the program. `stet prove` passed all three, and
`stet test` caught all three.
- A memory that the player tells is judged, but never recorded, so that no trust is kept.
- A lie is never recorded, so that none is ever used up.
- `rehearse` always rehearses for Augusta, whoever is named.

README.md's words about what's proved ruled out each of them. It now says that these parts are only
tested.
