# Reviews

## 2027-01-09, at ca2e0ca
**No bug found.**

### What I tried
- 21,000 seasons of the built program, with the lowest and the highest seeds, against a model that I
  wrote from the rules and that reads only what's printed. The player dug, lied, repeated himself
  and asked for convinced relatives. Every tally, refusal, list in `look`, choice of the rival's and
  final score agreed. So did the rehearsal before each telling, whether exact or a range.
- A search for a win in seasons 0 to 99,999, knowing all that's hidden and the luck to come. It won
  every one. I replayed 3,000 of those wins in the built program.
- Odd input: capitals, tabs, CR LF, a byte order mark, bytes that aren't text, no last newline,
  numbers with signs, zeros or 23 digits, near misses such as `wait a moment`, a 1 GB line (4 s),
  and the program's own output. Also bad seeds, closed input and output that can't be written.

### For the owner to decide
NOTES.md allows each of these, so none is a bug. The one that could hurt a player most is first.
1. **One good-looking move can lose the season, and the game never says so.** With `--seed 6`, type
   `dig 9`, `rehearse conrad 9` and `tell conrad 9`. It earns +5, as rehearsed. But it was Blanche's
   only secret, so she can never be convinced. Eleven more episodes play on, and `look` still offers
   her `maybe secret: 2 10 13`, all of which have got out. In 48 of seasons 0 to 999, a first move
   that earns +5 loses like this. Should the game say when a season can't be won, or give each
   relative a secret that nobody else can check? Saying so would give away something that's hidden.
2. **Most rehearsals give only a range.** With `--seed 1`, `rehearse augusta 19` gives `0 to +5`.
   About three in four of the tallies that my player rehearsed were for a memory whose history was
   still hidden. So a player who has no dig to spare can still end up one point short, which the
   ticket wanted to stop. This is the open question in NOTES.md.
3. **A stray `q` ends the season at once.** It doesn't ask, and nothing is saved. `q` is next to
   `w`, for `wait`. The only way back is to type every move again with the same seed.
4. **A stock line can contradict the record.** With `--seed 14`, type `wait`, `wait` and
   `tell augusta 4`. She has "kept that behind my teeth for twenty years", but `recall 4` shows that
   Everett told her in 1986. The tally is right.

### What README.md calls proved
I made three slips, each in its own copy of the program. `stet prove` passed all three, and
`stet test` caught all three.
- A memory that the player tells is judged, but never recorded, so that no trust is kept.
- A lie is never recorded, so that none is ever used up.
- `rehearse` always rehearses for Augusta, whoever is named.

README.md's words about what's proved ruled out each of them. It now says that these parts are only
tested.

## 2027-01-09, at 6842330
**No bug found.** The review above checked the numbers, so this one checked the words, and the
program at a real terminal.

### What I tried
- 31,000 seasons of the built program, 0 to 29,999 and the highest 1,000, with digs and lies. I
  first dug up each season's whole past, in five separate games. No past had anyone pass on a detail
  before they had it, or receive it twice. Before every move I compared `recall` for all 24
  memories, and `memories` for everyone and for each relative, word for word with that past. They
  agreed, and so did the trust in `family`, and every way out and source that a relative named.
- The endings of those seasons, with each number convinced from 0 to 5. The names were right, and
  every route under HOW HE KNEW was in the record. The rival never paid two outsiders or robbed two
  relatives, and never had from gossip what his homework should have given him. No line was over 79
  columns.
- A terminal: resizing, stopping and resuming in the middle of a line, erasing, an arrow key, pasted
  moves, Ctrl-D after half a line, an interrupt, a hangup, output held by Ctrl-S for 70 s, and a
  non-blocking terminal that was full. Also two minutes of silence on a pipe. No move was lost or
  played twice.
- 300 games with no `--seed`. Each replayed exactly from the number in its first line.
- 200,000 rehearsals in one episode (1 s, 30 MB), and the ticket's cases 1 to 7 by hand.

### For the owner to decide
Neither breaks a rule in NOTES.md. The four questions above are still open.
1. **A lie that the player could know is hopeless is accepted without a word.** With `--seed 1`,
   type `wait`, and the rival says memory 11. `plant blanche 11` then takes the episode and one of
   the two lies, though he never falls for a lie about a memory that he has. So does
   `plant blanche 18` after `tell a 19`, `tell a 17` and `dig 18`, though only Augusta can check it,
   and she is convinced. Both look just like a lie that bad luck kept from him, and lies can't be
   rehearsed. `help` gives both rules. Should these be refused at no cost, as a lie that would be
   caught is? That would give away nothing that's hidden.
2. **A relative who is convinced by a trap greets the player in the rival's scene.** With
   `--seed 5609`, type `t a 6`, `t c 24`, `t d 7` and `plant c 12`. The player is with Conrad in the
   library. At the stables, Delphine catches the rival, and the next line is `Delphine slaps you,
   weeps, and slaps you again. "Twenty years, Dorian!"` The tally is right. Should a trap have lines
   of its own?
