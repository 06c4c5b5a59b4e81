# Prove That It's You

This game is a soap opera for the terminal. You are Dorian Vale, home after twenty years with a new
face, and another man claims your name. You have twelve episodes to convince five relatives, using
memories that no impostor could have picked up. Each season generates a new family past.

## Try it
Paste this into a shell in the project's folder. It builds the game, makes one move in season 1, and
picks out the start of the scene.

```sh
stet build
echo 'tell augusta 19' | tmp/main --seed 1 | grep -A 5 '^You find'
```

After the build's report, it prints:

```text
You find Augusta and Everett in the library.

  YOU       The weekend down the old mine. I knew the way out by Saturday, and
            didn't say.
  AUGUSTA   Close the door. No stranger alive knows that.
            [memory 19, no way out: +5, so trust is 5]
```

To play for yourself, run `tmp/main` for a new season, or `tmp/main --seed 1` for this one.

## How to play a season
Each episode shows who is in which room, and which memories might move them. Look up whatever you
like, and then spend the episode on `tell`, `plant` or `wait`. Your rival speaks after you. You win
by convincing all five relatives by the end of episode 12.

| Type | To |
|-|-|
| `tell NAME N` | offer memory N to a relative and everyone with them |
| `plant NAME N` | tell them a false version of memory N instead, twice a season |
| `wait` | let the episode pass |
| `rehearse NAME N` | see what to expect from `tell NAME N` |
| `dig N` | find where memory N went while you were away, five times a season |
| `memories [NAME]`, `recall N` | list your memories, or see what you know of one's history |
| `family`, `look`, `help`, `quit` | see who gossips, who is where and the rules, or leave |

Words can be shortened, as in `t a 19`. `r` and `re` mean `recall`, and `reh` means `rehearse`.
Only `quit` has to be typed in full, since nothing is saved.

### Earning trust
A relative can *check* a memory if they witnessed it or learned of it before you came home. It only
moves those who can, and only the first time that they hear it from either of you.

A *way out* is a way that a stranger could have learned a memory. Each outsider, writing and
publication that has it is one, and so is each time that it has been said aloud since you came home.
A *secret* has no way out, and earns 5 trust. With one way out a memory earns 3, then 2, then 1, and
then nothing. A relative is convinced for good at 7 trust, once they have heard a secret from you.
They then leave the stage, and can't be asked for again.

Your rival says whatever would earn him most, if anything would, and that comes off your trust. He
may use what you have just said, if someone in the room carries it to him.

You only know each memory's history up to 1967, when you left. The rest is *uncovered* by a dig, or
when either of you puts that memory, or a lie about it, to a relative who can check it.

### Rehearsing
A rehearsal costs nothing, and nobody hears it. It shows the trust that each listener would have
before your rival's move, and who would be convinced. It's exact if the memory's history is
uncovered, and otherwise it usually gives a range. Lies can't be rehearsed.

### Lying
You can trap your rival with two lies a season, about different memories. Anyone in the room who can
check the memory catches you, which costs 3 of their trust, and the lie goes no further. Otherwise
it may reach your rival, with the same luck as a secret. A lie is no way out for the true memory,
and doesn't count as hearing it.

He falls for it unless he has the true memory, or nobody is left to catch him. In place of that
episode's move, he repeats it in the first of the rooms where the most relatives will catch him.
Each of them gets back all the trust that he has taken, which may convince them, and he never moves
them again. A true memory that he says to them still counts as heard, and as a way out. To see a
trap in season 1, type `tell a 19`, `tell b 4` and `plant blanche 1`.

A lie is refused, at no cost, if you know one of these things:
- Someone in the room can check the memory.
- Your rival has the true one, because he has said it aloud or it was published.
- Nobody is left to catch him, because each relative is convinced, has caught him already, or is
  shown by the uncovered history to be unable to check it. While the history is hidden, all five
  have to be convinced or have caught him.

## What's proved
The game keeps a record of where each memory has been, and of all that you and your rival have said.
The compiler proves that these rules follow from that record, in every season:
- A memory only earns trust from a relative who had it before you came home, and only once. More
  ways out never earn more, and a relative only doubts a memory that has one.
- Your rival only says a memory that has reached him by a route from the event, and only repeats a
  lie that one of your listeners carried to him.
- Each relative starts with a different secret that they can check.
- A relative's trust is what you have earned, less 3 for each lie that they caught you in, and less
  what your rival has earned unless they have caught him.
- A relative is convinced just when they have 7 trust and have heard a secret from you, and they
  stay convinced. You win just when all five are.
- Only a relative who can check a memory catches a lie about it, and no lie changes its worth. A lie
  that's refused as hopeless could never have trapped your rival.
- A mistake, a lookup, a rehearsal or a refused move changes nothing.
- Before your rival's move, telling a memory brings the trust that was just rehearsed, or a number
  within its range.
- The years that you haven't uncovered, and what your rival has learned, make no difference to what
  a lookup or a rehearsal prints, or to whether a dig or a lie is refused.

`stet prove` checks these and some finer rules, and `stet prove --list-claims` lists them all.

## What's only tested
`stet test --scripts` tests the rest, much of it by comparing whole seasons with plain models:
- The line that you type is carried out as that command, and each move goes into the record just as
  it was played.
- The words and numbers on the screen match the record, and a move or a dig gives away no more than
  it should.
- The ways out, their points and the chances of a leak are the ones that the rules give.
- Your rival learns only from his homework and your listeners, and makes his best move.
- A refused lie is given the right reason.
- The game doesn't crash or hang, and it exits with the right code.
- A careful stand-in wins about two seasons in three, and a careless one hardly any.

Not every season is known to be winnable. The game only checks that a new past gives each relative
memories worth 7 trust in all, which leaves out your rival and the number of episodes.

## Where the code is
| In src/ | What's there |
|-|-|
| game.stet, moves.stet | a season as it stands, and how an episode is played |
| trust.stet, lie_rules.stet | what trust means, and when a lie is refused |
| session.stet, screens.stet, drama.stet | the answer to each line, and its words |
| proofs/ | the lemmas and other functions that only prove something |
| helpers.tests, stand_ins.tests | how a test types a line, and how it plays a whole season |

NOTES.md has the rules that must always hold, and the finer ones that this page leaves out.
