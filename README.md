# Prove That It's You

A soap opera for the terminal. You are Dorian Vale, home after twenty years with a new face, and
another man claims your name. You have twelve episodes to convince five relatives, using memories
that no impostor could have picked up. Each season generates a new family past.

    stet build
    tmp/main             # a new season
    tmp/main --seed 1    # the same season every time

In season 1, `tell augusta 19` begins:

    You find Augusta and Everett in the library.

      YOU       The weekend down the old mine. I knew the way out by Saturday, and
                didn't say.
      AUGUSTA   Close the door. No stranger alive knows that.
                [memory 19, no way out: +5, so trust is 5]

## How to play
| Type | To |
|-|-|
| `tell NAME N` | offer memory N to a relative and everyone with them, which takes the episode |
| `plant NAME N` | tell them a false version of memory N instead, twice a season, which takes the episode |
| `rehearse NAME N` | see what to expect from `tell NAME N`, as often as you like |
| `wait` | let the episode pass |
| `dig N` | find where memory N went while you were away, five times a season |
| `memories [NAME]`, `recall N` | list your memories, or see what you know of one's history |
| `family`, `look`, `help`, `quit` | see who gossips, who is where and the rules, or leave |

Words can be shortened, as in `t a 19`. `r` and `re` mean `recall`, and `reh` means `rehearse`.

A memory moves a relative who witnessed it or learned of it before you came home, and only the
first time that they hear it. A *secret*, which has no way out to a stranger, earns 5 trust. With
one way out a memory earns 3, then 2, then 1, then nothing. Each outsider, writing and publication
that has it is a way out, and so is each time that it has been said aloud since you came home.

Your rival speaks after you, and what he earns comes off your trust. He may use what you have just
said, if someone in the room carries it to him. A relative is convinced for good at 7 trust, once
they have heard a secret. Convince all five to win.

### Rehearsing
A rehearsal takes no episode, dig or lie, and nobody hears it. It gives a tally for each relative in
the room, with their trust from before your rival's move, and says who would be convinced. Lies
can't be rehearsed. In season 1, `dig 9` and then `rehearse augusta 9` ends:

      AUGUSTA   [memory 9, can't check it: 0, so trust would be 0]
      EVERETT   [memory 9, no way out: +5, so trust would be 5]

The mirror only knows what you do. Without the dig, you get a range:

      AUGUSTA   [memory 9, may not know it: 0 to +5, so trust would be 0 to 5]
      EVERETT   [memory 9, may have got out: 0 to +5, so trust would be 0 to 5]

### Lies
You can trap your rival with two lies a season, about different memories. A lie is refused, at no
cost, if the history that you know shows that someone in the room can check the memory. If someone
can and you didn't know, they catch you and lose 3 trust, and the lie goes no further.

Otherwise it may reach your rival, with the same luck as a secret. He falls for it unless he has the
true memory, or nobody is left to catch him. In place of his move, he says it in the room with the
most relatives who can check it and haven't caught him before, or the first such room in a tie. Each
of them gets back all the trust that he has taken, which may convince them, and nothing that he says
moves them again. A true memory that he says in front of them still counts as heard, and as a way
out.

A lie is no way out for the true memory, and doesn't count as hearing it. Catching either of you
uncovers that memory's history. In season 1, try `tell a 19`, `tell b 4` and `plant blanche 1`.

## What's proved
The proofs are about calls that return. That the game never crashes is only tested.

For every memory, whatever is played (src/trail.stet and src/testimony.stet):
- It only ever earns points from a relative who is on record as having it before the homecoming.
  Hearing it from a claimant never makes a relative able to check it.
- It earns nothing from a relative who has already heard it from either claimant.
- The rival only says it if it reached him, and he is never a witness. Whoever passed it on had
  received it, and its route can be followed back to the event.
- A doubtful verdict holds at least one way out. Each is on record, none is counted twice and none
  is left out. The words in which a relative names them are only tested.
- A verdict is certain only if there is no way out, and is never certain when the rival speaks.
  More ways out are never worth more points.

For every lie (src/testimony.stet, src/game.stet and src/rival.stet):
- Only a relative who can check the memory catches it, and the source that they give is on record.
  The words in which they give it are only tested. Everyone who hears the player's lie and can
  check the memory does catch him.
- The rival only repeats a lie in the episode in which the player told it, only if nobody caught
  the player, and only if someone who was in that room is on record as carrying it to him.
- Telling it, or repeating it, changes no memory's trail or hearings, and those alone decide what a
  memory is worth.
- It's refused just when the relative is convinced, two lies have been told, that memory has been
  lied about, or the history that the player knows shows that someone in the room can check it.
- Of the rooms that he is offered, he picks the first with the most relatives to catch him. He picks
  none just when he has the true memory or there are none. That he is offered every room, told who
  has caught him already, and then says it in the room that he picked, is only tested.

For every rehearsal (src/rehearsal.stet, src/recollection.stet and src/session.stet):
- It leaves the season just as it was, including the luck that's still to come.
- It's refused just when telling the memory would be, and otherwise has the same room and listeners.
- An exact forecast is just the verdict and the trust that telling it would bring, and is right
  about who would be convinced. It's always exact if the memory's history is uncovered.
- With any other, the real trust lies in the range, a relative who weighs the memory finds no fewer
  ways out, and nobody is convinced unless the forecast allows for it. They do weigh it, unless the
  forecast is that they may not know it.
- The words and numbers in which a forecast is printed are only tested, and so are how wide a range
  is and the other times that a forecast is exact.

For every season (src/game.stet, src/past.stet, src/rival.stet and src/session.stet):
- Each relative starts with a different memory that they can check and that has no way out.
- A relative's trust is what the player has earned from them, less 3 for each time that they caught
  him lying, and less what the rival has earned. Once they have caught the rival, which they never
  forget, nothing that he has said or says comes off it.
- They are convinced just when their trust is 7 or more and the player has told them something that
  they could check, and that had no way out until he said it.
- A convinced relative stays convinced. Each episode begins with all the others in the house, and
  nobody who is convinced.
- A memory that the player tells is the one that he asked for. Everyone in that relative's room
  judges it, and gains just what their verdict earns.
- The season is won just when all five are convinced, and is otherwise over just after episode 12.
- Waiting, or telling a memory to a relative who isn't convinced, is always accepted and takes one
  episode, and a lie that's accepted takes one too. A mistake, a lookup or a refused move leaves the
  season as it was, and a dig takes no episode. Which command a line stands for is only tested.
- For his usual move, of the rooms that he is offered, the rival picks the room and memory that earn
  him most from those who haven't caught him, and picks none just when nothing would earn anything.
  That he is offered every room, told who has caught him, and then says what he picked, is only
  tested.

For any two seasons that differ only in the years that the player hasn't uncovered, and in what the
rival has learned (src/view.stet and src/session.stet):
- `look`, `memories`, `recall`, `rehearse`, `family`, `help` and every mistake print the same lines.
- A dig is refused in both or in neither, for the same reason, and uncovers no other memory.
- A lie to any one room is refused in both or in neither, for the same reason.
- The proof stops at what's printed after a dig, a move or a refusal, which is only tested. What the rival
  says does depend on what he has learned. The ending, which shows his sources, is proved to wait
  until the season is over.

## What's checked as it runs
Each new past is checked to give every relative memories that are worth 7 trust in all, and is drawn
again if it doesn't. That leaves out the rival and the number of episodes, so not every season is
known to be winnable.

## What's only tested
- Which holders are ways out, the points for each number of them, and that a lie is about the memory
  that was asked for and is told to everyone in that room. Whole seasons are compared with a plain
  model, which also covers lies, and how much trust each catch is said to give back.
- What a rehearsal prints. At each moment of 20 seasons, every memory is rehearsed for every
  relative, and the lines are compared with those that telling it prints.
- That a lie reaches the rival with the same luck as a secret, and that a season with no lie plays
  as it did before there were lies, over 100 seasons.
- What relatives say, and to which claimant. Over whole seasons, each reply is compared word for
  word with the record.
- That the screens show all that the player knows, and that it's true, over whole seasons. That a
  memory is only called unspoken if nobody has passed it on, even to the rival. That one whose
  history is known is offered for a relative just when telling it would earn something.
- That a dig or a move prints the same whatever is hidden about the other memories. For a move, the
  test lets the rival know less, but not more.
- The rival's homework, and that he then learns only from those who hear the player. Each of the six
  chances of a leak is measured to within half a percentage point.
- How details spread through the past, the endings, the rest of the wording and the exit codes.
- The difficulty. Over 200 seasons, a careful stand-in wins about two in three, and a careless one
  hardly any. Neither of them lies.
