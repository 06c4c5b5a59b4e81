# Prove That It's You

A soap opera for the terminal. You are Dorian Vale, home after twenty years with a new face, and
another man claims your name. You have twelve episodes to convince five relatives, using memories
that no impostor could have picked up. Each season generates a new family past.

    stet build
    tmp/main             # a new season
    tmp/main --seed 1    # the same season every time

In season 1, `tell augusta 19` begins:

    You find Augusta and Everett in the library.

      YOU       The weekend down the old mine. I knew the way out by Saturday, and
                didn't say.
      AUGUSTA   Close the door. No stranger alive knows that.
                [memory 19, no way out: +5, so trust is 5]

## How to play
| Type | To |
|-|-|
| `tell NAME N` | offer memory N to a relative and everyone with them, which takes the episode |
| `plant NAME N` | tell them a false version of memory N instead, twice a season, which takes the episode |
| `rehearse NAME N` | see what to expect from `tell NAME N`, as often as you like |
| `wait` | let the episode pass |
| `dig N` | find where memory N went while you were away, five times a season |
| `memories [NAME]`, `recall N` | list your memories, or see what you know of one's history |
| `family`, `look`, `help`, `quit` | see who gossips, who is where and the rules, or leave |

Words can be shortened, as in `t a 19`. `r` and `re` mean `recall`, and `reh` means `rehearse`.
Only `quit` has to be typed in full, since nothing is saved.

A memory moves a relative who witnessed it or learned of it before you came home, and only the
first time that they hear it. A *secret*, which has no way out to a stranger, earns 5 trust. With
one way out a memory earns 3, then 2, then 1, then nothing. Each outsider, writing and publication
that has it is a way out, and so is each time that it has been said aloud since you came home.

Your rival speaks after you, and what he earns comes off your trust. He may use what you have just
said, if someone in the room carries it to him. A relative is convinced for good at 7 trust, once
they have heard a secret. Convince all five to win.

### Rehearsing
A rehearsal takes no episode, dig or lie, and nobody hears it. It gives a tally for each relative in
the room, with their trust from before your rival's move, and says who would be convinced. Lies
can't be rehearsed. In season 1, `dig 9` and then `rehearse augusta 9` ends:

      AUGUSTA   [memory 9, can't check it: 0, so trust would be 0]
      EVERETT   [memory 9, no way out: +5, so trust would be 5]

The mirror only knows what you do. Without the dig, you get a range:

      AUGUSTA   [memory 9, may not know it: 0 to +5, so trust would be 0 to 5]
      EVERETT   [memory 9, may have got out: 0 to +5, so trust would be 0 to 5]

### Lies
You can trap your rival with two lies a season, about different memories. A lie is refused, at no
cost, if you know one of these:
- Someone in the room can check the memory.
- Your rival has the true one, because he has said it aloud or it was published. He has read all
  that was published.
- Nobody is left to catch him. Each relative is convinced, or has caught him, or is shown by the
  memory's uncovered history to be unable to check it.

A lie that's only hopeless for a hidden reason is accepted. If someone in the room can check the
memory and you didn't know, they catch you and lose 3 trust, and the lie goes no further.

Otherwise it may reach your rival, with the same luck as a secret. He falls for it unless he has the
true memory, or nobody is left to catch him. In place of his move, he says it in the room with the
most relatives who can check it and haven't caught him before, or the first such room in a tie. Each
of them gets back all the trust that he has taken, which may convince them, and nothing that he says
moves them again. A true memory that he says in front of them still counts as heard, and as a way
out.

A lie is no way out for the true memory, and doesn't count as hearing it. Catching either of you
uncovers that memory's history. In season 1, try `tell a 19`, `tell b 4` and `plant blanche 1`.

## What's proved
The game keeps a record of where each memory has been, and of all that either claimant has said. The
proofs are about what follows from that record. These gaps apply to every rule below, and are only
tested:
- That the line you type is carried out as that command, for that relative and that memory.
- That each move, yours or your rival's, goes into the record just as it was played. So it's proved
  what a memory earns when you tell it, but only tested that the relative keeps those points.
- That the words and numbers on the screen match the record.
- What counts as a way out, and how many points each number of them earns.
- That the game never crashes or hangs.

Memories (src/trail.stet and src/testimony.stet):
- A memory only moves a relative who had it before you came home. Hearing it from a claimant never
  lets them check it.
- It earns nothing from a relative who has already heard it from either claimant.
- Your rival is never a witness. He only says a memory that has reached him, by a route that leads
  back to the event.
- A relative who doubts a memory has at least one way out for it. Each is real, none is counted
  twice and none is left out.
- A memory only counts as a secret if it has no way out, and never when your rival says it.
- More ways out never earn more points.

Trust and the season (src/game.stet, src/past.stet and src/session.stet):
- Each relative starts with a different secret that they can check.
- Everyone in the room judges a memory that you tell, and their tally adds just what it earns.
- A relative's trust is what you have earned, less 3 for each lie that they caught you in, and less
  what your rival has earned. Once they have caught him, nothing that he has said or says comes off
  it, for the rest of the season.
- A relative is convinced just when their trust is 7 or more and you have told them a secret that
  they could check. They then stay convinced.
- Each episode begins with all the unconvinced relatives in the house, and none of the convinced.
- You win just when all five are convinced. Otherwise the season ends after episode 12.
- You can always wait, or tell a memory to a relative who isn't convinced. That takes one episode,
  and so does a lie that isn't refused.
- A mistake, a lookup or a refused move changes nothing, and a dig takes no episode.
- A line that you type quits just when it's the whole word `quit`, in capitals or not.

Lies (src/testimony.stet and src/game.stet):
- A lie is refused just when the relative is convinced, you have told two, you have lied about that
  memory already, or you know one of the three things that are listed under "Lies" above. Which
  reason is given, when there are several, is only tested.
- Your rival has every memory that was published.
- A lie that's refused as hopeless could never have trapped him. He really has the true memory, or
  all who can check it are convinced or have caught him, and he never repeats such a lie.
- Only a relative who can check the memory catches a lie, and they have a true source for it.
  Everyone who hears your lie and can check the memory does catch you.
- Your rival only repeats a lie in the episode in which you told it, and only if nobody caught you
  and someone in that room carried it to him.
- A lie never changes what the true memory is worth, whoever says it.

Your rival's choices (src/rival.stet):
- For his usual move, he picks the room and the memory that earn him most from those who haven't
  caught him. He picks none just when nothing would earn anything.
- For a lie, he picks the first room with the most relatives to catch him. He picks none just when
  he has the true memory, or nobody would catch him.
- Only the choosing is proved. It's only tested that he considers every room, knows who has caught
  him, and then does what he picked.

Rehearsals (src/rehearsal.stet, src/recollection.stet and src/session.stet):
- Rehearsing changes nothing, not even the luck that's still to come.
- A rehearsal is refused just when telling the memory would be. Otherwise it has the same room and
  the same listeners.
- An exact tally is just what telling the memory would bring, before your rival's move, and is right
  about who would be convinced. The tally is always exact if the memory's history is uncovered. The
  other times that it's exact are only tested.
- If it gives a range, the real trust lies in that range, and nobody is convinced unless it said
  that they might be. The width of the range is only tested.
- Unless it says that a relative may not know the memory, it's right about whether they can check
  it. If they can, they find at least as many ways out as it said.

What's hidden from you (src/view.stet and src/session.stet). That means the years that you haven't
uncovered, and what your rival has learned:
- It makes no difference to what `look`, `memories`, `recall`, `rehearse`, `family`, `help` or a
  mistake prints.
- It makes no difference to whether a dig or a lie is refused, or why.
- A dig uncovers no other memory.
- The ending, which shows your rival's sources, waits until the season is over.
- It's only tested that what's printed after a dig or a move, even a refused one, gives away no more
  than it should. What your rival says does depend on what he has learned.

## What's checked as it runs
Each new past is checked to give every relative memories that are worth 7 trust in all, and is drawn
again if it doesn't. That leaves out the rival and the number of episodes, so not every season is
known to be winnable.

## What's only tested
- The record, the ways out and the points. Whole seasons are compared with a plain model, which also
  covers lies: why one is refused, that everyone in the room hears one, who catches the rival, and
  how much trust each catch is said to give back.
- What a rehearsal prints. At each moment of 20 seasons, every memory is rehearsed for every
  relative, and the lines are compared with those that telling it prints.
- That a lie reaches the rival with the same luck as a secret, and that a season with no lie plays
  as it did before there were lies, apart from a few words, over 100 seasons.
- What relatives say, and to which claimant. Over whole seasons, each reply is compared word for
  word with the record.
- That a relative only greets you in your own scene, and that you and your rival are never in one
  room at once.
- That Augusta's lines for a secret, Conrad's for what he can't check and the silent rival's don't
  misstate the past. The tests only look for certain words, such as "years", "news" and "yet".
- That the screens show all that the player knows, and that it's true, over whole seasons. That a
  memory is only called unspoken if nobody has passed it on, even to the rival. That one whose
  history is known is offered for a relative just when telling it would earn something.
- That a dig or a move prints the same whatever is hidden about the other memories. For a move, the
  test lets the rival know less, but not more.
- The rival's homework, and that he then learns only from those who hear the player. Each of the six
  chances of a leak is measured to within half a percentage point.
- How details spread through the past, the endings, the rest of the wording and the exit codes.
- The difficulty. Over 200 seasons, a careful stand-in wins about two in three, and a careless one
  hardly any. Neither of them lies.
