# Notes

## Rules that must always hold
1. Only a relative who knew a memory before either claimant came home is ever persuaded by it, or
   catches a lie about it.
2. No relative is moved twice by the same memory.
3. The rival only says what reached him by a recorded route. A memory's route leads back to a
   witness, and a lie's leads back to me.
4. A memory is never worth more for having more ways out, and nobody is convinced without one that
   has none.
5. A lie never changes what the true memory is worth to anyone.
6. Every relative starts with a secret of their own that I could convince them with.
7. A convinced relative stays convinced.
8. Once a relative has caught my rival, nothing that he has said or says comes off their trust.
9. A refused line or a lookup never costs me an episode. After a rehearsal, the season goes on just
   as it would have, with the same luck.
10. The years that I haven't uncovered, and what the rival has learned, make no difference to
    anything that I look up, or to whether a lie is refused and why.
11. What I'm told as a fact is true, even of what's hidden from me:
    - A relative who doubts a memory names a way that a stranger really could have learned it, and
      each source that a relative names is true.
    - Telling a memory straight after rehearsing it never contradicts the rehearsal.
    - A lie that's refused because the rival has the true memory, or because nobody is left to catch
      him, could never have trapped him.

## Other rules
These are the rules that neither SPEC.md nor README.md gives.

Memories:
- The relatives know the whole record, apart from what the rival has learned. One who doubts a
  memory names the three oldest ways out and counts any others, and one who can't check it says so
  and names none.
- Everyone in a room judges a memory before that telling counts as a way out. An outsider in earshot
  then becomes a further one. A memory may leak even if nobody there can check it.
- A dig is refused if the history is already uncovered. It can't show whom the rival has paid, so if
  an outsider witnessed a memory that went no further, it says that they may have sold it to him.
- No screen offers a memory for a convinced relative, or one that is known to be worth nothing. A
  memory is "spent" once its history is uncovered, and all who can check it have heard it or are
  convinced.

The rival:
- He begins with all that was published, all that one outsider knows, and one relative's papers.
  That is his homework. After that he learns only from those who hear the player.
- The chance that a hearer tells him is 5% for Augusta, 20% for Delphine, 35% for Everett, 50% for
  Conrad, 70% for an outsider and 80% for Blanche.

Lies:
- If a lie could be refused for several reasons, the first of these is given: the relative is
  convinced, no lies are left, the memory has been lied about, someone there is known to be able to
  check it, the rival is known to have it, or nobody is left to catch him. A lie that's caught or
  goes nowhere is still used up.
- A relative catches a lie even if they have already heard the true memory. One who has caught the
  rival can still catch the player, and what that costs is never given back.
- `recall` shows a lie and who heard the player tell it, but never whether it reached the rival.

Rehearsals:
- A rehearsal is refused just when telling the memory would be.
- A tally is also exact, though the history is hidden, if the relative has already shown that they
  can't check the memory, on hearing it or the lie about it.
- A range runs from 0 to the most that the known history allows. Its reason is "may not know it"
  unless the relative is known to be able to check it, and otherwise "may have got out" or, say, "at
  least 2 ways out". If the most would win them over, they "might be convinced".

The story:
- The rival's scene begins "AS YOU LEAVE," if it's in the room where the player has just spoken.
  Every other turn of his begins "MEANWHILE,".
- A trap never wins the season on the spot. A relative whom it convinces has their own line for
  that, in which the player is elsewhere.
- A relative who has caught the rival gives the same answer to all that he says later, whether it's
  true or false, and whether or not they can check it.
- Stock lines may exaggerate. But Augusta doesn't say how long she has known a secret, Conrad
  doesn't call what he can't check news, and a silent rival isn't said to have had nothing so far.

The end:
- A season that can no longer be won plays on, since a warning would give away what's hidden.
- Three or four convinced relatives get a gentler ending than fewer do, but it's still a loss. Every
  ending shows the route of each memory that the rival used, and of each lie that he repeated.
- The game exits with 0 on a win, a loss, `quit` or the end of the input, with 1 if the input can't
  be read, with 2 for a bad option, and with 101 if the output can't be written.
