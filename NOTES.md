# Notes

## Open questions
- Should a lie also be refused when its history is hidden, but the player can still tell that nobody
  could catch the rival? That happens when each relative who might is either in the room, and would
  catch the player first, or has already said that they can't check it. The owner's rule only counts
  an uncovered history, so such a lie is accepted. Refusing it would give nothing away.

## Rules that must always hold
1. A memory only persuades a relative who knew it before either claimant came home.
2. No relative is moved twice by the same memory.
3. The rival only says what reached him by a recorded route, which leads back to a witness.
4. A relative who doubts a memory names a way that a stranger really could have learned it. Each
   source that a relative names is true.
5. A memory is never worth more for having more ways out, and nobody is convinced without one that
   has none.
6. Every relative starts with a secret of their own that I could convince them with.
7. A line that the game refuses, or looking something up, never costs me an episode.
8. A convinced relative stays convinced.
9. Nothing that I look up depends on the years that I haven't uncovered, or on what the rival has
   learned.
10. What a screen tells me as a fact is true, even of what's hidden from me.
11. Once a relative has caught my rival, nothing that he has said or says comes off their trust.
12. He only repeats a lie that reached him from me by a recorded route, and only someone who can
    check the memory ever catches a lie.
13. A lie never changes what the true memory is worth to anyone.
14. Rehearsing changes nothing. The season goes on just as it would have, with the same luck.
15. A rehearsal never tells me anything that telling the memory straight afterward would contradict.
16. A lie that's refused because the rival has the true memory, or because nobody is left to catch
    him, could never have trapped him.
17. What's hidden from me never decides whether a lie is refused, or why.

## Other rules
- "Telling it twice" means twice to one relative, whichever claimant said it first. A new listener
  still counts the memory, with one more way out.
- A relative who can't check a memory says so, and names no way out.
- Not every season need be winnable. Rule 6 promises each relative a secret, and enough other
  memories to reach 7 if the rival kept out of it. A season that can no longer be won plays on,
  since a warning would give away what's hidden.
- Stock lines may exaggerate. But Augusta doesn't say how long she has known a secret, Conrad doesn't
  call what he can't check news, and a silent rival isn't said to have had nothing so far.
- The relatives know the whole record, apart from what the rival has learned.
- The player knows a memory's history up to 1967. The rest is shown after a dig, once either
  claimant has put the memory to a relative who can check it, or once either is caught lying about
  it.
- A dig can't show whom the rival has paid. If an outsider witnessed a memory that went no further,
  it says that they may have sold it to him, whether they did or not.
- A doubtful relative names the three oldest ways out, and counts any others.
- Everyone in a room judges a memory before that telling counts as a way out. An outsider in earshot
  then becomes a further one.
- Telling a memory to someone who can't check it still takes the episode, and may still leak.
- The rival begins with all that was published, all that one outsider knows, and one relative's
  papers. After that he learns only from those who hear the player, before his move in that episode.
- The chance that a hearer tells him is 5% for Augusta, 20% for Delphine, 35% for Everett, 50% for
  Conrad, 70% for an outsider and 80% for Blanche.
- Unless he falls for a lie, the rival says whatever would earn him most from those who haven't
  caught him, and stays silent if nothing would earn anything.
- The rival's scene begins "AS YOU LEAVE," if it's in the room where the player has just spoken.
  Every other turn of his begins "MEANWHILE,".
- If a lie could be refused for several reasons, the first of these is given: the relative is
  convinced, no lies are left, the memory has been lied about, someone there is known to be able to
  check it, the rival is known to have it, or nobody is left to catch him. A refused lie isn't used
  up, but one that's caught or goes nowhere is.
- A relative catches a lie even if they have already heard the true memory. One who has caught the
  rival can still catch the player, and what that costs is never given back.
- The rival repeats a lie in the episode in which it's planted, or never. If two rooms have as many
  relatives to catch him, he takes the one that the house lists first.
- A trap can convince a relative, but never wins the season on the spot. Each has their own line for
  that, in which the player is elsewhere.
- A relative who has caught the rival gives the same answer to all that he says later, whether it's
  true or false, and whether or not they can check it.
- `recall` shows a lie and who heard the player tell it, but never whether it reached the rival.
- A rehearsal is a lookup. Its tally is exact if the memory's history is uncovered, or if the
  relative has already shown that they can't check it, on hearing it or the lie about it.
- Any other rehearsed tally runs from 0 to the most that the known history allows. Its reason is
  "may not know it" unless the relative is known to be able to check it, and otherwise "may have got
  out" or, say, "at least 2 ways out". If the most would win them over, they "might be convinced".
- A convinced relative leaves the stage. Asking for them is refused, and so is digging into a memory
  whose history is known.
- No screen offers a memory for a convinced relative, or one that is known to be worth nothing. A
  memory is "spent" once its history is known, and all who can check it have heard it or are
  convinced.
- Three or four convinced relatives get a gentler ending than fewer do, but it's still a loss. Every
  ending shows the route of each memory that the rival used, and of each lie that he repeated.
- The game isn't saved. It exits with 0 on a win, a loss, `quit` or the end of the input, with 1 if
  the input can't be read, with 2 for a bad option, and with 101 if the output can't be written.
