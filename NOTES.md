# Notes

## Open questions
- Does "telling it twice adds nothing" mean twice to one relative, or twice at all? Here it means
  to one relative, whichever claimant said it first. A new listener still counts the memory, but for
  less, since saying it aloud has given a stranger one more way to know it.
- Is a relative who can't check a memory "doubtful"? Here they aren't. They say that they can't
  tell, and name no way, because there may be none.
- Does rule 6 promise that every season can be won? Here it doesn't. A secret earns 5 of the 7 trust
  that's needed, so it promises each relative a secret, and enough other memories to reach 7 if the
  rival kept out of it. A search that could see everything, even the luck to come, won each of
  seasons 0 to 199,999, but found no win in season 510044. The alternative is to run such a search
  at the start, and draw a new past if it fails.
- Should the game say when a season can no longer be won, as when a relative who needs a secret has
  none left? Here it plays on to episode 12, since saying so would give away what's hidden.
- May a relative exaggerate? Here their stock lines ignore the record, though the ways out that they
  name don't. Augusta may say "I have kept that behind my teeth for twenty years" of something that
  she learned in 1975, and Conrad says "News to me" each time that he hears what he can't check.

## Rules that must always hold
1. A memory only persuades a relative who knew it before either claimant came home.
2. No relative is moved twice by the same memory.
3. The rival only says what reached him by a recorded route, which leads back to a witness.
4. A relative who doubts a memory names a way that a stranger really could have learned it.
5. A memory is never worth more for having more ways out, and nobody is convinced without one that
   has none.
6. Every relative starts with a secret of their own that I could convince them with.
7. A line that the game refuses, or looking something up, never costs me an episode.
8. A convinced relative stays convinced.
9. Nothing that I look up depends on the years that I haven't uncovered, or on what the rival has
   learned.
10. What a screen tells me as a fact is true, even of what's hidden from me.

## Other rules
- The relatives know the whole record, apart from what the rival has learned.
- The player knows a memory's history up to 1967. The rest is shown after a dig, or once either
  claimant has put the memory to a relative who can check it.
- A dig can't show whom the rival has paid. If an outsider witnessed a memory that went no further,
  it says that they may have sold it to him, whether they did or not.
- A doubtful relative names the three oldest ways out, and counts any others.
- Everyone in a room judges a memory before that telling counts as a way out. An outsider in earshot
  then becomes a further one.
- Telling a memory to someone who can't check it still takes the episode, and may still leak.
- The rival begins with all that was published, all that one outsider knows, and one relative's
  papers. After that he learns only from those who hear the player, before his move in that episode.
- The chance that a hearer tells him is 5% for Augusta, 20% for Delphine, 35% for Everett, 50% for
  Conrad, 70% for an outsider and 80% for Blanche.
- The rival says whatever would earn him most, and stays silent if nothing would earn anything.
- A convinced relative leaves the stage. Asking for them is refused, and so is digging into a memory
  whose history is known.
- No screen offers a memory for a convinced relative, or one that is known to be worth nothing. A
  memory is "spent" once its history is known, and all who can check it have heard it or are
  convinced.
- Three or four convinced relatives get a gentler ending than fewer do, but it's still a loss. Every
  ending shows the route of each memory that the rival used.
- The game isn't saved. It exits with 0 on a win, a loss, `quit` or the end of the input, with 1 if
  the input can't be read, with 2 for a bad option, and with 101 if the output can't be written.
