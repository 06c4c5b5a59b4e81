# Notes

## Open questions
- Does "telling it twice adds nothing" mean twice to one relative, or twice at all? Here it means
  to one relative, whichever claimant said it first. A new listener still counts the memory, but for
  less, since saying it aloud has given a stranger one more way to know it.
- Is a relative who can't check a memory "doubtful"? Here they aren't. They say that they can't
  tell, and name no way, because there may be none.

## Rules that must always hold
1. A memory only persuades a relative who knew it before either claimant came home.
2. No relative is moved twice by the same memory.
3. The rival only says what reached him by a recorded route, which leads back to a witness.
4. A relative who doubts a memory names a way that a stranger really could have learned it.
5. A memory is never worth more for having more ways out, and only one with no way out settles it.
6. Every relative starts with a secret of their own that I could convince them with.
7. A typing mistake, or looking something up, never costs me an episode.
