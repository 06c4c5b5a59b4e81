# Prove That It's You

A soap opera for the terminal. You are Dorian Vale, home after twenty years with a new face, and
another man claims your name. You have twelve episodes to convince five relatives, using memories
that no impostor could have picked up. Each season generates a new family past.

    stet build
    tmp/main             # a new season
    tmp/main --seed 1    # the same season every time

In season 1, `tell augusta 19` begins:

    You find Augusta and Everett in the library.

      YOU       The weekend down the old mine. I knew the way out by Saturday, and
                didn't say.
      AUGUSTA   Close the door. No stranger alive knows that.
                [memory 19, no way out: +5, so trust is 5]

## How to play
| Type | To |
|-|-|
| `tell NAME N` | offer memory N to a relative and everyone with them, which takes the episode |
| `wait` | let the episode pass |
| `dig N` | find where memory N went while you were away, five times a season |
| `memories [NAME]`, `recall N` | list your memories, or see what you know of one's history |
| `family`, `look`, `help`, `quit` | see who gossips, who is where and the rules, or leave |

Words can be shortened, as in `t a 19`.

A memory moves a relative who witnessed it or learned of it before you came home, and only the
first time that they hear it. A *secret*, which has no way out to a stranger, earns 5 trust. With
one way out a memory earns 3, then 2, then 1, then nothing. Each outsider, writing and publication
that has it is a way out, and so is each time that it has been said aloud since you came home.

Your rival speaks after you, and what he earns comes off your trust. He may use what you have just
said, if someone in the room carries it to him. A relative is convinced for good at 7 trust, once
they have heard a secret. Convince all five to win.

## What's proved
These hold for every memory, whatever is played (src/trail.stet and src/testimony.stet):
- It only ever earns points from a relative who is on record as having it before the homecoming.
  Hearing it from a claimant never makes a relative able to check it.
- It earns nothing from a relative who has already heard it from either claimant.
- The rival only says it if it reached him, and he is never a witness. Whoever passed it on had
  received it, and its route can be followed back to the event.
- A doubtful verdict holds at least one way out. Each is on record, none is counted twice and none
  is left out.
- A verdict is certain only if there is no way out, and is never certain when the rival speaks.
  More ways out are never worth more points.

## What's only tested
- Adding points up into trust, and who is convinced. Whole seasons are compared with a plain model.
- That each generated past gives every relative a secret of their own.
- What leaks and how often, the rival's choices, and what is hidden from the player.
- All the wording, including how a relative names the ways out, and that mistakes cost no episode.
- The difficulty. Over 200 seasons, a careful stand-in wins about two in three, and a careless one
  hardly any. Not every season is known to be winnable.
