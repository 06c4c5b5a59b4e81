// Proves that what's hidden from the player makes no difference to what he's told. A rule about
// calls that edit their arguments is written as a function that makes them, and claims its result.
part of session

import ../cast { Claimant, Gathering }
import ../lie_rules { lie_refusal }
import ../recollection { Recollection, is_uncovered, visible_part }
import ../testimony { Testimony }
import ../trust { doubters, had_secret, has_caught_rival, trust_in }
import ../view { recalled }

// The same things have been said of both, and their trails differ only in what's hidden. A lie may
// have reached the rival in just one of them.
pub spec fn seem_alike(a: Testimony, b: Testimony, was_dug: Bool) -> Bool {
  a.hearings == b.hearings
    and a.lie == b.lie
    and a.catches == b.catches
    and visible_part(a.trail.passages, is_uncovered(a, was_dug))
      == visible_part(b.trail.passages, is_uncovered(a, was_dug))
}

// The seasons may differ in the years that haven't been uncovered, in what the rival has learned,
// and in the luck that's still to come.
pub spec fn differ_only_in_hidden(a: Game, b: Game) -> Bool {
  a.episode == b.episode
    and a.gatherings == b.gatherings
    and a.dug == b.dug
    and a.memories.size == b.memories.size
    and every i in 0..a.memories.size {
      a.memories[i].event == b.memories[i].event
        and a.memories[i].words == b.memories[i].words
        and a.memories[i].false_words == b.memories[i].false_words
        and seem_alike(a.memories[i].testimony, b.memories[i].testimony, a.dug.has(i))
    }
}

pub proof fn recollection_hides(
  a: Testimony,
  b: Testimony,
  was_dug: Bool,
  unconvinced: [Relative],
) {
  require seem_alike(a, b, was_dug)
  claim Recollection.new(a, was_dug, unconvinced) == Recollection.new(b, was_dug, unconvinced)
}

pub proof fn view_hides(a: Game, b: Game) {
  require differ_only_in_hidden(a, b)
  claim View.new(a) == View.new(b)
  claim doubters(a.memories) == doubters(b.memories)

  // Standings only depend on what has been said aloud, and each memory is recalled alike.
  prove every relative: Relative {
    every who: Claimant {
      trust.earned(a.memories, who, relative) == trust.earned(b.memories, who, relative)
    }
  }

  prove every relative: Relative {
    every who: Claimant {
      trust.times_caught(a.memories, who, relative) == trust.times_caught(b.memories, who, relative)
    }
  }

  prove every relative: Relative {
    trust_in(a.memories, relative) == trust_in(b.memories, relative)
  }

  prove game.lies_told(a.memories) == game.lies_told(b.memories)

  prove every relative: Relative {
    had_secret(a.memories, relative) == had_secret(b.memories, relative)
  }

  prove doubters(a.memories) == doubters(b.memories)
  prove every i in 0..a.memories.size { recalled(a, i) == recalled(b, i) } by {
    recollection_hides(
      a.memories[i].testimony,
      b.memories[i].testimony,
      a.dug.has(i),
      doubters(a.memories),
    )
  }
}

// What's hidden doesn't decide whether a lie is refused, or why.
pub proof fn lie_refusal_hides(a: Game, b: Game, memory: Int, gathering: Gathering) {
  require 0 <= memory < a.memories.size and differ_only_in_hidden(a, b)
  claim lie_refusal(a, memory, gathering) == lie_refusal(b, memory, gathering)

  view_hides(a, b)
  prove a.lies_left() == b.lies_left()
  prove every relative: Relative {
    has_caught_rival(a.memories, relative) == has_caught_rival(b.memories, relative)
  }

  prove a.unconvinced() == b.unconvinced()
  prove a.recall(memory) == b.recall(memory)
}

// What's hidden doesn't decide whether a dig is refused, or why, and a dig uncovers no more than
// that one memory's missing years.
pub fn digs_alike(a: Game, b: Game, memory: Int) -> ProofOnly<Bool> fails nothing {
  require 0 <= memory < a.memories.size
  proved require differ_only_in_hidden(a, b)
  claim result

  var first = a, second = b
  refusal = try_dig(edit first, memory)
  if try_dig(edit second, memory) != refusal { return proof_only(false) }

  spec shows_a_difference = refusal is none
    and not seem_alike(a.memories[memory].testimony, b.memories[memory].testimony, was_dug: true)
  proof_only(shows_a_difference or differ_only_in_hidden(first, second))
}

fn try_dig(edit season: Game, memory: Int) -> game.DigRefusal? {
  season.dig(memory) catch refusal { return refusal }
  none
}

// A lookup or a mistake gets the same answer whatever is hidden. A move or a dig is left out, since
// it may uncover something.
pub fn answers_alike(a: Session, b: Session, line: Str) -> ProofOnly<Bool> fails nothing {
  proved require differ_only_in_hidden(a.season, b.season)
  proved require not is_move_or_dig(line, a.season)
  require not a.is_over() and not b.is_over()
  claim result

  proof view_hides(a.season, b.season)
  var first = a, second = b, first_page = Page.new(), second_page = Page.new()
  first.respond(line, edit first_page)
  second.respond(line, edit second_page)
  proof_only(first_page.lines == second_page.lines)
}

spec fn is_move_or_dig(line: Str, season: Game) -> Bool {
  commands.parse(line, season.memories.size) returns command and command is :play(_) | :dig(_)
}
