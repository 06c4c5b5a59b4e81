// When a lie is refused. What follows from one that's allowed is among the moves.
import ./cast { Gathering, Relative }
import ./game { Game, Move, lies_told }
import ./past { Memory }
import ./recollection { is_uncovered, visible_part }
import ./trust { believes, has_caught_rival }

pub type LieRefusal =
  | none_left
  | already_told
  | would_be_caught(by: List<Relative>)
  | rival_has_truth
  | nobody_to_catch_him

// Returns why the player can't lie about a memory to this room. It goes only by what he knows.
pub fn lie_refusal(season: Game, memory: Int, gathering: Gathering) -> LieRefusal? {
  require 0 <= memory < season.memories.size
  claim (result is not none) == cannot_lie_in_room(season, memory, gathering)

  // A lie that's refused as hopeless could never have trapped the rival.
  claim if result is some(:rival_has_truth | :nobody_to_catch_him) {
    not could_trap(season.memories, memory)
  }

  // What he's told is true, even of what's hidden.
  spec truth = season.memories[memory].testimony.trail
  claim if result is some(:rival_has_truth) { truth.has_reached(:claimant(:rival)) }
  claim if result is some(:nobody_to_catch_him) {
    every relative: Relative {
      if truth.can_check(relative) {
        believes(season.memories, relative) or has_caught_rival(season.memories, relative)
      }
    }
  }

  if season.lies_left() <= 0 { return :none_left }
  known = season.recall(memory)
  if known.lie is not none { return :already_told }
  checkers = gathering.relatives.filter(relative => known.is_known_to(relative))
  if not checkers.is_empty() { return :would_be_caught(checkers) }
  if known.shows_that_rival_has_it() { return :rival_has_truth }
  has_catcher = season.unconvinced().any(
    relative => known.might_be_known_to(relative) and not season.standing(relative).has_caught_rival
  )
  if has_catcher { none } else { :nobody_to_catch_him }
}

// The player knows that the rival has the true memory, or that nobody is left to catch him.
spec fn is_known_to_be_hopeless(season: Game, memory: Int) -> Bool {
  require 0 <= memory < season.memories.size

  detail = season.memories[memory].testimony
  uncovered = is_uncovered(detail, season.dug.has(memory))
  (any hearing in detail.hearings { hearing.scene.speaker == :rival })
    or (any passage in visible_part(detail.trail.passages, uncovered) { passage.to is :press(_) })
    or every relative: Relative {
      believes(season.memories, relative)
        or has_caught_rival(season.memories, relative)
        or uncovered and not detail.trail.can_check(relative)
    }
}

// The player has no lies left or has told this one, or he knows that it can't work or that someone
// in the room can check it.
pub spec fn cannot_lie_in_room(season: Game, memory: Int, gathering: Gathering) -> Bool {
  require 0 <= memory < season.memories.size

  detail = season.memories[memory].testimony
  known = visible_part(detail.trail.passages, is_uncovered(detail, season.dug.has(memory)))
  lies_told(season.memories) == 2
    or detail.lie is not none
    or is_known_to_be_hopeless(season, memory)
    or any relative in gathering.relatives {
      any passage in known {
        passage.to == :relative(relative) and passage.when is :year(_)
      }
    }
}

// The same rule for a move, which names a relative and not a room. It's false of any other kind of
// move, and of a relative who has left the stage.
pub spec fn move_is_refused_lie(season: Game, move: Move) -> Bool {
  move is :plant(listener, memory)
    and 0 <= memory < season.memories.size
    and season.gatherings.first_where(each => each.relatives.has(listener)) is some(gathering)
    and cannot_lie_in_room(season, memory, gathering)
}

// The rival lacks the true memory, and someone who will still listen to him can check it. This goes
// by the whole record, including what's hidden.
pub spec fn could_trap(memories: [Memory], memory: Int) -> Bool {
  require 0 <= memory < memories.size

  truth = memories[memory].testimony.trail
  not truth.has_reached(:claimant(:rival)) and any relative: Relative {
    truth.can_check(relative)
      and not believes(memories, relative)
      and not has_caught_rival(memories, relative)
  }
}
