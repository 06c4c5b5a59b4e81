// A season as it stands: its memories, who is where, whom the family believes and how it ends. The
// moves that take it from one episode to the next are in moves.stet.
part moves

import random { Rng }
import ./cast { Claimant, Gathering, Outsider, Relative, Room, Scene }
import ./lie_rules { cannot_lie_in_room, could_trap, move_is_refused_lie }
import ./past { Memory }
import ./recollection { Recollection, is_uncovered }
import ./rival
import ./testimony { Catch, Lie, Verdict }
import ./trail { Passage, is_source, was_secret_until }
import ./trust {
  Standing, believes, doubters, gains_just, had_secret, has_caught_rival, keeps_faith, own_trust,
  trust_in, trust_needed,
}

pub const last_episode = 12
pub const dig_allowance = 5
pub const lie_allowance = 2

const pair_percent = 35
const bystander_percent = 35

pub type DigRefusal = already_known | none_left

pub type Ending = embraced | divided | cast_out

pub type Game {
  pub readonly memories: List<Memory>,
  pub readonly episode: Int = 1,
  pub readonly gatherings: List<Gathering> = [],
  pub readonly dug: List<Int> = [],
  rng: Rng,
}
  // The player never tells more than two lies.
  claim lies_told(@memories) <= 2
  // A relative who has caught the rival never forgets it.
  claim every method {
    every relative: Relative {
      if has_caught_rival(old @memories, relative) { has_caught_rival(@memories, relative) }
    }
  }
  // A convinced relative stays convinced.
  claim every method {
    every relative: Relative {
      if believes(old @memories, relative) { believes(@memories, relative) }
    }
  }

pub spec fn is_on_stage(gatherings: [Gathering], relative: Relative) -> Bool {
  any gathering in gatherings { gathering.relatives.has(relative) }
}

// Everyone who still needs convincing can be found in the house, and nobody else can.
pub spec fn Game.is_staged(self) -> Bool {
  every relative: Relative {
    is_on_stage(@gatherings, relative) != believes(@memories, relative)
  }
}

pub fn Game.new(seed: u32) -> Game {
  claim result.is_staged() and result.episode == 1 and result.dug.is_empty()
  claim lies_told(result.memories) == 0

  // Every relative starts with a secret of their own, which they haven't heard yet.
  claim any positions: List<Int> { past.shares_out_secrets(result.memories, positions) }
  claim every memory in result.memories { memory.testimony.hearings.is_empty() }

  // What each relative can check is worth enough to convince them.
  claim every relative in Relative.all { trust_on_offer(result.memories, relative) >= 7 }

  var rng = random.new(seed)
  var memories = past.generate(edit rng)

  // A secret isn't enough by itself, and very rarely all else that a relative knows has got out.
  while Relative.all.any(relative => trust_on_offer(memories, relative) < trust_needed) {
    memories = past.generate(edit rng)
  }

  var game = Game { memories, rng }
  game.gather()
  game
}

fn trust_on_offer(memories: [Memory], relative: Relative) -> Int {
  memories.sum(memory => memory.testimony.verdict(relative).points())
}

pub spec fn lies_told(memories: [Memory]) -> Int {
  memories.count(memory => memory.testimony.lie is not none)
}

pub fn Game.standing(self, relative: Relative) -> Standing {
  trust.standing_of(@memories, relative)
}

pub fn Game.is_convinced(self, relative: Relative) -> Bool {
  claim result == believes(@memories, relative)

  // Nobody is convinced until the player has told them something that they could check, and that
  // had no way out.
  claim if result {
    any memory in @memories {
      any hearing in memory.testimony.hearings {
        hearing.listener == relative
          and hearing.scene.speaker == :you
          and memory.testimony.trail.can_check(relative)
          and was_secret_until(memory.testimony.trail.passages, hearing.scene)
      }
    }
  }

  @standing(relative).is_convinced()
}

pub fn Game.convinced(self) -> List<Relative> {
  Relative.all.filter(relative => @is_convinced(relative))
}

pub fn Game.unconvinced(self) -> List<Relative> {
  claim result == doubters(@memories)

  Relative.all.filter(relative => not @is_convinced(relative))
}

// Returns none while the season is still running.
pub fn Game.ending(self) -> Ending? {
  claim (result == :embraced) == every relative: Relative { believes(@memories, relative) }
  claim if result != :embraced { (result is none) == (@episode <= 12) }

  // This is asked for every line that's typed, so it builds no list until the season is over.
  if Relative.all.all(relative => @is_convinced(relative)) { return :embraced }
  if @episode <= last_episode { return none }
  if @convinced().size * 2 > Relative.all.size { :divided } else { :cast_out }
}

pub fn Game.recall(self, memory: Int) -> Recollection {
  require 0 <= memory < @memories.size
  claim every relative in result.audience { not believes(@memories, relative) }

  Recollection.new(@memories[memory].testimony, @dug.has(memory), @unconvinced())
}

pub fn Game.digs_left(self) -> Int { dig_allowance - @dug.size }

// Has the detective find out where a memory went while the player was away. It takes no time.
pub fn Game.dig(edit self, memory: Int) {
  require 0 <= memory < @memories.size
  claim identical(self, Game { ..old self, dug: @dug })
  claim @dug == if fails { old @dug } else { old @dug + [memory] }
  claim fails
    == (is_uncovered(@memories[memory].testimony, (old @dug).has(memory)) or old @dug.size == 5)

  if @recall(memory).is_uncovered { fail DigRefusal.already_known }
  if @digs_left() == 0 { fail DigRefusal.none_left }
  @dug.push(memory)
}

pub fn Game.lies_left(self) -> Int {
  lie_allowance - @memories.count(memory => memory.testimony.lie is not none)
}

// Scatters the relatives around the house. Those who are convinced have nothing more to hear.
fn Game.gather(edit self) {
  claim @is_staged()

  var waiting = @unconvinced()
  var rooms = copy Room.all[..], outsiders = copy Outsider.all[..]
  @rng.shuffle(edit waiting)
  @rng.shuffle(edit rooms)
  @rng.shuffle(edit outsiders)

  @gatherings.clear()
  while waiting.pop() is some(first) {
    invariant every relative: Relative {
      (waiting.has(relative) or is_on_stage(@gatherings, relative)) != believes(@memories, relative)
    }

    var relatives: List<Relative> = [first]
    if @rng.below(100) < pair_percent and waiting.pop() is some(second) { relatives.push(second) }
    relatives.sort_by(relative => Int(relative))
    room = rooms.pop() else panic("there are more rooms than relatives")
    bystander = if @rng.below(100) < bystander_percent { outsiders.pop() } else { none }
    @gatherings.push(Gathering { room, relatives, bystander })
  }

  @gatherings.sort_by(gathering => Int(gathering.relatives[0]))
}
