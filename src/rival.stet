// How the rival learns details, and chooses which to use.
import random { Rng }
import ./cast { Gathering, Holder, Outsider, Relative }
import ./past { Memory }
import ./trail { Trail, was_published }

// Before he turns up, he reads all that was published, pays one outsider, and steals one
// relative's papers.
pub data Homework { bribed: Outsider, robbed: Relative }

pub fn Homework.covers(self, holder: Holder) -> Bool {
  holder is :press(_) or holder == :outsider(@bribed) or holder == :papers(@robbed)
}

pub fn Homework.study(self, edit record: Trail) {
  claim if was_published(record.passages) { record.has_reached(:claimant(:rival)) }

  source = record.ways().first_where(way => @covers(way)) else return
  record.pass(source, :claimant(:rival), :year(past.homecoming_year))
}

// The chance that someone who hears the player say something repeats it to the rival at once.
table leak_percent(hearer: Holder) -> Int {
  :relative(:augusta)  => 5
  :relative(:blanche)  => 80
  :relative(:conrad)   => 50
  :relative(:delphine) => 20
  :relative(:everett)  => 35
  else                 => 70
}

// Returns who, if anyone, carries the player's words from this gathering to the rival.
pub fn choose_informer(edit rng: Rng, gathering: Gathering) -> Holder? {
  claim if result is some(informer) { gathering.has(informer) }

  if gathering.bystander is some(outsider) and rng.below(100) < leak_percent(:outsider(outsider)) {
    return :outsider(outsider)
  }

  for relative in gathering.relatives {
    if rng.below(100) < leak_percent(:relative(relative)) { return :relative(relative) }
  }

  none
}

pub data Plan { memory: Int, gathering: Gathering }

spec fn takings(memory: Memory, gathering: Gathering, have_caught_rival: [Relative]) -> Int {
  gathering.relatives.sum(listener => if have_caught_rival.has(listener) {
    0
  } else {
    memory.testimony.verdict(listener).points()
  })
}

// Returns the most persuasive thing that he can say, or none if nothing would move anyone.
pub fn choose_plan(
  memories: [Memory],
  gatherings: [Gathering],
  have_caught_rival: [Relative],
) -> Plan? {
  claim if result is some(plan) {
    0 <= plan.memory < memories.size
      and memories[plan.memory].testimony.trail.has_reached(:claimant(:rival))
      and gatherings.has(plan.gathering)
  }

  // Nothing that he knows would earn more anywhere, and he only speaks if it earns something.
  spec earned = if result is some(plan) {
    takings(memories[plan.memory], plan.gathering, have_caught_rival)
  } else {
    0
  }

  claim if result is not none { earned > 0 }
  claim every memory in memories {
    if memory.testimony.trail.has_reached(:claimant(:rival)) {
      every gathering in gatherings { takings(memory, gathering, have_caught_rival) <= earned }
    }
  }

  var best: Plan? = none, best_points = 0
  for i, memory in memories {
    invariant best_points
      == if best is some(plan) {
        takings(memories[plan.memory], plan.gathering, have_caught_rival)
      } else {
        0
      }

    // No memory so far would earn more than the best plan.
    invariant every earlier in memories[..i] {
      if earlier.testimony.trail.has_reached(:claimant(:rival)) {
        every gathering in gatherings {
          takings(earlier, gathering, have_caught_rival) <= best_points
        }
      }
    }

    if not memory.testimony.trail.has_reached(:claimant(:rival)) { continue }
    spec to_beat = best_points
    for j, gathering in gatherings {
      invariant best_points >= to_beat
      invariant every earlier in gatherings[..j] {
        takings(memory, earlier, have_caught_rival) <= best_points
      }

      points = gathering.relatives.sum(listener => if have_caught_rival.has(listener) {
        0
      } else {
        memory.testimony.verdict(listener).points()
      })

      if points > best_points {
        best = Plan { memory: i, gathering }
        best_points = points
      }
    }
  }

  best
}

spec fn catchers(truth: Trail, gathering: Gathering, have_caught_rival: [Relative]) -> Int {
  gathering.relatives.count(
    listener => truth.can_check(listener) and not have_caught_rival.has(listener)
  )
}

// Returns where he repeats a lie that has reached him, or none if he doesn't fall for it. He takes
// it for the truth, so he looks for the most relatives who can check it and will still listen.
pub fn choose_room_for_lie(
  truth: Trail,
  gatherings: [Gathering],
  have_caught_rival: [Relative],
) -> Gathering? {
  claim (result is none)
    == (truth.has_reached(:claimant(:rival))
      or every gathering in gatherings { catchers(truth, gathering, have_caught_rival) == 0 })

  // Someone in the room that he picks will catch him.
  claim if result is some(chosen) {
    gatherings.has(chosen) and any listener in chosen.relatives {
      truth.can_check(listener) and not have_caught_rival.has(listener)
    }
  }

  // No room has more to catch him, and each that's listed before it has fewer.
  claim if result is some(chosen) {
    any at in 0..gatherings.size {
      gatherings[at] == chosen and every i in 0..at {
        catchers(truth, gatherings[i], have_caught_rival)
          < catchers(truth, chosen, have_caught_rival)
      }
    }
  }

  claim if result is some(chosen) {
    every gathering in gatherings {
      catchers(truth, gathering, have_caught_rival) <= catchers(truth, chosen, have_caught_rival)
    }
  }

  if truth.has_reached(:claimant(:rival)) { return none }

  var best: Gathering? = none, best_count = 0
  for done, gathering in gatherings {
    invariant every earlier in gatherings[..done] {
      catchers(truth, earlier, have_caught_rival) <= best_count
    }

    invariant if best is some(chosen) {
      best_count == catchers(truth, chosen, have_caught_rival)
        and best_count > 0
        and any at in 0..done {
          gatherings[at] == chosen and every i in 0..at {
            catchers(truth, gatherings[i], have_caught_rival) < best_count
          }
        }
    } else {
      best_count == 0
    }

    count = gathering.relatives.count(
      listener => truth.can_check(listener) and not have_caught_rival.has(listener)
    )
    if count > best_count {
      best = gathering
      best_count = count
    }
  }

  best
}
