// What trust means. It's never stored, but follows from the record of what has been said. The spec
// functions define it for the claims, with plain numbers so that a wrong constant can't go
// unnoticed.
part proofs/trust

import ./cast { Claimant, Relative }
import ./past { Memory }
import ./testimony { Catch, Hearing }

pub const trust_needed = 7
pub const lie_penalty = 3

// Trust goes up with what the player says, and down with each lie that he is caught in. It also
// goes down with what the rival says, unless the relative has caught him in one.
pub data Standing { trust: Int = 0, has_heard_secret: Bool = false, has_caught_rival: Bool = false }

pub fn Standing.is_convinced(self) -> Bool { @trust >= trust_needed and @has_heard_secret }

pub fn standing_of(memories: [Memory], relative: Relative) -> Standing {
  claim result.trust == trust_in(memories, relative)
  claim result.has_heard_secret == had_secret(memories, relative)
  claim result.has_caught_rival == has_caught_rival(memories, relative)

  // Once they have caught the rival, nothing that he has said or says comes off their trust.
  claim if result.has_caught_rival { result.trust == own_trust(memories, relative) }

  var standing = Standing {}, taken = 0
  for memory in memories {
    for hearing in memory.testimony.hearings {
      if hearing.listener != relative { continue }
      match hearing.scene.speaker {
        :you => standing.trust += hearing.verdict.points()
        :rival => taken += hearing.verdict.points()
      }

      if hearing.verdict is :certain { standing.has_heard_secret = true }
    }

    for caught in memory.testimony.catches {
      if caught.catcher != relative { continue }
      match caught.liar {
        :you => standing.trust -= lie_penalty
        :rival => standing.has_caught_rival = true
      }
    }
  }

  if not standing.has_caught_rival { standing.trust -= taken }
  standing
}

// What these hearings have earned one claimant from this relative.
pub spec fn earned_in(hearings: [Hearing], speaker: Claimant, relative: Relative) -> Int {
  hearings.sum(hearing => {
    if hearing.listener == relative and hearing.scene.speaker == speaker {
      hearing.verdict.points()
    } else {
      0
    }
  })
}

pub spec fn earned(memories: [Memory], speaker: Claimant, relative: Relative) -> Int {
  memories.sum(memory => earned_in(memory.testimony.hearings, speaker, relative))
}

pub spec fn caught_in(catches: [Catch], liar: Claimant, relative: Relative) -> Int {
  catches.count(caught => caught.catcher == relative and caught.liar == liar)
}

pub spec fn times_caught(memories: [Memory], liar: Claimant, relative: Relative) -> Int {
  memories.sum(memory => caught_in(memory.testimony.catches, liar, relative))
}

pub spec fn has_caught_rival(memories: [Memory], relative: Relative) -> Bool {
  times_caught(memories, :rival, relative) > 0
}

// The trust that the player would have if he had no rival.
pub spec fn own_trust(memories: [Memory], relative: Relative) -> Int {
  earned(memories, :you, relative) - 3 * times_caught(memories, :you, relative)
}

pub spec fn trust_in(memories: [Memory], relative: Relative) -> Int {
  own_trust(memories, relative)
    - if has_caught_rival(memories, relative) { 0 } else { earned(memories, :rival, relative) }
}

pub spec fn made_certain(hearings: [Hearing], relative: Relative) -> Bool {
  any hearing in hearings { hearing.listener == relative and hearing.verdict is :certain }
}

pub spec fn had_secret(memories: [Memory], relative: Relative) -> Bool {
  any memory in memories { made_certain(memory.testimony.hearings, relative) }
}

pub spec fn believes(memories: [Memory], relative: Relative) -> Bool {
  trust_in(memories, relative) >= 7 and had_secret(memories, relative)
}

pub spec fn doubters(memories: [Memory]) -> [Relative] {
  Relative.all.filter(relative => not believes(memories, relative))
}
