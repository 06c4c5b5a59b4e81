// Lemmas about sums, which say what happens to trust when a move adds to one memory's record.
part of trust

// A relative who was convinced still is, and one who had caught the rival still has.
pub spec fn keeps_faith(before: [Memory], after: [Memory], relative: Relative) -> Bool {
  (not believes(before, relative) or believes(after, relative))
    and (not has_caught_rival(before, relative) or has_caught_rival(after, relative))
}

// What's added to one memory's record is added to the totals.
proof fn totals_grow(
  before: [Memory],
  after: [Memory],
  at: Int,
  hearings: [Hearing],
  catches: [Catch],
  relative: Relative,
) {
  require 0 <= at < before.size and after == before.with_item_at(at, after[at])
  require after[at].testimony.hearings == before[at].testimony.hearings + hearings
  require after[at].testimony.catches == before[at].testimony.catches + catches
  claim every who: Claimant {
    earned(after, who, relative)
      == earned(before, who, relative) + earned_in(hearings, who, relative)
  }

  claim every who: Claimant {
    times_caught(after, who, relative)
      == times_caught(before, who, relative) + caught_in(catches, who, relative)
  }

  claim if had_secret(before, relative) { had_secret(after, relative) }
}

// Hearings that are added to one memory can only shake a relative if the rival is speaking to them,
// and they haven't caught him.
pub proof fn more_hearings_keep_trust(
  before: [Memory],
  after: [Memory],
  at: Int,
  added: [Hearing],
  speaker: Claimant,
  relative: Relative,
) {
  require 0 <= at < before.size and after == before.with_item_at(at, after[at])
  require after[at].testimony.hearings == before[at].testimony.hearings + added
  require after[at].testimony.catches == before[at].testimony.catches
  require every hearing in added { hearing.scene.speaker == speaker }
  claim has_caught_rival(after, relative) == has_caught_rival(before, relative)
  claim if speaker == :rival { own_trust(after, relative) == own_trust(before, relative) }
  claim if believes(before, relative)
      and (speaker == :you or every hearing in added { hearing.listener != relative }) {
    believes(after, relative)
  }

  totals_grow(before, after, at, added, [], relative)
  prove earned_in(added, :you, relative) >= 0
}

pub spec fn gains_just(before: [Memory], after: [Memory], hearing: Hearing) -> Bool {
  trust_in(after, hearing.listener) == trust_in(before, hearing.listener) + hearing.verdict.points()
    and had_secret(after, hearing.listener)
      == (had_secret(before, hearing.listener) or hearing.verdict is :certain)
}

// When the player speaks to a room, each listener gains just what their own verdict earns.
pub proof fn own_hearings_add_up(before: [Memory], after: [Memory], at: Int, added: [Hearing]) {
  require 0 <= at < before.size and after == before.with_item_at(at, after[at])
  require after[at].testimony.hearings == before[at].testimony.hearings + added
  require after[at].testimony.catches == before[at].testimony.catches
  require every hearing in added { hearing.scene.speaker == :you }
  require added.all_distinct(hearing => hearing.listener)
  claim every hearing in added { gains_just(before, after, hearing) }

  prove every i in 0..added.size { gains_just(before, after, added[i]) } by {
    totals_grow(before, after, at, added, [], added[i].listener)
    only_hearing_counts(added, i)
  }
}

proof fn only_hearing_counts(hearings: [Hearing], at: Int) {
  require 0 <= at < hearings.size and hearings.all_distinct(hearing => hearing.listener)
  claim earned_in(hearings, hearings[at].scene.speaker, hearings[at].listener)
    == hearings[at].verdict.points()

  if at < hearings.size - 1 { only_hearing_counts(hearings[..hearings.size - 1], at) }
}

// Catches that are added to one memory can only shake a relative who catches the player.
pub proof fn more_catches_keep_trust(
  before: [Memory],
  after: [Memory],
  at: Int,
  added: [Catch],
  liar: Claimant,
  relative: Relative,
) {
  require 0 <= at < before.size and after == before.with_item_at(at, after[at])
  require after[at].testimony.hearings == before[at].testimony.hearings
  require after[at].testimony.catches == before[at].testimony.catches + added
  require every caught in added { caught.liar == liar }
  claim if has_caught_rival(before, relative) { has_caught_rival(after, relative) }
  claim if liar == :rival { own_trust(after, relative) == own_trust(before, relative) }
  claim if believes(before, relative)
      and (liar == :rival or every caught in added { caught.catcher != relative }) {
    believes(after, relative)
  }

  totals_grow(before, after, at, [], added, relative)
  prove earned(before, :rival, relative) >= 0
}
