// What the player knows of a detail's trail, which may leave out the twenty missing years.
import ./cast { Holder, Relative, is_exposed }
import ./past
import ./testimony { Lie, Testimony }
import ./trail { Passage }

pub data Recollection {
  passages: List<Passage>,
  // Whether the years that the player was away are included. The rival's sources never are.
  is_complete: Bool,
  // The unconvinced relatives who are known to be able to check it, and haven't heard it yet.
  audience: List<Relative>,
  // The player's lie about it, if he has told one. Whether that reached the rival is never known.
  lie: Lie?,
}

// A dig uncovers the missing years, and so does putting the memory to a relative who can check it,
// or being caught in a lie about it.
pub spec fn is_uncovered(detail: Testimony, was_dug: Bool) -> Bool {
  was_dug
    or detail.catches.size > 0
    or any hearing in detail.hearings { detail.trail.can_check(hearing.listener) }
}

// The trail without what the rival has learned, and without the missing years unless it's
// uncovered.
pub spec fn visible_part(passages: [Passage], uncovered: Bool) -> [Passage] {
  passages.filter(passage => {
    passage.to != :claimant(:rival)
      and (uncovered or not (passage.when is :year(year) and year >= 1967))
  })
}

pub fn Recollection.new(detail: Testimony, was_dug: Bool, unconvinced: [Relative]) -> Recollection {
  claim every relative in result.audience { unconvinced.has(relative) }
  claim every passage in result.passages { passage.to != :claimant(:rival) }
  claim result.lie == detail.lie
  claim result.is_complete == is_uncovered(detail, was_dug)
  claim result.passages == visible_part(detail.trail.passages, result.is_complete)

  // A relative who weighs a memory goes over its whole history out loud.
  is_complete = was_dug
    or not detail.catches.is_empty()
    or detail.hearings.any(hearing => hearing.verdict is not :cannot_check)
  passages = detail.trail.passages.filter(passage => is_known(passage, is_complete))
  audience = unconvinced.filter(relative => {
    shows_a_source(passages, relative)
      and not detail.hearings.any(hearing => hearing.listener == relative)
  })

  Recollection { passages, is_complete, audience, lie: detail.lie }
}

fn shows_a_source(passages: [Passage], relative: Relative) -> Bool {
  passages.any(passage => passage.to == :relative(relative) and passage.when is :year(_))
}

fn is_known(passage: Passage, is_complete: Bool) -> Bool {
  if passage.to == :claimant(:rival) { return false }
  match passage.when {
    :year(year) => is_complete or year < past.vanishing_year
    :episode(_) => true
  }
}

// What the memory is worth to its audience, unless there are ways out that the player has missed.
pub fn Recollection.best_points(self) -> Int {
  var ways = Set<Holder>()
  for passage in @passages {
    if is_exposed(passage.to) { ways.add(passage.to) }
  }

  testimony.points_for(ways.size)
}

pub fn Recollection.could_move(self, relative: Relative) -> Bool {
  @audience.has(relative) and @best_points() > 0
}

// Says whether the player knows that this relative can check it, even if they have heard it since.
pub fn Recollection.is_known_to(self, relative: Relative) -> Bool {
  shows_a_source(@passages, relative)
}
