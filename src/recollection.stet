// What the player knows of a detail's trail, which may leave out the twenty missing years.
import ./cast { Holder, Relative }
import ./past
import ./testimony { Hearing, Lie, Testimony, Verdict }
import ./trail { Passage }

pub data Recollection {
  passages: List<Passage>,
  // Whether the years that the player was away are included. The rival's sources never are.
  is_uncovered: Bool,
  // The unconvinced relatives who are known to be able to check it, and haven't heard it yet.
  audience: List<Relative>,
  // Each time that either claimant has put it to a relative.
  hearings: List<Hearing>,
  // The player's lie about it, if he has told one. Whether that reached the rival is never known.
  lie: Lie?,
}

// A dig uncovers the missing years, and so does putting the memory to a relative who can check it,
// or being caught in a lie about it.
pub spec fn is_uncovered(detail: Testimony, was_dug: Bool) -> Bool {
  was_dug
    or detail.catches.size > 0
    or any hearing in detail.hearings { detail.trail.can_check(hearing.listener) }
}

// The trail without what the rival has learned, and without the missing years unless it's
// uncovered.
pub spec fn visible_part(passages: [Passage], uncovered: Bool) -> [Passage] {
  passages.filter(passage => {
    passage.to != :claimant(:rival)
      and (uncovered or not (passage.when is :year(year) and year >= 1967))
  })
}

pub fn Recollection.new(detail: Testimony, was_dug: Bool, unconvinced: [Relative]) -> Recollection {
  claim every relative in result.audience { unconvinced.has(relative) }
  claim every passage in result.passages { passage.to != :claimant(:rival) }
  claim result.hearings == detail.hearings and result.lie == detail.lie
  claim result.is_uncovered == is_uncovered(detail, was_dug)
  claim result.passages == visible_part(detail.trail.passages, result.is_uncovered)

  // A relative who weighs a memory goes over its whole history out loud.
  is_uncovered = was_dug
    or not detail.catches.is_empty()
    or detail.hearings.any(hearing => hearing.verdict is not :cannot_check)
  passages = detail.trail.passages.filter(passage => is_known(passage, is_uncovered))
  audience = unconvinced.filter(relative => {
    shows_a_source(passages, relative)
      and not detail.hearings.any(hearing => hearing.listener == relative)
  })

  Recollection { passages, is_uncovered, audience, hearings: detail.hearings, lie: detail.lie }
}

fn shows_a_source(passages: [Passage], relative: Relative) -> Bool {
  passages.any(passage => passage.to == :relative(relative) and passage.when is :year(_))
}

fn is_known(passage: Passage, is_uncovered: Bool) -> Bool {
  if passage.to == :claimant(:rival) { return false }
  match passage.when {
    :year(year) => is_uncovered or year < past.vanishing_year
    :episode(_) => true
  }
}

// Lists the ways out that the player knows of, oldest first.
fn Recollection.ways(self) -> List<Holder> { trail.ways_in(@passages) }

// What the memory is worth to its audience, unless there are ways out that the player has missed.
pub fn Recollection.best_points(self) -> Int { testimony.points_for(@ways().size) }

pub fn Recollection.could_move(self, relative: Relative) -> Bool {
  @audience.has(relative) and @best_points() > 0
}

// Says whether the player knows that this relative can check it, even if they have heard it since.
pub fn Recollection.is_known_to(self, relative: Relative) -> Bool {
  shows_a_source(@passages, relative)
}

// Until the missing years are uncovered, anyone may have learned it in them.
pub fn Recollection.might_be_known_to(self, relative: Relative) -> Bool {
  not @is_uncovered or @is_known_to(relative)
}

// The rival has whatever he has said, and has read all that was published.
pub fn Recollection.shows_that_rival_has_it(self) -> Bool {
  @hearings.any(hearing => hearing.scene.speaker == :rival)
    or @passages.any(passage => passage.to is :press(_))
}

// What the player can expect a relative to make of a memory. Unless it's sure, the verdict is the
// best that the missing years could leave him.
pub data Forecast { verdict: Verdict, certainty: Certainty }

pub type Certainty = sure | may_have_more_ways | may_not_know_it

pub fn Recollection.forecast(self, listener: Relative) -> Forecast {
  earlier = @hearings.first_where(hearing => hearing.listener == listener)
  ways = @ways()
  best: Verdict = if ways.is_empty() { :certain } else { :doubtful(ways) }
  if not @is_known_to(listener) {
    // If they could check it, hearing it or the lie would have uncovered how.
    has_heard_lie = @lie is some(lie) and lie.gathering.relatives.has(listener)
    if @is_uncovered or earlier is not none or has_heard_lie {
      return Forecast { verdict: :cannot_check, certainty: :sure }
    }

    return Forecast { verdict: best, certainty: :may_not_know_it }
  }

  if earlier is some(hearing) {
    return Forecast { verdict: :heard_before(hearing.scene), certainty: :sure }
  }

  Forecast { verdict: best, certainty: if @is_uncovered { :sure } else { :may_have_more_ways } }
}
