// The record of one detail: who witnessed it, and everywhere that it has gone since.
import ./cast { Holder, Relative, Scene, is_exposed }

// The past is counted in years, and the time since the claimants came home in episodes.
pub type When = year(Int) | episode(Int)

pub data Passage { from: Holder, to: Holder, when: When }

pub type Trail { pub readonly passages: List<Passage> }
  // Whoever passed the detail on had already received it, so every route begins at the event.
  claim every i in 0..@passages.size {
    @passages[i].from == :event or any j in 0..i { @passages[j].to == @passages[i].from }
  }
  // The player was there, and the rival wasn't.
  claim any passage in @passages { passage.to == :claimant(:you) }
  claim every passage in @passages {
    if passage.to == :claimant(:rival) { passage.from != :event }
  }
  // If the rival has the detail, there is a way that a stranger could have learned it.
  claim if any passage in @passages { passage.to == :claimant(:rival) } {
    any passage in @passages { is_exposed(passage.to) }
  }

// Begins the record of something that the player witnessed in this year.
pub fn Trail.new(year: Int) -> Trail {
  Trail { passages: [Passage { from: :event, to: :claimant(:you), when: :year(year) }] }
}

pub fn Trail.has_reached(self, holder: Holder) -> Bool {
  @passages.any(passage => passage.to == holder)
}

pub spec fn was_published(passages: [Passage]) -> Bool {
  any passage in passages { passage.to is :press(_) }
}

// The detail had no way out until it was said in this scene.
pub spec fn was_secret_until(passages: [Passage], scene: Scene) -> Bool {
  any i in 0..passages.size {
    passages[i].to == :scene(scene) and every j in 0..i { not is_exposed(passages[j].to) }
  }
}

// The family closes ranks against the rival, so he can only get a detail that is already out.
pub fn Trail.can_pass(self, from: Holder, to: Holder) -> Bool {
  if to == :claimant(:rival) {
    from != :event and @has_reached(from) and @passages.any(passage => is_exposed(passage.to))
  } else {
    from == :event or @has_reached(from)
  }
}

pub fn Trail.pass(edit self, from: Holder, to: Holder, when: When) {
  proved require @can_pass(from, to)
  claim @passages == old @passages + [Passage { from, to, when }]

  @passages.push(Passage { from, to, when })
}

pub fn Trail.was_heard(self, scene: Scene, hearer: Holder) -> Bool {
  @passages.any(passage => passage.from == :scene(scene) and passage.to == hearer)
}

// Hearing it from a claimant doesn't count, since that is the very thing to be checked.
pub fn Trail.can_check(self, relative: Relative) -> Bool {
  @passages.any(passage => passage.to == :relative(relative) and passage.when is :year(_))
}

// The record shows that the relative learned the detail this way, before the homecoming.
pub spec fn is_source(passages: [Passage], source: Passage, relative: Relative) -> Bool {
  passages.has(source) and source.to == :relative(relative) and source.when is :year(_)
}

// Returns how a relative who can check the detail came to know it.
pub fn Trail.source_for(self, relative: Relative) -> Passage? {
  claim (result is not none) == @can_check(relative)
  claim if result is some(source) { is_source(@passages, source, relative) }

  @passages.first_where(passage => passage.to == :relative(relative) and passage.when is :year(_))
}

// Lists the ways that a stranger could have learned the detail, oldest first.
pub fn Trail.ways(self) -> List<Holder> {
  claim result == exposed_holders(@passages)
  claim every way in result { is_exposed(way) and @has_reached(way) }
  claim every passage in @passages {
    if is_exposed(passage.to) { result.has(passage.to) }
  }

  claim every i in 0..result.size {
    every j in 0..i { result[i] != result[j] }
  }

  ways_in(@passages)
}

// Each holder that a stranger could get at, in the order in which they first received the detail.
pub spec fn exposed_holders(passages: [Passage]) -> [Holder] {
  claim result.all_distinct(way => way)
  claim every way: Holder {
    result.has(way) == (is_exposed(way) and any passage in passages { passage.to == way })
  }

  last = passages.last() else return []
  earlier = exposed_holders(passages[..passages.size - 1])
  if is_exposed(last.to) and not earlier.has(last.to) { earlier + [last.to] } else { earlier }
}

pub fn ways_in(passages: [Passage]) -> List<Holder> {
  claim result == exposed_holders(passages)

  var ways = List<Holder>()
  for passage in passages {
    if is_exposed(passage.to) { ways.push_unique(passage.to) }
  }

  ways
}

// Returns the passages by which the detail first reached this holder, from the last back to the
// witness. It's empty if the detail never did.
pub fn Trail.route_back_from(self, holder: Holder) -> List<Passage> {
  claim result.is_empty() == not @has_reached(holder)
  claim if result.size > 0 {
    result[0].to == holder and result[result.size - 1].from == :event
  }

  claim every i in 1..result.size { result[i].to == result[i - 1].from }
  claim every passage in result { @passages.has(passage) }
  claim terminates

  var at = @passages.find_where(passage => passage.to == holder) else return []
  var route: List<Passage> = [@passages[at]]
  while @passages[at].from != :event {
    invariant route.size > 0 and route[route.size - 1] == @passages[at]
    decreases at

    source = @passages[at].from

    // Someone who got it more than once is repeating what they heard last.
    at = @passages[..at].find_last_where(passage => passage.to == source)
      else panic("a source has always received the detail")
    route.push(@passages[at])
  }

  route
}
