// What happens when a claimant offers a detail aloud, and how each relative judges it.
part proofs/testimony

import ./cast { Claimant, Gathering, Holder, Outsider, Relative, Scene, is_exposed }
import ./trail { Passage, Trail, When, is_source, was_published, was_secret_until }

pub type Verdict = cannot_check | heard_before(Scene) | doubtful(ways: List<Holder>) | certain

pub table points_for(way_count: Size) -> Int {
  0    => 5
  1    => 3
  2    => 2
  3    => 1
  else => 0
}

pub fn Verdict.points(self) -> Int {
  match self {
    :cannot_check | :heard_before(_) => 0
    :doubtful(ways) => points_for(ways.size)
    :certain => points_for(0)
  }
}

pub data Hearing { scene: Scene, listener: Relative, verdict: Verdict }

// When the player told a detail's false version, and to whom.
pub data Lie { episode: Int, gathering: Gathering }

// A relative saw through the false version. The source is how they came to know the truth.
pub data Catch { liar: Claimant, catcher: Relative, source: Passage }

// One detail's trail, and every time that it has been put to a relative. What became of its false
// version is kept apart from those, since a lie is neither a way out nor a hearing.
pub type Testimony {
  pub readonly trail: Trail,
  pub readonly hearings: List<Hearing> = [],
  pub readonly lie: Lie? = none,
  // Who carried the lie to the rival, if anyone did.
  pub readonly lie_informer: Holder? = none,
  pub readonly catches: List<Catch> = [],
}
  // It has only ever moved relatives who could check it.
  claim every hearing in @hearings {
    if hearing.verdict.points() != 0 { @trail.can_check(hearing.listener) }
  }
  // Each of them had it in the past. This reads the record itself, in case can_check is wrong.
  claim every hearing in @hearings {
    if hearing.verdict.points() != 0 {
      any passage in @trail.passages {
        passage.to == :relative(hearing.listener) and passage.when is :year(_)
      }
    }
  }
  // Only those who couldn't check it have said so.
  claim every hearing in @hearings {
    (hearing.verdict is :cannot_check) == not @trail.can_check(hearing.listener)
  }
  // It has never moved a relative who had already heard it from either claimant.
  claim every i in 0..@hearings.size {
    every j in 0..i {
      if @hearings[j].listener == @hearings[i].listener { @hearings[i].verdict.points() == 0 }
    }
  }
  // Whoever has said it had received it.
  claim every hearing in @hearings { @trail.has_reached(:claimant(hearing.scene.speaker)) }
  // If it was published, the rival has read it.
  claim if was_published(@trail.passages) { @trail.has_reached(:claimant(:rival)) }
  // It has never made anyone certain of the rival.
  claim every hearing in @hearings {
    if hearing.verdict is :certain { hearing.scene.speaker == :you }
  }
  // It has only made anyone certain while it had no way out.
  claim every hearing in @hearings {
    if hearing.verdict is :certain { was_secret_until(@trail.passages, hearing.scene) }
  }
  // Only someone who can check it has caught a lie about it, and the source that they named is
  // true.
  claim every caught in @catches {
    @trail.can_check(caught.catcher) and is_source(@trail.passages, caught.source, caught.catcher)
  }
  // Nobody has caught a lie that the player hasn't told.
  claim if @lie is none { @catches.is_empty() }
  // If nobody caught the lie, nobody who heard it can check the detail.
  claim if @lie is some(lie) and @catches.is_empty() {
    every listener in lie.gathering.relatives { not @trail.can_check(listener) }
  }
  // The rival has only repeated a lie that reached him, and none reached him if the player was
  // caught.
  claim every caught in @catches { (caught.liar == :rival) == (@lie_informer is not none) }
  // Whoever carried it to him was there when the player told it.
  claim if @lie_informer is some(informer) { @lie is some(lie) and lie.gathering.has(informer) }

pub fn Testimony.new(trail: Trail) -> Testimony {
  proved require if was_published(trail.passages) { trail.has_reached(:claimant(:rival)) }

  Testimony { trail }
}

// Returns what this relative would make of the detail if it were said now.
pub fn Testimony.verdict(self, listener: Relative) -> Verdict {
  claim (result is :cannot_check) == not @trail.can_check(listener)
  claim (result is :heard_before(_))
    == (@trail.can_check(listener) and @hearings.any(hearing => hearing.listener == listener))

  // A doubt names at least one way, all of them real, none twice and none left out.
  claim if result is :doubtful(ways) {
    ways.size > 0
      and ways == @trail.ways()
      and every way in ways { is_exposed(way) and @trail.has_reached(way) }
  }

  // Nobody is certain of something that a stranger could have learned.
  claim if result is :certain {
    every passage in @trail.passages { not is_exposed(passage.to) }
  }

  if not @trail.can_check(listener) { return :cannot_check }
  if @hearings.first_where(hearing => hearing.listener == listener) is some(earlier) {
    return :heard_before(earlier.scene)
  }

  ways = @trail.ways()
  if ways.is_empty() { :certain } else { :doubtful(ways) }
}

// The scene's speaker says the detail aloud. Returns how each listener took it.
pub fn Testimony.say(
  edit self,
  scene: Scene,
  listeners: [Relative],
  bystander: Outsider?,
) -> List<Hearing> {
  proved require @trail.has_reached(:claimant(scene.speaker))
  proved require every i in 0..listeners.size {
    every j in 0..i { listeners[i] != listeners[j] }
  }

  claim result
    == listeners.map(listener => Hearing { scene, listener, verdict: (old self).verdict(listener) })
  claim @hearings == old @hearings + result
  claim @lie == old @lie and @lie_informer == old @lie_informer and @catches == old @catches

  claim every listener in listeners { @trail.was_heard(scene, :relative(listener)) }
  claim if bystander is some(outsider) { @trail.was_heard(scene, :outsider(outsider)) }

  // From now on it's out, and nobody has become able to check it by hearing it.
  claim @trail.has_reached(:scene(scene))
  claim every relative: Relative {
    @trail.can_check(relative) == (old @trail).can_check(relative)
  }

  // Everyone judges first, so that these words don't count as a way against themselves.
  heard = listeners.map(listener => Hearing { scene, listener, verdict: @verdict(listener) })
  @hearings.extend(heard)

  @trail.pass(:claimant(scene.speaker), :scene(scene), :episode(scene.episode))
  for listener in listeners {
    @trail.pass(:scene(scene), :relative(listener), :episode(scene.episode))
  }

  if bystander is some(outsider) {
    @trail.pass(:scene(scene), :outsider(outsider), :episode(scene.episode))
  }

  heard
}

// Someone who was at the scene repeats the detail to the rival.
pub fn Testimony.leak(edit self, scene: Scene, informer: Holder) {
  proved require @trail.was_heard(scene, informer)
  proved require informer != :event
  claim @hearings == old @hearings
  claim @lie == old @lie and @lie_informer == old @lie_informer and @catches == old @catches
  claim @trail.passages
    == old @trail.passages
      + [Passage { from: informer, to: :claimant(:rival), when: :episode(scene.episode) }]
  claim every relative: Relative {
    @trail.can_check(relative) == (old @trail).can_check(relative)
  }

  @trail.pass(informer, :claimant(:rival), :episode(scene.episode))
}

// The player tells the false version. Returns who caught him.
pub fn Testimony.plant(edit self, lie: Lie) -> List<Catch> {
  proved require @lie is none
  claim identical(self, Testimony { ..old self, lie, catches: result })
  claim are_all_catches(result, @trail, :you, lie.gathering.relatives)

  @lie = lie
  caught = catches_among(@trail, :you, lie.gathering.relatives)
  @catches.extend(caught)
  caught
}

// Someone who heard the lie, which nobody caught, repeats it to the rival.
pub fn Testimony.leak_lie(edit self, informer: Holder) {
  proved require @lie is some(lie) and lie.gathering.has(informer)
  proved require @catches.is_empty()
  claim identical(self, Testimony { ..old self, lie_informer: informer })

  @lie_informer = informer
}

// The rival says the false version to these relatives. Returns who caught him.
pub fn Testimony.repeat_lie(edit self, listeners: [Relative]) -> List<Catch> {
  proved require @lie_informer is not none
  claim identical(self, Testimony { ..old self, catches: @catches })
  claim @catches == old @catches + result
  claim are_all_catches(result, @trail, :rival, listeners)

  caught = catches_among(@trail, :rival, listeners)
  @catches.extend(caught)
  caught
}

// Returns the passages by which the lie went from the player to the rival. It's empty if it never
// did.
pub fn Testimony.lie_route(self) -> List<Passage> {
  claim result.is_empty() == (@lie_informer is none)
  claim if result.size > 0 {
    result[0].from == :claimant(:you) and result[result.size - 1].to == :claimant(:rival)
  }

  claim every i in 1..result.size { result[i].from == result[i - 1].to }
  claim if result.last() is some(last) { @lie is some(told) and told.gathering.has(last.from) }

  lie = @lie else return []
  informer = @lie_informer else return []
  scene: Holder = :scene(Scene { episode: lie.episode, speaker: :you, room: lie.gathering.room })
  when: When = :episode(lie.episode)
  [
    Passage { from: :claimant(:you), to: scene, when },
    Passage { from: scene, to: informer, when },
    Passage { from: informer, to: :claimant(:rival), when },
  ]
}

// The liar is caught by just those listeners who can check the detail.
pub spec fn are_all_catches(
  catches: [Catch],
  truth: Trail,
  liar: Claimant,
  listeners: [Relative],
) -> Bool {
  (every caught in catches {
    caught.liar == liar
      and listeners.has(caught.catcher)
      and truth.can_check(caught.catcher)
      and is_source(truth.passages, caught.source, caught.catcher)
  })
    and every listener in listeners {
      if truth.can_check(listener) {
        any caught in catches { caught.catcher == listener }
      }
    }
}

fn catches_among(truth: Trail, liar: Claimant, listeners: [Relative]) -> List<Catch> {
  claim are_all_catches(result, truth, liar, listeners)

  var caught = List<Catch>()
  for catcher in listeners {
    if truth.source_for(catcher) is some(source) { caught.push(Catch { liar, catcher, source }) }
  }

  caught
}
