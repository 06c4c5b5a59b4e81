const first = Scene { episode: 1, speaker: :you, room: :library }
const second = Scene { episode: 2, speaker: :you, room: :crypt }
const rivals = Scene { episode: 1, speaker: :rival, room: :terrace }

// Augusta and Blanche witnessed the detail, and Blanche passed it to each of these.
fn passed_to(holders: [Holder]) -> Testimony {
  var record = Trail.new(1960)
  record.pass(:event, :relative(:augusta), :year(1960))
  record.pass(:event, :relative(:blanche), :year(1960))
  for holder in holders { record.pass(:relative(:blanche), holder, :year(1970)) }
  Testimony.new(record)
}

test "a memory is worth 5, 3, 2, 1 and then nothing as its ways out grow" {
  ways: List<Holder> = [
    :papers(:blanche),
    :outsider(:doctor),
    :press(:tattler),
    :outsider(:medium),
    :press(:true_heirs),
  ]
  for count, points in [5, 3, 2, 1, 0, 0] {
    verdict = passed_to(ways[..count]).verdict(:augusta)
    expect verdict.points() == points
    expect verdict == if count == 0 { :certain } else { :doubtful(copy ways[..count]) }
  }
}

test "a relative who was told a memory years ago can check it" {
  expect passed_to([]).verdict(:conrad) == :cannot_check
  expect passed_to([:relative(:conrad)]).verdict(:conrad) == :certain
}

test "hearing a memory from a claimant doesn't let a relative check it" {
  var detail = passed_to([])
  _ = detail.say(first, [:conrad], none)
  expect detail.verdict(:conrad) == :cannot_check
}

test "a secret works on everyone in the room, once, and is then out" {
  var together = passed_to([])
  expect together.say(first, [:augusta, :blanche], none).all(heard => heard.verdict == :certain)

  var apart = passed_to([])
  _ = apart.say(first, [:augusta], :chauffeur)
  expect apart.say(second, [:augusta, :blanche], none).map(heard => heard.verdict)
    == [:heard_before(first), :doubtful([:scene(first), :outsider(:chauffeur)])]
}

test "the rival can spend a leaked secret before the player does" {
  var detail = passed_to([])
  _ = detail.say(first, [:blanche], none)
  detail.leak(first, :relative(:blanche))
  expect detail.trail.route_back_from(:claimant(:rival)).map(passage => passage.from)
    == [:relative(:blanche), :scene(first), :claimant(:you), :event]

  expect detail.say(rivals, [:augusta], none)[0].verdict == :doubtful([:scene(first)])
  expect detail.verdict(:augusta) == :heard_before(rivals)
}

pub fn with_trail(detail: Testimony, trail: Trail) -> Testimony { Testimony { ..detail, trail } }

pub fn with_lie_informer(detail: Testimony, lie_informer: Holder?) -> Testimony {
  Testimony { ..detail, lie_informer }
}
