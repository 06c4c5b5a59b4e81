const blanche: Holder = :relative(:blanche)
const sven: Holder = :outsider(:chauffeur)
const tattler: Holder = :press(:tattler)
const rival: Holder = :claimant(:rival)

fn seen_by_blanche() -> Trail {
  var trail = Trail.new(1960)
  trail.pass(:event, blanche, :year(1960))
  trail
}

test "a detail that stays in the family has no way out" {
  var trail = seen_by_blanche()
  trail.pass(blanche, :relative(:conrad), :year(1970))
  expect trail.ways().is_empty()
  expect not trail.can_pass(blanche, rival)
}

test "each outsider, writing and publication is one way, however often it got the detail" {
  var trail = seen_by_blanche()
  trail.pass(blanche, sven, :year(1970))
  trail.pass(blanche, :papers(:blanche), :year(1971))
  trail.pass(:papers(:blanche), sven, :year(1972))
  trail.pass(sven, tattler, :year(1973))
  expect trail.ways() == [sven, :papers(:blanche), tattler]
}

test "nobody passes on what they never had, and the rival was never a witness" {
  var trail = seen_by_blanche()
  trail.pass(blanche, sven, :year(1970))
  expect not trail.can_pass(tattler, :relative(:conrad))
  expect not trail.can_pass(tattler, rival)
  expect not trail.can_pass(:event, rival)
  expect trail.can_pass(sven, rival)
}

test "a route leads back to a witness, and leaves out side branches" {
  var trail = seen_by_blanche()
  trail.pass(blanche, sven, :year(1970))
  trail.pass(blanche, :papers(:blanche), :year(1971))
  trail.pass(sven, tattler, :year(1973))
  expect trail.route_back_from(rival).is_empty()

  trail.pass(tattler, rival, :year(1987))
  expect trail.route_back_from(rival).map(passage => passage.from)
    == [tattler, sven, blanche, :event]
}
