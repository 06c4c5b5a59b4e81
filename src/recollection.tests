import ./cast { Gathering, Scene }
import ./trail { Trail }

// It was written down before the player left, and published afterward.
fn leaky_detail() -> Testimony {
  var record = Trail.new(1960)
  record.pass(:event, :relative(:delphine), :year(1960))
  record.pass(:relative(:delphine), :papers(:delphine), :year(1966))
  record.pass(:relative(:delphine), :relative(:conrad), :year(1967))
  record.pass(:relative(:conrad), :press(:tattler), :year(1980))
  record.pass(:press(:tattler), :claimant(:rival), :year(1987))
  Testimony.new(record)
}

test "at first the player knows only what happened before he left" {
  known = Recollection.new(leaky_detail(), was_dug: false, unconvinced: Relative.all)
  expect not known.is_uncovered and known.audience == [:delphine] and known.best_points() == 3
}

test "digging shows the missing years, but not what the rival has" {
  known = Recollection.new(leaky_detail(), was_dug: true, unconvinced: Relative.all)
  expect known.is_uncovered and known.audience == [:conrad, :delphine]
  expect known.best_points() == 2
  expect known.passages.last()?.to == :press(:tattler)
}

test "only a relative who can check a memory reveals its history" {
  var detail = leaky_detail()
  _ = detail.say(Scene { episode: 1, speaker: :you, room: :crypt }, [:augusta], none)
  guessed = Recollection.new(detail, was_dug: false, unconvinced: Relative.all)
  expect not guessed.is_uncovered and guessed.best_points() == 2

  _ = detail.say(Scene { episode: 1, speaker: :rival, room: :cellar }, [:delphine], none)
  known = Recollection.new(detail, was_dug: false, unconvinced: Relative.all)
  expect known.is_uncovered and known.audience == [:conrad] and known.best_points() == 0
}

fn forecast_of(detail: Testimony, was_dug: Bool, listener: Relative) -> (Verdict, Certainty) {
  forecast = Recollection.new(detail, was_dug, unconvinced: Relative.all).forecast(listener)
  (forecast.verdict, forecast.certainty)
}

test "once the history is uncovered, a forecast is the verdict itself" {
  var detail = leaky_detail()
  if each(false, true) {
    _ = detail.say(Scene { episode: 1, speaker: :you, room: :crypt }, [:augusta, :conrad], :doctor)
  }

  listener = each(Relative.all)
  expect forecast_of(detail, was_dug: true, listener) == (detail.verdict(listener), :sure)
}

test "while the history is hidden, a forecast is the best to hope for from any relative" {
  detail = leaky_detail()
  best: Verdict = :doubtful([:papers(:delphine)])
  expect forecast_of(detail, was_dug: false, :delphine) == (best, :may_have_more_ways)

  // Conrad can check it and Augusta can't, but only the missing years say so.
  expect forecast_of(detail, was_dug: false, each(:augusta, :conrad)) == (best, :may_not_know_it)
}

test "a relative who made nothing of the memory, or of the lie, is sure not to know it" {
  var detail = leaky_detail()
  _ = detail.say(Scene { episode: 1, speaker: :you, room: :crypt }, [:augusta], none)
  gathering = Gathering { room: :cellar, relatives: [:blanche], bystander: none }
  _ = detail.plant(Lie { episode: 2, gathering })
  expect forecast_of(detail, was_dug: false, each(:augusta, :blanche)) == (:cannot_check, :sure)
  expect forecast_of(detail, was_dug: false, :everett).1 == :may_not_know_it
}
