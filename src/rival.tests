test "the rival's homework covers the press, one outsider and one relative's papers" {
  (holder, learns): (Holder, Bool) = each(
    (:press(:true_heirs), true),
    (:outsider(:doctor), true),
    (:papers(:blanche), true),
    (:outsider(:medium), false),
    (:papers(:conrad), false),
    (:relative(:conrad), false),
  )
  var record = Trail.new(1960)
  record.pass(:event, :relative(:blanche), :year(1960))
  record.pass(:relative(:blanche), holder, :year(1970))
  Homework { bribed: :doctor, robbed: :blanche }.study(edit record)
  expect record.has_reached(:claimant(:rival)) == learns
}

// The chances in NOTES.md, in percent.
const relatives_chances: List<(Relative, Int)> = [
  (:augusta, 5),
  (:delphine, 20),
  (:everett, 35),
  (:conrad, 50),
  (:blanche, 80),
]

const outsiders_chance = 70

// Measures how often anyone at this gathering informs, in hundredths of a percent. With this many
// draws, chance moves the answer by about 15, and one point more or less in the table by 100.
fn measured_chance(relatives: [Relative], bystander: Outsider?) -> Int {
  gathering = Gathering { room: :library, relatives: copy relatives, bystander }
  var rng = random.new(1), leaks = 0
  for _ in 0..100_000 {
    if choose_informer(edit rng, gathering) is not none { leaks += 1 }
  }

  leaks / 10
}

test "each relative tells the rival with their own chance" {
  for (relative, percent) in relatives_chances {
    expect (measured_chance([relative], none) - percent * 100).abs() < 50
  }
}

test "every outsider tells the rival with the same chance" {
  for outsider in Outsider.all {
    expect (measured_chance([], outsider) - outsiders_chance * 100).abs() < 50
  }
}

test "a secret is only safe if everyone in the room keeps it" {
  // It's safe 80% of 65% of the time, and with an outsider in earshot 30% of that.
  expect (measured_chance([:delphine, :everett], none) - 4800).abs() < 50
  expect (measured_chance([:delphine, :everett], :medium) - 8440).abs() < 50
}
