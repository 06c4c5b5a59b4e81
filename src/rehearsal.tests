// Rehearsals, as the player sees them. The single cases are played in season 1.
import ./helpers { ask, printed, scenes, season_after, tallies }
import ./session { Session }
import ./stand_ins { erratic_season }

test "a rehearsal gives a line for each relative in the room, and costs nothing" {
  var show = season_after(["dig 9"])
  house = ask(edit show, "look")
  for name in ["augusta", "everett"] {
    expect printed(edit show, "rehearse {name} 9") == [
      "You rehearse for Augusta and Everett in the library.",
      "",
      "  YOU       The unveiling of the portrait. I cut the eyeholes, and I cut them",
      "            too far apart.",
      "  AUGUSTA   [memory 9, can't check it: 0, so trust would be 0]",
      "  EVERETT   [memory 9, no way out: +5, so trust would be 5]",
    ]
  }

  expect ask(edit show, "look") == house
  expect house.starts_with("=== EPISODE 1 ") and house.count("trust 0 of 7") == 5
  expect house.ends_with("Digs left: 4. Lies left: 2.")
}

test "a rehearsal counts the ways out" {
  var show = season_after(["dig 13"])
  text = ask(edit show, "rehearse conrad 13")
  expect text.starts_with("You rehearse for Conrad and Delphine at the stables.")
  expect tallies(text) == List.filled(2, "memory 13, 1 way out: +3, so trust would be 3")

  _ = ask(edit show, "dig 23")
  expect tallies(ask(edit show, "rehearse augusta 23"))
    == List.filled(2, "memory 23, 4 ways out: 0, so trust would be 0")
}

test "an outsider in earshot of a rehearsal is named, and hears nothing" {
  var show = season_after(["dig 1"])
  text = ask(edit show, "rehearse blanche 1")
  expect text.starts_with(
    "You rehearse for Blanche in the family crypt, with Mrs. Pike in earshot."
  )
  expect tallies(text) == ["memory 1, can't check it: 0, so trust would be 0"]
  expect ask(edit show, "recall 1").contains("Nobody has ever breathed a word of it.")
}

test "a rehearsal says who would be convinced, without convincing them" {
  var show = season_after(["tell a 19"])
  expect ask(edit show, "rehearse augusta 19")
    .ends_with("[memory 19, heard it before: 0, so trust would be 2]")

  _ = ask(edit show, "dig 17")
  expect printed(edit show, "rehearse augusta 17").last_items(2) == [
    "  AUGUSTA   [memory 17, no way out: +5, so trust would be 7]",
    "            Augusta would be convinced.",
  ]
  expect ask(edit show, "look").contains("On the grand staircase: Augusta trust 2 of 7")

  expect ask(edit show, "tell augusta 17").contains("Augusta is CONVINCED.")
  refusal = ask(edit show, "rehearse augusta 17")
  expect refusal.starts_with("Augusta is already convinced.")
  expect refusal == ask(edit show, "tell augusta 17")
}

test "a rehearsal counts the rival's words as a way out, and convinces nobody on trust alone" {
  var show = season_after(["tell d 2", "tell d 7"])
  expect ask(edit show, "rehearse delphine 13").ends_with(
    "CONRAD [memory 13, 2 ways out: +2, so trust would be 5] "
      + "DELPHINE [memory 13, 2 ways out: +2, so trust would be 8]"
  )
}

test "a rehearsal uses the true memory, even after a lie about it" {
  var show = season_after(["plant blanche 5"])
  text = ask(edit show, "rehearse blanche 5")
  expect text.contains("We lived for three days on cocktail onions.")
  expect tallies(text) == ["memory 5, no way out: +5, so trust would be 2"]
}

test "a mistake in a rehearsal is answered as it is for tell, and r and re mean recall" {
  var show = season_after([])
  for line in ["rehearse", "rehearse augusta"] {
    expect ask(edit show, line) == "That line goes: rehearse NAME N"
  }

  for words in ["zed 1", "a 25"] {
    expect ask(edit show, "reh {words}") == ask(edit show, "tell {words}")
  }

  for line in ["r 3", "re 3"] { expect ask(edit show, line) == ask(edit show, "recall 3") }
  expect show.season.episode == 1
}

test "a season goes on just as it would have without its rehearsals" {
  var show = season_after([]), plain = season_after([])
  for line in [
    "dig 19", "reh a 19", "reh b 19", "tell a 19", "reh e 19", "tell b 4", "plant blanche 1",
  ] {
    answer = printed(edit show, line)
    if not line.starts_with("reh") { expect answer == printed(edit plain, line) }
  }

  expect ask(edit show, "reh c 1")
    .contains("CONRAD [memory 1, no way out: +5, so trust would be 5]")
  while not show.is_over() {
    expect printed(edit show, "wait") == printed(edit plain, "wait")
  }

  expect plain.is_over()
}

test "rehearsing a memory whose missing years are hidden gives a range" {
  var show = season_after([])
  expect printed(edit show, "rehearse augusta 9").last_items(4) == [
    "  AUGUSTA   [memory 9, may not know it: 0 to +5, so trust would be 0 to 5]",
    "  EVERETT   [memory 9, may have got out: 0 to +5, so trust would be 0 to 5]",
    "",
    "You don't know what became of it while you were away.",
  ]

  // A dig would show that this one has four ways out, and that Blanche can check the next.
  expect tallies(ask(edit show, "rehearse augusta 23"))
    == List.filled(2, "memory 23, at least 1 way out: 0 to +3, so trust would be 0 to 3")
  expect tallies(ask(edit show, "rehearse blanche 5"))
    == ["memory 5, may not know it: 0 to +5, so trust would be 0 to 5"]

  _ = ask(edit show, "tell a 19")
  expect ask(edit show, "rehearse augusta 17").contains(
    "[memory 17, may have got out: 0 to +5, so trust would be 2 to 7] Augusta might be convinced."
  )
}

test "a rehearsal is exact for a relative who has shown that they can't check the memory" {
  var show = season_after(["{each("tell", "plant")} blanche 6"])
  expect ask(edit show, "recall 6").contains("You don't know what became of it")
  expect ask(edit show, "rehearse blanche 6")
    .ends_with("[memory 6, can't check it: 0, so trust would be 0]")
}

// A tally as it's printed. A single number is read as a range from itself to itself.
data Tally { subject: Text, reason: Text, change: (Int, Int), trust: (Int, Int) }

fn read_range(text: Str) -> (Int, Int) {
  numbers = text.words().filter_map(word => word.to_int())
  (numbers[0], numbers[numbers.size - 1])
}

fn read_tally(text: Str) -> Tally {
  (grounds, some(sums)) = text.cut(':') else panic("a tally has a colon")
  (subject, some(reason)) = grounds.cut_text(", ") else panic("a tally has a reason")
  (change, some(trust)) = sums.cut(',') else panic("a tally gives the trust")
  Tally { subject, reason, change: read_range(change), trust: read_range(trust) }
}

fn check_tally(expected: Tally, real: Tally) {
  expect expected.subject == real.subject
  expect expected.change.0 <= real.change.0 <= expected.change.1
  expect expected.trust.0 - expected.change.0 == real.trust.0 - real.change.0
  expect expected.trust.1 - expected.change.1 == real.trust.0 - real.change.0
  if expected.reason == "may have got out" {
    expect real.reason.ends_with(" out")
  } else if expected.reason.starts_with("at least ") {
    expect real.reason.ends_with(" out")
    expect read_range(real.reason).0 >= read_range(expected.reason).0
  } else if expected.reason != "may not know it" {
    expect expected == real
  }
}

// Rehearses a line, and then says it in a copy of the session. Returns the rehearsal.
fn check_rehearsal(edit show: Session, asked: Relative, number: Int) -> Text {
  is_uncovered = not ask(edit show, "recall {number}").contains("You don't know")
  rehearsed = ask(edit show, "rehearse {asked.name} {number}")
  var trial = copy show
  told = "{scenes(ask(edit trial, "tell {asked.name} {number}")).0}"
  if told.contains("is already convinced") {
    expect rehearsed == told
    return rehearsed
  }

  // Both begin with the same room, company and words.
  scene = rehearsed.cut_text(" [").0.trim_prefix("You rehearse for ")
  expect told.starts_with("You find {scene} ")

  expected = tallies(rehearsed).map(text => read_tally(text))
  real = tallies(told).map(text => read_tally(text))
  expect expected.size == real.size
  for i, tally in expected { check_tally(tally, real[i]) }
  if is_uncovered {
    expect expected == real and not rehearsed.contains("might be convinced")
  }

  for relative in Relative.all {
    is_won = told.contains("{relative.title} is CONVINCED.")
    if not rehearsed.contains("{relative.title} might be convinced.") {
      expect rehearsed.contains("{relative.title} would be convinced.") == is_won
    }
  }

  rehearsed
}

test "over whole seasons, telling a memory never contradicts its rehearsal, which changes nothing" {
  set_time_limit(120s)
  var rehearsals = ""
  for seed in 0..20 {
    // The turns were played with no rehearsals.
    var show = season_after([], u32(seed))
    for turn in erratic_season(u32(seed)) {
      for asked in Relative.all {
        for number in 1..=24 { rehearsals.add(check_rehearsal(edit show, asked, number)) }
      }

      expect printed(edit show, turn.line) == turn.answer
    }
  }

  // Every reason has come up. A hidden memory that is worth nothing is rare, and is in drama.tests.
  for words in [
    "can't check it",
    "heard it before",
    "no way out",
    "may have got out",
    "may not know it: 0 to",
    "at least 2 ways out: 0 to +2",
    "would be convinced",
    "might be convinced",
    "already convinced",
  ] {
    expect rehearsals.contains(words)
  }
}
