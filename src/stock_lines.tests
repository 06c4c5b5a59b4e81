// Stock lines may exaggerate, but these three mustn't misstate the past. The tests only look for
// certain words.
import ./helpers { ask, scenes, season_after }
import ./stand_ins { Turn, erratic_season }

fn says_any(text: Str, words: [Str]) -> Bool {
  text.lower_ascii().split_in(ascii_set(" ,.?!")).any(word => words.has(word))
}

// Returns each of a relative's speeches that ends in a tally with this reason, and its memory.
fn replies(text: Str, name: Str, reason: Str) -> List<(Text, Int)> {
  var found = List<(Text, Int)>()
  for rest in text.split_text(" {name} ").list()[1..] {
    (speech, some(tally)) = rest.cut('[') else panic("a speech has a tally")
    (subject, some(grounds)) = tally.cut_text(", ") else panic("a tally has a reason")
    number = subject.cut(' ').1?.to_int() else panic("a tally names a memory")
    if grounds.starts_with(reason) { found.push((speech, number - 1)) }
  }

  found
}

// It's rare for these lines to meet a record that contradicts them, so a few seasons aren't enough.
fn many_turns() -> List<Turn> {
  List.filled_by(200, seed => erratic_season(u32(seed))).join([])
}

test "Augusta doesn't say how long she has known what she was told last year" {
  var show = season_after(["wait", "wait"], seed: 14)
  text = scenes(ask(edit show, "tell augusta 4")).0
  expect ask(edit show, "recall 4").contains("told Augusta in 1986.")
  expect text.contains("[memory 4, no way out: +5, so trust is 3]") and not text.contains("years")
}

test "Augusta only speaks of years if she has had the secret since the player left" {
  set_time_limit(120s)
  for turn in many_turns() {
    season = turn.before.season
    for (speech, memory) in replies(turn.text(), "AUGUSTA", "no way out") {
      source = season.memories[memory].testimony.trail.source_for(:augusta)
      expect source?.when is some(:year(year)) and year <= 1967
        or not says_any(speech, ["years", "decades", "long", "always", "since"])
    }
  }
}

test "Conrad doesn't call it news when he has just heard it" {
  var show = season_after(["tell c 19"])
  text = scenes(ask(edit show, "tell c 19")).0
  expect text.contains("[memory 19, can't check it: ") and not text.lower_ascii().contains("news")
}

test "Conrad only calls a memory new if he has never heard it" {
  set_time_limit(120s)
  for turn in many_turns() {
    season = turn.before.season
    for (speech, memory) in replies(turn.text(), "CONRAD", "can't check it") {
      has_heard = season.memories[memory].testimony.trail.has_reached(:relative(:conrad))
      expect not has_heard or not says_any(speech, ["news", "new", "first", "never"])
    }
  }
}

test "a rival who has spoken ten times isn't said to have had nothing yet" {
  var show = season_after([])
  for episode in 1..=12 {
    turn = scenes(ask(edit show, "wait")).1
    expect turn.contains(" corners ") == (episode <= 10) and not turn.contains("Nothing yet")
  }
}

test "a silent rival is only said to have had nothing so far if he has never spoken" (seed: u32) {
  var has_spoken = false
  for turn in erratic_season(seed) {
    text = turn.text()
    rivals = scenes(text).1
    if rivals.contains(" corners ") {
      has_spoken = true
    } else {
      expect not has_spoken or not says_any(rivals, ["yet", "far", "still", "never"])
    }
  }
}
