// Whatever a screen states as a fact has to be true of the whole game, including what's hidden.
// These tests read the screens as a player would, and don't work out what they should say.
import ./cast { Relative }
import ./game { Game }
import ./helpers { drawn, flattened, scenes }
import ./screens
import ./stand_ins { Turn, erratic_season }
import ./view { View }

test "a memory is only called unspoken if nobody but its witnesses has it" (seed: u32) {
  for turn in erratic_season(seed) {
    season = turn.before.season
    for i, memory in season.memories {
      var after_dig = copy season
      if after_dig.digs_left() > 0 and not after_dig.recall(i).is_complete { after_dig.dig(i) }

      history = flattened(drawn((edit out) => screens.history(edit out, View.new(after_dig), i)))
      if history.contains("Nobody has ever") {
        expect memory.testimony.trail.passages.all(passage => passage.from == :event)
      }
    }
  }
}

// Makes the move on a copy of the season, and returns what it earns from this relative.
fn earnings(season: Game, relative: Relative, memory: Int) -> Int {
  var trial = copy season
  episode = trial.play(:tell(relative, memory)) catch _ { return 0 }
  talk = episode.yours else panic("the player has spoken")
  reaction =
    talk.reactions.first_where(each => each.listener == relative) else panic("they were asked")
  :judged(verdict) = reaction.response else panic("the truth gets a verdict")
  verdict.points()
}

test "a memory is offered for a relative just when telling it could move them" (seed: u32) {
  for turn in erratic_season(seed) {
    season = turn.before.season
    view = View.new(season)
    lists = Relative.all.map(
      each => flattened(drawn((edit out) => screens.memories(edit out, view, each)))
    )
    for i, memory in season.memories {
      history = flattened(drawn((edit out) => screens.history(edit out, view, i)))
      audience = history.cut_text("Your lie:").0.cut_text("It could move").1 else ""
      is_sure = not history.contains("?)")
      for relative in Relative.all {
        is_offered = lists[Int(relative)].contains(memory.words)
        expect audience.contains(relative.title) == is_offered
        if is_offered { expect not season.is_convinced(relative) }
        if not is_sure { continue }

        points = earnings(season, relative, i)
        expect is_offered == (points > 0)
        if is_offered { expect history.contains("(worth {points})") }
      }
    }
  }
}

fn says_any(text: Str, words: [Str]) -> Bool {
  text.lower_ascii().split_in(ascii_set(" ,.?!")).any(word => words.has(word))
}

// Returns each of a relative's speeches that ends in a tally with this reason, and its memory.
fn replies(text: Str, name: Str, reason: Str) -> List<(Text, Int)> {
  var found = List<(Text, Int)>()
  for rest in text.split_text(" {name} ").list()[1..] {
    (speech, some(tally)) = rest.cut('[') else panic("a speech has a tally")
    (subject, some(grounds)) = tally.cut_text(", ") else panic("a tally has a reason")
    number = subject.cut(' ').1?.to_int() else panic("a tally names a memory")
    if grounds.starts_with(reason) { found.push((speech, number - 1)) }
  }

  found
}

// It's rare for these lines to meet a record that contradicts them, so a few seasons aren't enough.
fn many_turns() -> List<Turn> {
  List.filled_by(200, seed => erratic_season(u32(seed))).join([])
}

test "Augusta only speaks of years if she has had the secret since the player left" {
  set_time_limit(120s)
  for turn in many_turns() {
    season = turn.before.season
    for (speech, memory) in replies(turn.text(), "AUGUSTA", "no way out") {
      source = season.memories[memory].testimony.trail.source_for(:augusta)
      expect source?.when is some(:year(year)) and year <= 1967
        or not says_any(speech, ["years", "decades", "long", "always", "since"])
    }
  }
}

test "Conrad only calls a memory new if he has never heard it" {
  set_time_limit(120s)
  for turn in many_turns() {
    season = turn.before.season
    for (speech, memory) in replies(turn.text(), "CONRAD", "can't check it") {
      has_heard = season.memories[memory].testimony.trail.has_reached(:relative(:conrad))
      expect not has_heard or not says_any(speech, ["news", "new", "first", "never"])
    }
  }
}

test "a silent rival is only said to have had nothing so far if he has never spoken" (seed: u32) {
  var has_spoken = false
  for turn in erratic_season(seed) {
    text = turn.text()
    rivals = scenes(text).1
    if rivals.contains(" corners ") {
      has_spoken = true
    } else {
      expect not has_spoken or not says_any(rivals, ["yet", "far", "still", "never"])
    }
  }
}
