// What the screens tell the player over whole seasons, checked against the record. What he should
// know is worked out here, without the game's view or its recollections.
import ./cast { Relative }
import ./game { Game }
import ./helpers { ask }
import ./parts { part_of }
import ./session { Session }
import ./stand_ins { erratic_season }
import ./trail { Passage }
import ./wording { capitalized, listed, names_of, narrator }

data Hint { is_sure: Bool, history: List<Passage>, points: Int, audience: List<Relative> }

fn hint_for(season: Game, memory: Int) -> Hint {
  record = season.memories[memory].testimony.trail
  heard_by = Relative.all.filter(relative => {
    record.passages.any(passage => passage.from is :scene(_) and passage.to == :relative(relative))
  })

  is_sure = season.dug.has(memory)
    or heard_by.any(relative => record.can_check(relative))
    or season.memories[memory].testimony.catches.size > 0
  known = record.passages.filter(passage => {
    passage.to != :claimant(:rival)
      and (is_sure or not (passage.when is :year(year) and year >= 1967))
  })

  holders = Set.of(known.map(passage => passage.to))
  ways = holders.count(holder => holder is not :relative(_) | :claimant(_))
  Hint {
    is_sure,
    history: known.filter(passage => passage.from != :event),
    points: [5, 3, 2, 1, 0][min(ways, 4)],
    audience: Relative.all.filter(each => {
      holders.has(:relative(each)) and not heard_by.has(each) and not season.is_convinced(each)
    }),
  }
}

fn Hint.row(self, season: Game, memory: Int) -> Text {
  worth: Text = if not @is_sure {
    "worth {@points}?"
  } else if @audience.is_empty() {
    "spent"
  } else {
    "worth {@points}"
  }

  "{memory + 1} ({worth}) {season.memories[memory].words}"
}

fn Hint.group(self) -> Str {
  if @points < 5 { "out" } else if @is_sure { "secret" } else { "maybe secret" }
}

fn check_recall(edit show: Session, memory: Int, hint: Hint) {
  var expected = " {hint.row(show.season, memory)} "
  for passage in hint.history { expected.add("- {capitalized(narrator.passage(passage))}. ") }
  if not hint.is_sure {
    expected.add("You don't know what became of it while you were away. ")
  }

  if hint.is_sure and hint.history.is_empty() {
    if show.season.memories[memory].event.outsider is some(outsider) {
      expected.add("It hasn't got around, but {outsider.title} may have sold it to your rival. ")
    } else {
      expected.add("Nobody has ever breathed a word of it. ")
    }
  }

  if hint.points > 0 and not hint.audience.is_empty() {
    expected.add("It could move {names_of(hint.audience)}. ")
  }

  if show.season.memories[memory].testimony.lie is some(lie) {
    var hearers = lie.gathering.relatives.map(relative => "{relative.title}")
    if lie.gathering.bystander is some(outsider) { hearers.push(outsider.title) }
    expected.add("Your lie: \"{show.season.memories[memory].false_words}\" - {listed(hearers)} ")
    expected.add("heard you tell it {lie.gathering.room.place} in episode {lie.episode}. ")
  }

  expect ask(edit show, "recall {memory + 1}").ends_with(expected.trim_end())
}

fn check_relative(edit show: Session, relative: Relative, hints: [Hint]) {
  offered = ask(edit show, "memories {relative.name}")
  for i, hint in hints {
    expect offered.contains(" {hint.row(show.season, i)} ")
      == (hint.audience.has(relative) and hint.points > 0)
  }

  standing = show.season.standing(relative)
  is_convinced = show.season.is_convinced(relative)
  state: Text = if is_convinced { "Convinced." } else { "Trust {standing.trust}." }
  expect ask(edit show, "family").contains("{part_of(relative).sketch} {state} ")

  var groups = List<Text>()
  for group in ["secret", "maybe secret", "out"] {
    var numbers = ""
    for i, hint in hints {
      if hint.audience.has(relative) and hint.points > 0 and hint.group() == group {
        numbers.add(" {i + 1}")
      }
    }

    if not numbers.is_empty() { groups.push("{group}:{numbers}") }
  }

  need = if standing.has_heard_secret { "has heard a secret" } else { "needs a secret" }
  mark = if standing.has_caught_rival { ", has caught him" } else { "" }
  prospects: Text = if groups.is_empty() {
    "nothing left that you know of"
  } else {
    groups.join(" | ")
  }

  (_, after) = ask(edit show, "look")
    .cut_text(" {relative.title} trust {standing.trust} of 7, {need}{mark} {prospects} ")
  expect (after is none) == is_convinced

  // A room or a name comes next, and not more memories.
  if after is some(rest) { expect rest[0].is_letter() }
}

test "the screens show all that the player knows, and it's true" (seed: u32) {
  for turn in erratic_season(seed) {
    var show = copy turn.before
    before = turn.before.season
    hints = List.filled_by(before.memories.size, i => hint_for(before, i))
    for i, hint in hints { check_recall(edit show, i, hint) }
    for relative in Relative.all { check_relative(edit show, relative, hints) }

    narration = turn.text()
    for relative in Relative.all {
      expect narration.contains("{relative.title} is CONVINCED.")
        == (turn.after.is_convinced(relative) and not before.is_convinced(relative))
    }
  }
}
