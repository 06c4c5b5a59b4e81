// Whatever a screen states as a fact has to be true of the whole game, including what's hidden.
// These tests read the screens as a player would, and don't work out what they should say.
import ./cast { Relative }
import ./game { Game }
import ./helpers { drawn, flattened }
import ./screens
import ./stand_ins { erratic_season }
import ./view { View }

test "a memory is only called unspoken if nobody but its witnesses has it" (seed: u32) {
  for turn in erratic_season(seed) {
    season = turn.before.season
    for i, memory in season.memories {
      var after_dig = copy season
      if after_dig.digs_left() > 0 and not after_dig.recall(i).is_uncovered { after_dig.dig(i) }

      history = flattened(drawn((edit out) => screens.history(edit out, View.new(after_dig), i)))
      if history.contains("Nobody has ever") {
        expect memory.testimony.trail.passages.all(passage => passage.from == :event)
      }
    }
  }
}

// Makes the move on a copy of the season, and returns what it earns from this relative.
fn earnings(season: Game, relative: Relative, memory: Int) -> Int {
  var trial = copy season
  transcript = trial.play(:tell(relative, memory)) catch _ { return 0 }
  talk = transcript.yours else panic("the player has spoken")
  reaction =
    talk.reactions.first_where(each => each.listener == relative) else panic("they were asked")
  :judged(verdict) = reaction.response else panic("the truth gets a verdict")
  verdict.points()
}

test "a memory is offered for a relative just when telling it could move them" (seed: u32) {
  for turn in erratic_season(seed) {
    season = turn.before.season
    view = View.new(season)
    lists = Relative.all.map(
      each => flattened(drawn((edit out) => screens.memories(edit out, view, each)))
    )
    for i, memory in season.memories {
      history = flattened(drawn((edit out) => screens.history(edit out, view, i)))
      audience = history.cut_text("Your lie:").0.cut_text("It could move").1 else ""
      is_sure = not history.contains("?)")
      for relative in Relative.all {
        is_offered = lists[Int(relative)].contains(memory.words)
        expect audience.contains(relative.title) == is_offered
        if is_offered { expect not season.is_convinced(relative) }
        if not is_sure { continue }

        points = earnings(season, relative, i)
        expect is_offered == (points > 0)
        if is_offered { expect history.contains("(worth {points})") }
      }
    }
  }
}
