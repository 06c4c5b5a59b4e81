// Whatever a screen states as a fact has to be true of the whole game, including what's hidden.
// These tests read the screens as a player would, and don't work out what they should say.
import random
import ./game { Game }
import ./page { Page }
import ./screens
import ./seasons { erratic_line }
import ./session { Session }
import ./view { View }

// Returns the season as it stood before each line of an erratic player's.
fn moments(seed: u32) -> List<Game> {
  var out = Page.new(), rng = random.new(seed), seasons = List<Game>()
  var show = Session.new(seed, edit out)
  while not show.is_over() {
    seasons.push(show.season)
    show.respond(erratic_line(show.season, edit rng), edit out)
  }

  seasons
}

// Returns the screen with each run of spaces and line breaks as one space.
fn shown(draw: fn(edit Page)) -> Text {
  var out = Page.new()
  draw(edit out)
  out.lines.join(" ").words().list().join(" ")
}

test "a memory is only called unspoken if nobody but its witnesses has it" (seed: u32) {
  for season in moments(seed) {
    for i, memory in season.memories {
      var after_dig = copy season
      if after_dig.digs_left() > 0 and not after_dig.recall(i).is_complete { after_dig.dig(i) }

      history = shown((edit out) => screens.history(edit out, View.new(after_dig), i))
      if history.contains("Nobody has ever") {
        expect memory.testimony.trail.passages.all(passage => passage.from == :event)
      }
    }
  }
}
