import ./helpers { ask, drawn, flattened, printed, scenes, season_after }
import ./stand_ins { erratic_season }

fn finale_of(season: Game, ending: Ending) -> Text {
  lines = drawn((edit out) => narrate(edit out, season, ending))
  expect lines.all(line => line.size < 80)
  flattened(lines)
}

test "the finale gives a route for all that the rival said, and nothing else" (seed: u32) {
  var season = Game.new(seed), said = Set<Int>()
  while season.ending() is none {
    if season.play(:wait).rivals is some(talk) { said.add(talk.memory) }
  }

  text = finale_of(season, :cast_out)
  expect text.contains("Nobody will meet your eye.")
  expect text.count("there in 19") == said.size and text.count(" in 1987.") == said.size
  for i, memory in season.memories { expect text.contains(memory.words) == said.has(i) }
}

test "every ending shows the whole route of each memory that the rival used" {
  var endings = Set<Ending>()
  for seed in 0..150 {
    turns = erratic_season(u32(seed))
    var repeated = ""
    for turn in turns { repeated.add(scenes(turn.text()).1) }

    season = turns[turns.size - 1].after
    answer = turns[turns.size - 1].text()
    endings.add(season.ending() else panic("nobody quit"))
    text = answer.cut_text("READING OF THE WILL").1 else ""
    expect text.contains("You have won") == Relative.all.all(each => season.is_convinced(each))
    for memory in season.memories {
      was_used = memory.testimony.hearings.any(hearing => hearing.scene.speaker == :rival)
      expect text.contains(memory.words) == was_used
      expect text.contains(memory.false_words) == repeated.contains(memory.false_words)
      if not was_used { continue }

      var route = ""
      for passage in memory.testimony.trail.route_back_from(:claimant(:rival)) {
        route = " {capitalized(narrator.passage(passage))}.{route}"
      }

      expect text.contains("\"{memory.words}\"{route}")
    }
  }

  expect endings.size == Ending.all.size
}

test "a rival who only ever repeated a lie did find something to say" {
  var season = game.game_with([game.secret_of([:conrad])])
  _ = game.plant_for(edit season, [:conrad], 0)
  while season.ending() is none { expect season.play(:wait).rivals is none }

  text = finale_of(season, :cast_out)
  expect text.contains("HOW HE KNEW Your lie: \"It snowed.\"")
  expect not text.contains("It rained.") and not text.contains("never found")
}

test "the ending names a relative who is alone on the player's side" {
  var show = season_after(["tell a 19", "tell a 17"])
  for _ in 0..9 { _ = printed(edit show, "wait") }
  expect ask(edit show, "wait").contains("You have only Augusta on your side.")
}

test "the ending has no sources to show if the rival never spoke" {
  var show = season_after([], seed: 588)
  for _ in 0..11 { _ = printed(edit show, "wait") }
  lines = printed(edit show, "wait")
  expect lines.has("He never found a single thing to say.")
  expect not flattened(lines).contains("HOW HE KNEW")
  expect lines[lines.size - 1] == "You have lost, with 0 of 5 convinced after 12 episodes."
}
