fn finale_of(season: Game, ending: Ending) -> Text {
  var out = Page.new()
  narrate(edit out, season, ending)
  expect out.lines.all(line => line.size < 80)
  out.lines.join(" ").words().list().join(" ")
}

test "the finale gives a route for all that the rival said, and nothing else" (seed: u32) {
  var season = Game.new(seed), said = Set<Int>()
  while season.ending() is none {
    if season.play(:wait).rivals is some(talk) { said.add(talk.memory) }
  }

  text = finale_of(season, :cast_out)
  expect text.contains("Nobody will meet your eye.")
  expect text.count("there in 19") == said.size and text.count(" in 1987.") == said.size
  for i, memory in season.memories { expect text.contains(memory.words) == said.has(i) }
}
