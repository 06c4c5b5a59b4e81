import ./game { Game }
import ./helpers { ask, drawn, printed, season_after }

test "the house shows each relative once, under their room" {
  season = Game.new(1)
  lines = drawn((edit out) => house(edit out, View.new(season)))
  expect lines[0].starts_with("=== EPISODE 1 OF 12 ===")
  for relative in Relative.all {
    row = "  {relative.title.pad_end(10)}trust 0 of 7, needs a secret"
    expect lines.count(line => line == row) == 1
  }

  expect lines.count(line => line.ends_with(":")) == season.gatherings.size
}

test "no list says which memories are secrets until the player has found out" (seed: u32) {
  season = Game.new(seed)
  rows = drawn((edit out) => memories(edit out, View.new(season), none))
    .filter(line => line.contains("(worth"))
  expect rows.size == 24 and rows.all(row => row.contains("?)"))

  text = drawn((edit out) => house(edit out, View.new(season))).join("\n")
  expect text.count("secret:") == text.count("maybe secret:")
}

test "a memory drops off a relative's list once they have heard it" {
  var season = Game.new(1)
  memory =
    season.memories.find_where(each => each.event.relatives == [:augusta]) else panic("no memory")
  words = season.memories[memory].words
  expect drawn((edit out) => memories(edit out, View.new(season), :augusta))
    .any(line => line.ends_with(words))

  _ = season.play(:tell(:augusta, memory))
  expect not drawn((edit out) => memories(edit out, View.new(season), :augusta))
    .any(line => line.ends_with(words))
}

test "the house and a relative's list both say when nothing is known that could move them" {
  var show = season_after(["t c 17", "t c 5", "t c 22", "t c 9"], seed: 1100)
  house = printed(edit show, "look")
  at = house.find_where(line => line.starts_with("  Conrad ")) else panic("Conrad is at home")
  expect house[at + 1].trim() == "nothing left that you know of"
  expect ask(edit show, "m c") == "You can think of nothing that would move them."
}

test "the house names those who are convinced, just above the digs" {
  var show = season_after(["tell a 19", "tell a 17"])
  expect printed(edit show, "look").last_items(3)
    == ["Convinced: Augusta.", "Digs left: 5.", "Lies left: 2."]
}

test "the opening and the help explain lies" {
  expect drawn((edit out) => opening(edit out, 1)).join(" ").contains("You can \"plant\" 2 lies")

  rules = drawn((edit out) => help(edit out)).join(" ")
  expect rules.contains("plant NAME N") and rules.contains("You have 2 LIES a season")
  expect rules.contains("costs 3 trust") and rules.contains("gets back all the trust")
}

test "the opening and the help say when a lie is hopeless" {
  for lines in [drawn((edit out) => opening(edit out, 1)), drawn((edit out) => help(edit out))] {
    text = lines.join(" ")
    expect text.contains("He has read all that was published")
    expect text.contains("refused") and text.contains("nobody is left to catch him")
  }
}

test "the opening and the help explain rehearsing" {
  expect drawn((edit out) => opening(edit out, 1)).join(" ").contains("\"rehearse augusta\"")

  rules = drawn((edit out) => help(edit out)).join(" ")
  expect rules.contains("rehearse NAME N") and rules.contains("it may only give a range")
}

test "the opening and the help say to type quit in full" {
  expect drawn((edit out) => opening(edit out, 1)).join(" ").contains("type \"quit\" in full")
  expect drawn((edit out) => help(edit out))
    .any(line => line.starts_with("  quit ") and line.contains("in full"))
}
