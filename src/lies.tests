// Lies, as the player sees them. Every case is played in season 1.
import ./page { Page }
import ./session { Session }

// Returns the answer with each run of spaces and line breaks as one space.
fn ask(edit show: Session, line: Str) -> Text {
  var out = Page.new()
  show.respond(line, edit out)
  out.lines.join(" ").words().list().join(" ")
}

fn season_after(lines: [Str]) -> Session {
  var opening = Page.new()
  var show = Session.new(1, edit opening)
  for line in lines { _ = ask(edit show, line) }
  show
}

fn wait_to_the_end(edit show: Session) -> Text {
  var answers = List<Text>()
  while not show.is_over() { answers.push(ask(edit show, "wait")) }
  answers.join(" ")
}

// Returns what stands between each pair of square brackets.
fn tallies(text: Str) -> List<Text> { text.split('[').list()[1..].map(part => "{part.cut(']').0}") }

test "a season with no lie in it has the tallies that it always had" {
  var show = season_after([]), text = ""
  for words in ["a 19", "b 4", "c 5", "d 8", "b 3", "d 16", "d 1"] {
    text.add(ask(edit show, "tell {words}"))
  }

  text.add(wait_to_the_end(edit show))
  expect text.ends_with("You have lost, with 1 of 5 convinced after 12 episodes.")
  expect tallies(text) == [
    "memory 19, no way out: +5, so trust is 5",
    "memory 19, no way out: +5, so trust is 5",
    "memory 11, 1 way out: -3, so trust is 2",
    "memory 11, 1 way out: -3, so trust is 2",
    "memory 4, 1 way out: +3, so trust is 3",
    "memory 6, 1 way out: -3, so trust is -3",
    "memory 5, no way out: +5, so trust is 2",
    "memory 5, 1 way out: -3, so trust is 0",
    "memory 8, 1 way out: +3, so trust is 3",
    "memory 13, 1 way out: -3, so trust is -1",
    "memory 3, no way out: +5, so trust is 5",
    "memory 11, 2 ways out: -2, so trust is 0",
    "memory 16, 1 way out: +3, so trust is 6",
    "memory 14, 2 ways out: -2, so trust is -3",
    "memory 1, no way out: +5, so trust is 5",
    "memory 1, no way out: +5, so trust is 11",
    "memory 5, 3 ways out: -1, so trust is 1",
    "memory 6, 3 ways out: -1, so trust is 0",
    "memory 12, 3 ways out: -1, so trust is 4",
    "memory 12, 3 ways out: -1, so trust is 4",
    "memory 13, 3 ways out: -1, so trust is 3",
    "memory 13, 3 ways out: -1, so trust is -1",
    "memory 14, heard it before: 0, so trust is -3",
    "memory 14, 3 ways out: -1, so trust is -2",
    "memory 16, 3 ways out: -1, so trust is 2",
  ]
}
