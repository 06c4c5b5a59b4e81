// How tests type a line into the game, and read what it prints.
import ./page { Page }
import ./session { Session }

// Returns the lines that a screen draws on a new page.
pub fn drawn(draw: fn(edit Page)) -> List<Text> {
  var out = Page.new()
  draw(edit out)
  out.lines
}

// Joins the lines, with each run of spaces and line breaks as one space.
pub fn flattened(lines: [Text]) -> Text { lines.join(" ").words().list().join(" ") }

// Types a line, and returns the answer just as it's printed.
pub fn printed(edit show: Session, line: Str) -> List<Text> {
  drawn((edit out) => show.respond(line, edit out))
}

// The same answer, for a test that doesn't care where its lines break.
pub fn ask(edit show: Session, line: Str) -> Text { flattened(printed(edit show, line)) }

// Starts a season, and types these lines.
pub fn season_after(lines: [Str], seed: u32 = 1) -> Session {
  var opening = Page.new()
  var show = Session.new(seed, edit opening)
  for line in lines { _ = printed(edit show, line) }
  show
}

pub fn wait_to_the_end(edit show: Session) -> Text {
  var answers = List<Text>()
  while not show.is_over() { answers.push(ask(edit show, "wait")) }
  answers.join(" ")
}

// Returns what stands between each pair of square brackets.
pub fn tallies(text: Str) -> List<Text> {
  text.split('[').list()[1..].map(part => "{part.cut(']').0}")
}

// Splits an answer into the player's scene and the rival's turn, if he had one. It leaves out the
// screen that follows them.
pub fn scenes(text: Str) -> (Str, Str) {
  story = text.cut_text("===").0
  at = story.find_bytes("MEANWHILE, ") else story.find_bytes("AS YOU LEAVE, ") else story.size
  (story[..at], story[at..])
}
