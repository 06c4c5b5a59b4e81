import random
import ./commands { Verb }
import ./helpers { ask, printed, scenes, season_after }
import ./stand_ins { Turn, erratic_season }
import ./worlds { Rewrite, other_world }

test "mistakes and lookups leave the season as it was" {
  var show = season_after([])
  before = show.season
  line = each(
    "help",
    "look",
    "",
    "memories",
    "m b",
    "family",
    "recall 3",
    "rehearse a 19",
    "rehearse a",
    "dig 0",
    "slap",
    "tell a",
    "tell z 1",
    "tell a 25",
    "plant a",
    "plant a 25",
    "plant a 19",
    "wait 2",
    "q",
    "quit now",
  )
  expect ask(edit show, line) != ""
  expect show.season.memories == before.memories and show.season.gatherings == before.gatherings
  expect show.season.episode == 1 and show.season.digs_left() == 5 and not show.is_over()
}

type Typed =
  | anything(Text)
  | tell(Relative, u8)
  | plant(Relative, u8)
  | rehearse(Relative, u8)
  | verb(Verb)
  | numbered(Verb, u8)
  | named(Verb, Relative)

test "whatever is typed, the answer is plain lines that fit" (seed: u32, lines: List<Typed>) {
  var out = Page.new()
  var show = Session.new(seed, edit out)
  for typed in lines {
    if show.is_over() { break }
    line: Text = match typed {
      :anything(text) => text
      :tell(listener, number) => "tell {listener.name} {number % 26}"
      :plant(listener, number) => "plant {listener.name} {number % 26}"
      :rehearse(listener, number) => "rehearse {listener.name} {number % 26}"
      :verb(verb) => verb.name
      :numbered(verb, number) => "{verb.name} {number % 26}"
      :named(verb, relative) => "{verb.name} {relative.name}"
    }

    show.respond(line, edit out)
  }

  for line in out.lines {
    expect line.size < 80 and line.bytes.all(byte => ' ' <= byte <= '~')
  }
}

test "the rival waits for the player to leave a room before he speaks in it" {
  var show = season_after([])
  expect printed(edit show, "tell augusta 19")
    .has("AS YOU LEAVE, the other Dorian corners Augusta and Everett in the library.")

  show = season_after([])
  expect printed(edit show, each("wait", "tell b 5"))
    .has("MEANWHILE, the other Dorian corners Augusta and Everett in the library.")
}

test "Augusta doesn't say how long she has known what she was told last year" {
  var show = season_after(["wait", "wait"], seed: 14)
  text = scenes(ask(edit show, "tell augusta 4")).0
  expect ask(edit show, "recall 4").contains("told Augusta in 1986.")
  expect text.contains("[memory 4, no way out: +5, so trust is 3]") and not text.contains("years")
}

test "Conrad doesn't call it news when he has just heard it" {
  var show = season_after(["tell c 19"])
  text = scenes(ask(edit show, "tell c 19")).0
  expect text.contains("[memory 19, can't check it: ") and not text.lower_ascii().contains("news")
}

test "a rival who has spoken ten times isn't said to have had nothing yet" {
  var show = season_after([])
  for episode in 1..=12 {
    turn = scenes(ask(edit show, "wait")).1
    expect turn.contains(" corners ") == (episode <= 10) and not turn.contains("Nothing yet")
  }
}

test "digging reveals a memory's missing years, and takes no episode" {
  var show = season_after([])
  leaky = show.season.memories.find_where(memory => {
    memory.testimony.trail.passages.any(
      passage => passage.from == :relative(:conrad)
        and passage.to is :press(_)
        and passage.when is :year(year)
        and year >= 1967
    )
  }) else panic("Conrad sells something in season 1")

  expect ask(edit show, "recall {leaky + 1}").contains("You don't know what became of it")
  report = printed(edit show, "dig {leaky + 1}").join("\n")
  expect report.contains("Digs left: 4.") and report.contains("Conrad sold it to")
  expect not report.contains("Dorian")
  expect report.ends_with(printed(edit show, "recall {leaky + 1}").join("\n"))
  expect ask(edit show, "dig {leaky + 1}").starts_with("You already know")
  expect show.season.episode == 1 and show.season.digs_left() == 4
}

test "a dig doesn't say that nobody talked, of a memory that the rival has bought" {
  var show = season_after([], seed: 0)
  record = show.season.memories[7].testimony.trail
  expect record.route_back_from(:claimant(:rival))[0].from is :outsider(_)
  expect not ask(edit show, "dig 8").contains("Nobody has ever breathed a word of it.")
}

fn season_with_delphine_convinced() -> Session {
  show = season_after(["t a 19", "t b 4", "t c 5", "t d 8", "t b 3", "t d 16", "t d 1"])
  expect show.season.is_convinced(:delphine)
  show
}

test "no memory is offered for a relative who has left the stage" {
  var show = season_with_delphine_convinced()
  expect ask(edit show, "recall 15").ends_with("It could move Blanche.")
  expect ask(edit show, "dig 7").contains("(spent)")
  expect ask(edit show, "memories delphine").starts_with("Delphine is already convinced.")
}

test "a relative's list leaves out a memory that is worth nothing" {
  var show = season_with_delphine_convinced()
  expect ask(edit show, "dig 24").contains("(worth 0)")
  expect not ask(edit show, "memories conrad").contains("(worth 0)")
}

fn lookups() -> List<Text> {
  var lines: List<Text> = ["look", "family", "help", "memories"]
  for relative in Relative.all { lines.push("memories {relative.name}") }
  for number in 1..=24 {
    lines.push("recall {number}")
    lines.push("rehearse {Relative.all[number % 5].name} {number}")
  }

  lines
}

// Returns the memories that were said aloud or dug into in this turn.
fn touched_in(turn: Turn) -> List<Int> {
  before = turn.before.season
  var touched = List<Int>()
  for i, memory in turn.after.memories {
    was_dug = turn.line == "dig {i + 1}" and turn.after.digs_left() < before.digs_left()
    if was_dug or memory != before.memories[i] { touched.push(i) }
  }

  touched
}

test "no answer depends on the missing years, or on what the rival has learned" (seed: u32) {
  var rng = random.new(seed), dug = List<Int>()
  for turn in erratic_season(seed) {
    before = turn.before.season
    var show = copy turn.before
    var twin = Session { season: other_world(before, Rewrite { dug }, edit rng) }
    expect twin.season.memories != before.memories
    for lookup in lookups() {
      expect printed(edit twin, lookup) == printed(edit show, lookup)
    }

    // A move or a dig may only give away something about the memories that it touches.
    spared = touched_in(turn)
    rewrite = Rewrite { dug, spared, rival_may_learn: turn.after.episode == before.episode }
    twin = Session { season: other_world(before, rewrite, edit rng) }
    expect printed(edit twin, turn.line) == turn.answer
    if turn.line.starts_with("dig") { dug.extend(spared) }
  }
}
