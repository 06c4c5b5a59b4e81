import random
import ./commands { Verb }
import ./helpers { ask, printed, season_after, tallies, wait_to_the_end }
import ./stand_ins { Turn, erratic_season }
import ./worlds { Rewrite, other_world }

test "seven memories and five waits in season 1 bring these exact tallies, and a loss" {
  var show = season_after([]), text = ""
  for words in ["a 19", "b 4", "c 5", "d 8", "b 3", "d 16", "d 1"] {
    text.add(ask(edit show, "tell {words}"))
  }

  text.add(wait_to_the_end(edit show))
  expect text.ends_with("You have lost, with 1 of 5 convinced after 12 episodes.")
  expect tallies(text) == [
    "memory 19, no way out: +5, so trust is 5",
    "memory 19, no way out: +5, so trust is 5",
    "memory 11, 1 way out: -3, so trust is 2",
    "memory 11, 1 way out: -3, so trust is 2",
    "memory 4, 1 way out: +3, so trust is 3",
    "memory 6, 1 way out: -3, so trust is -3",
    "memory 5, no way out: +5, so trust is 2",
    "memory 5, 1 way out: -3, so trust is 0",
    "memory 8, 1 way out: +3, so trust is 3",
    "memory 13, 1 way out: -3, so trust is -1",
    "memory 3, no way out: +5, so trust is 5",
    "memory 11, 2 ways out: -2, so trust is 0",
    "memory 16, 1 way out: +3, so trust is 6",
    "memory 14, 2 ways out: -2, so trust is -3",
    "memory 1, no way out: +5, so trust is 5",
    "memory 1, no way out: +5, so trust is 11",
    "memory 5, 3 ways out: -1, so trust is 1",
    "memory 6, 3 ways out: -1, so trust is 0",
    "memory 12, 3 ways out: -1, so trust is 4",
    "memory 12, 3 ways out: -1, so trust is 4",
    "memory 13, 3 ways out: -1, so trust is 3",
    "memory 13, 3 ways out: -1, so trust is -1",
    "memory 14, heard it before: 0, so trust is -3",
    "memory 14, 3 ways out: -1, so trust is -2",
    "memory 16, 3 ways out: -1, so trust is 2",
  ]
}

test "mistakes and lookups leave the season as it was" {
  var show = season_after([])
  before = show.season
  line = each(
    "help",
    "look",
    "",
    "memories",
    "m b",
    "family",
    "recall 3",
    "rehearse a 19",
    "rehearse a",
    "dig 0",
    "slap",
    "tell a",
    "tell z 1",
    "tell a 25",
    "plant a",
    "plant a 25",
    "plant a 19",
    "wait 2",
    "q",
    "quit now",
  )
  expect ask(edit show, line) != ""
  expect show.season.memories == before.memories and show.season.gatherings == before.gatherings
  expect show.season.episode == 1 and show.season.digs_left() == 5 and not show.is_over()
}

test "a name that isn't a relative's gets the list of relatives, even beside a bad number" {
  var show = season_after([])
  expect ask(edit show, each("tell sven 1", "memories zed", "tell zed 99"))
    == "Your relatives are Augusta, Blanche, Conrad, Delphine and Everett."
}

test "a command with the wrong number of words gets its usage, and the game goes on" {
  (line, usage): (Str, Str) = each(
    ("q now", "quit"),
    ("quit now", "quit"),
    ("dig", "dig N"),
    ("memories a b", "memories [NAME]"),
  )
  var show = season_after([])
  expect printed(edit show, line) == ["That line goes: {usage}"]
  expect not show.is_over()
}

test "help ignores the words that follow it" {
  var show = season_after([])
  expect printed(edit show, "help me") == printed(edit show, "help")
}

type Typed =
  | anything(Text)
  | tell(Relative, u8)
  | plant(Relative, u8)
  | rehearse(Relative, u8)
  | verb(Verb)
  | numbered(Verb, u8)
  | named(Verb, Relative)

test "whatever is typed, the answer is plain lines that fit" (seed: u32, lines: List<Typed>) {
  var out = Page.new()
  var show = Session.new(seed, edit out)
  for typed in lines {
    if show.is_over() { break }
    line: Text = match typed {
      :anything(text) => text
      :tell(listener, number) => "tell {listener.name} {number % 26}"
      :plant(listener, number) => "plant {listener.name} {number % 26}"
      :rehearse(listener, number) => "rehearse {listener.name} {number % 26}"
      :verb(verb) => verb.name
      :numbered(verb, number) => "{verb.name} {number % 26}"
      :named(verb, relative) => "{verb.name} {relative.name}"
    }

    show.respond(line, edit out)
  }

  for line in out.lines {
    expect line.size < 80 and line.bytes.all(byte => ' ' <= byte <= '~')
  }
}

test "digging reveals a memory's missing years, and takes no episode" {
  var show = season_after([])
  leaky = show.season.memories.find_where(memory => {
    memory.testimony.trail.passages.any(
      passage => passage.from == :relative(:conrad)
        and passage.to is :press(_)
        and passage.when is :year(year)
        and year >= 1967
    )
  }) else panic("Conrad sells something in season 1")

  expect ask(edit show, "recall {leaky + 1}").contains("You don't know what became of it")
  report = printed(edit show, "dig {leaky + 1}").join("\n")
  expect report.contains("Digs left: 4.") and report.contains("Conrad sold it to")
  expect not report.contains("Dorian")
  expect report.ends_with(printed(edit show, "recall {leaky + 1}").join("\n"))
  expect ask(edit show, "dig {leaky + 1}").starts_with("You already know")
  expect show.season.episode == 1 and show.season.digs_left() == 4
}

test "a sixth dig is refused, and one that's already been made says so instead" {
  var show = season_after(["dig 1", "dig 2", "dig 3", "dig 4", "dig 5"])
  expect ask(edit show, "dig 6") == "Your detective has stopped answering the telephone."
  expect ask(edit show, "dig 1") == `You already know where that one has been. Try "recall 1".`

  house = printed(edit show, "look")
  expect house[0].starts_with("=== EPISODE 1 ") and house.has("Digs left: 0.")
}

test "a dig doesn't say that nobody talked, of a memory that the rival has bought" {
  var show = season_after([], seed: 0)
  record = show.season.memories[7].testimony.trail
  expect record.route_back_from(:claimant(:rival))[0].from is :outsider(_)
  expect not ask(edit show, "dig 8").contains("Nobody has ever breathed a word of it.")
}

fn season_with_delphine_convinced() -> Session {
  show = season_after(["t a 19", "t b 4", "t c 5", "t d 8", "t b 3", "t d 16", "t d 1"])
  expect show.season.is_convinced(:delphine)
  show
}

test "no memory is offered for a relative who has left the stage" {
  var show = season_with_delphine_convinced()
  expect ask(edit show, "recall 15").ends_with("It could move Blanche.")
  expect ask(edit show, "dig 7").contains("(spent)")
  expect ask(edit show, "memories delphine").starts_with("Delphine is already convinced.")
}

test "a relative's list leaves out a memory that is worth nothing" {
  var show = season_with_delphine_convinced()
  expect ask(edit show, "dig 24").contains("(worth 0)")
  expect not ask(edit show, "memories conrad").contains("(worth 0)")
}

fn lookups() -> List<Text> {
  var lines: List<Text> = ["look", "family", "help", "memories"]
  for relative in Relative.all { lines.push("memories {relative.name}") }
  for number in 1..=24 {
    lines.push("recall {number}")
    lines.push("rehearse {Relative.all[number % 5].name} {number}")
  }

  lines
}

// Returns the memories that were said aloud or dug into in this turn.
fn touched_in(turn: Turn) -> List<Int> {
  before = turn.before.season
  var touched = List<Int>()
  for i, memory in turn.after.memories {
    was_dug = turn.line == "dig {i + 1}" and turn.after.digs_left() < before.digs_left()
    if was_dug or memory != before.memories[i] { touched.push(i) }
  }

  touched
}

test "no answer depends on the missing years, or on what the rival has learned" (seed: u32) {
  var rng = random.new(seed), dug = List<Int>()
  for turn in erratic_season(seed) {
    before = turn.before.season
    var show = copy turn.before
    var twin = Session { season: other_world(before, Rewrite { dug }, edit rng) }
    expect twin.season.memories != before.memories
    for lookup in lookups() {
      expect printed(edit twin, lookup) == printed(edit show, lookup)
    }

    // A move or a dig may only give away something about the memories that it touches.
    spared = touched_in(turn)
    rewrite = Rewrite { dug, spared, rival_may_learn: not turn.took_an_episode() }
    twin = Session { season: other_world(before, rewrite, edit rng) }
    expect printed(edit twin, turn.line) == turn.answer
    if turn.line.starts_with("dig") { dug.extend(spared) }
  }
}
