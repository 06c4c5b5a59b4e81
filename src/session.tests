import ./commands { Verb }

fn start(seed: u32) -> Session {
  var out = Page.new()
  Session.new(seed, edit out)
}

fn Session.answer(edit self, line: Str) -> Text {
  var out = Page.new()
  @respond(line, edit out)
  out.lines.join("\n")
}

test "mistakes and lookups leave the season as it was" {
  var show = start(1)
  before = show.season
  line = each(
    "help",
    "look",
    "",
    "memories",
    "m b",
    "family",
    "recall 3",
    "dig 0",
    "slap",
    "tell a",
    "tell z 1",
    "tell a 25",
    "wait 2",
  )
  expect show.answer(line) != ""
  expect show.season.memories == before.memories and show.season.gatherings == before.gatherings
  expect show.season.episode == 1 and show.season.digs_left() == 5 and not show.is_over()
}

type Typed =
  | anything(Text)
  | tell(Relative, u8)
  | verb(Verb)
  | numbered(Verb, u8)
  | named(Verb, Relative)

test "whatever is typed, the answer is plain lines that fit" (seed: u32, lines: List<Typed>) {
  var out = Page.new()
  var show = Session.new(seed, edit out)
  for typed in lines {
    if show.is_over() { break }
    line: Text = match typed {
      :anything(text) => text
      :tell(listener, number) => "tell {listener.name} {number % 26}"
      :verb(verb) => verb.name
      :numbered(verb, number) => "{verb.name} {number % 26}"
      :named(verb, relative) => "{verb.name} {relative.name}"
    }

    show.respond(line, edit out)
  }

  for line in out.lines {
    expect line.size < 80 and line.bytes.all(byte => ' ' <= byte <= '~')
  }
}

test "digging reveals a memory's missing years, and takes no episode" {
  var show = start(1)
  leaky = show.season.memories.find_where(memory => {
    memory.testimony.trail.passages.any(
      passage => passage.from == :relative(:conrad)
        and passage.to is :press(_)
        and passage.when is :year(year)
        and year >= 1967
    )
  }) else panic("Conrad sells something in season 1")

  expect show.answer("recall {leaky + 1}").contains("You don't know what became of it")
  report = show.answer("dig {leaky + 1}")
  expect report.contains("Digs left: 4.") and report.contains("Conrad sold it to")
  expect not report.contains("Dorian")
  expect report.ends_with(show.answer("recall {leaky + 1}"))
  expect show.answer("dig {leaky + 1}").starts_with("You already know")
  expect show.season.episode == 1 and show.season.digs_left() == 4
}
