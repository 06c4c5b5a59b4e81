// What the player can look at between episodes.
import ./cast { Outsider, Relative }
import ./commands { Verb }
import ./game
import ./page { Page }
import ./parts { part_of }
import ./past { Event }
import ./recollection { Recollection }
import ./testimony { Lie, points_for }
import ./trust { lie_penalty, trust_needed }
import ./view { View }
import ./wording { capitalized, listed, names_of, narrator, setting_of }

pub fn opening(edit out: Page, seed: u32) {
  out.line("PROVE THAT IT'S YOU (season {seed})")
  out.line()
  out.line("  \"The role of Dorian Vale will now be played by ... you.\"")
  out.line()
  out.paragraph("""
    In {past.vanishing_year} your yacht exploded. It is {past.homecoming_year}, the surgeons
    have done what they could, and you have come home to Vale Manor. So has another Dorian Vale.
    Father's will is to be read after episode {game.last_episode}, and you have until then to
    convince all five of your relatives.
    """)
  out.line()
  out.paragraph("""
    Tell them things that no stranger could know. But secrets have got out while you were away,
    and anything that you say aloud may reach your rival. So may a lie. You can "plant"
    {game.lie_allowance} lies, and whoever catches him repeating one never believes him again. Just
    don't tell one to someone who knows better. He has read all that was published, and a lie is
    refused if you know that he has the true memory, or that nobody is left to catch him.
    """)
  out.line()
  out.paragraph("""
    Try "family" and "memories augusta". Then "dig" into a memory, or "tell augusta" one, by its
    number. You can "rehearse augusta" one first. "help" has the rules. To leave, type
    "quit" in full.
    """)
}

// The help has its own order, since that of Verb decides what a shortened word means.
const command_help: List<(Verb, Text)> = [
  (:tell, "Offer memory N to a relative and all who are with them. Takes the episode."),
  (:plant, "Tell them a false version of memory N instead. Takes the episode."),
  (:rehearse, "See what to expect from \"tell NAME N\". Takes no time, and nobody hears."),
  (:wait, "Let the episode pass."),
  (
    :dig,
    """
      Have your detective find where memory N went while you were away. He takes
      {game.dig_allowance} cases, and no time.
      """,
  ),
  (:recall, "Go over where memory N has been, as far as you know."),
  (:memories, "List your memories, or those that could move one relative."),
  (:family, "Remember who can keep a secret."),
  (:look, "See who is where."),
  (:quit, "Leave the show for good. Type it in full."),
]

pub fn help(edit out: Page) {
  for (verb, meaning) in command_help {
    out.paragraph(meaning, label: "  " + verb.usage.pad_end(17))
  }

  out.paragraph("Other words can be shortened, so \"t a 3\" tells Augusta memory 3.", label: "  ")
  out.line()
  out.paragraph("""
    A memory moves only a relative who witnessed it or learned of it before you came home, and
    only the first time that either Dorian says it to them.
    """)
  out.line()
  out.paragraph("""
    A SECRET is a memory with no way out, and earns {points_for(0)} trust. With one way out it
    earns {points_for(1)}, with two {points_for(2)}, with three {points_for(3)}, and then
    nothing. Each outsider, writing and publication that has it is a way out, and so is each
    time that it has been said aloud since you came home.
    """)
  out.line()
  out.paragraph("""
    Your rival is judged in the same way, and what he earns comes off your trust. A relative is
    convinced for good once their trust is {trust_needed} and they have heard a secret from
    you.
    """)
  out.line()
  out.paragraph("""
    A REHEARSAL ("reh" for short) shows trust from before your rival's move. If you don't know what
    became of the memory while you were away, it may only give a range. Lies can't be rehearsed.
    """)
  out.line()
  out.paragraph("""
    You have {game.lie_allowance} LIES a season, about different memories. Each relative in the room
    who can check the memory catches you, which costs {lie_penalty} trust, and the lie goes no
    further. It's refused, at no cost, if you already know that one of them can.
    """)
  out.line()
  out.paragraph("""
    A lie that nobody catches may reach your rival, as a secret would. Unless he has the true memory,
    or nobody is left to catch him, he repeats it in place of his move, in the first room where
    the most will catch him. Each of them gets back all the trust that he has taken, and nothing he
    says moves them again. A true memory that he says to them still counts as heard, and as a way
    out.
    """)
  out.line()
  out.paragraph("""
    He has read all that was published. So a lie is also refused, at no cost, if you know that the
    memory was published, or he has said it aloud. It's refused too if nobody is left to catch him,
    because each relative is convinced, has caught him, or is shown by its uncovered history to be
    unable to check it.
    """)
  out.line()
  out.paragraph("""
    A lie is no way out for the true memory, and doesn't count as hearing it. Catching either Dorian
    uncovers that memory's history.
    """)
}

pub fn house(edit out: Page, view: View) {
  out.line("=== EPISODE {view.episode} OF {game.last_episode} ".pad_end(page.width, '='))
  for gathering in view.gatherings {
    out.line("{capitalized(setting_of(gathering))}:")
    for relative in gathering.relatives { prospects(edit out, view, relative) }
  }

  convinced = Relative.all.filter(relative => view.standing(relative).is_convinced())
  if not convinced.is_empty() { out.line("Convinced: {names_of(convinced)}.") }
  out.line("Digs left: {view.digs_left}.")
  out.line("Lies left: {view.lies_left}.")
}

fn prospects(edit out: Page, view: View, relative: Relative) {
  standing = view.standing(relative)
  need = if standing.has_heard_secret { "has heard a secret" } else { "needs a secret" }
  mark = if standing.has_caught_rival { ", has caught him" } else { "" }
  out.line("  {relative.title.pad_end(10)}trust {standing.trust} of {trust_needed}, {need}{mark}")

  var secrets = List<Text>(), hopes = List<Text>(), leaked = List<Text>()
  for i, memory in view.memories {
    known = memory.recollection
    if not known.could_move(relative) { continue }
    edit group = if known.best_points() < points_for(0) {
      leaked
    } else if known.is_uncovered {
      secrets
    } else {
      hopes
    }

    group.push("{i + 1}")
  }

  var groups = List<Text>()
  if not secrets.is_empty() { groups.push("secret: {secrets.join(" ")}") }
  if not hopes.is_empty() { groups.push("maybe secret: {hopes.join(" ")}") }
  if not leaked.is_empty() { groups.push("out: {leaked.join(" ")}") }
  out.paragraph(
    if groups.is_empty() { "nothing left that you know of" } else { groups.join(" | ") },
    label: " ".repeat(12),
  )
}

// Lists every memory, or just those that the player knows could move this relative.
pub fn memories(edit out: Page, view: View, listener: Relative?) {
  if listener is some(relative) and view.standing(relative).is_convinced() {
    out.line("{relative.title} is already convinced.")
    return
  }

  var heading: Text? = none
  for i, memory in view.memories {
    known = memory.recollection
    if listener is some(relative) and not known.could_move(relative) { continue }
    if heading != memory.event.title {
      heading = memory.event.title
      event_heading(edit out, memory.event)
    }

    memory_row(edit out, i, memory.words, known)
  }

  if heading is none {
    out.line("You can think of nothing that would move them.")
  } else {
    out.line("A ? means that it may have got out while you were away, and be worth less.")
  }
}

// Shows one memory's trail, as far as the player knows it.
pub fn history(edit out: Page, view: View, index: Int) {
  memory = view.memories[index]
  known = memory.recollection
  event_heading(edit out, memory.event)
  memory_row(edit out, index, memory.words, known)

  later = known.passages.filter(passage => passage.from != :event)
  for passage in later {
    out.paragraph("{capitalized(narrator.passage(passage))}.", label: "      - ")
  }

  if not known.is_uncovered {
    out.line("      You don't know what became of it while you were away.")
  } else if later.is_empty() {
    // Whom the rival has paid is hidden, so no outsider can be vouched for.
    remark: Text = if memory.event.outsider is some(outsider) {
      "It hasn't got around, but {outsider.title} may have sold it to your rival."
    } else {
      "Nobody has ever breathed a word of it."
    }

    out.paragraph(remark, label: "      ")
  }

  movable = Relative.all.filter(relative => known.could_move(relative))
  if not movable.is_empty() {
    out.paragraph("It could move {names_of(movable)}.", label: "      ")
  }

  if known.lie is some(lie) { your_lie(edit out, memory.false_words, lie) }
}

fn your_lie(edit out: Page, false_words: Str, lie: Lie) {
  hearers = names_with(lie.gathering.relatives, lie.gathering.bystander)
  out.paragraph("Your lie: \"{false_words}\"", label: "      ")
  out.paragraph(
    "{hearers} heard you tell it {lie.gathering.room.place} in episode {lie.episode}.",
    label: "      - ",
  )
}

pub fn family(edit out: Page, view: View) {
  for relative in Relative.all {
    state = if view.standing(relative).is_convinced() {
      "Convinced."
    } else {
      "Trust {view.standing(relative).trust}."
    }

    out.paragraph("{part_of(relative).sketch} {state}", label: "  {relative.title.pad_end(10)}")
  }

  out.line()
  out.paragraph("""
    Mrs. Pike the housekeeper, Dr. Lazlo, Sven the chauffeur and Madame Zora the medium are
    outsiders. One who is in earshot becomes another way out, and will probably run to your
    rival.
    """)
}

fn memory_row(edit out: Page, index: Int, words: Str, known: Recollection) {
  number = "{index + 1}"
  out.paragraph(words, label: "{number.pad_start(4)}  {worth(known).pad_end(11)}")
}

fn event_heading(edit out: Page, event: Event) {
  witnesses = names_with(event.relatives, event.outsider)
  out.paragraph("{event.title}, with {witnesses}", label: "{event.year}  ")
}

fn names_with(relatives: [Relative], outsider: Outsider?) -> Text {
  var names = relatives.map(relative => "{relative.title}")
  if outsider is some(other) { names.push(other.title) }
  listed(names)
}

fn worth(known: Recollection) -> Text {
  if known.is_uncovered and known.audience.is_empty() { return "(spent)" }
  "(worth {known.best_points()}{if known.is_uncovered { "" } else { "?" }})"
}
