// The reading of the will, and the truth about the rival.
import ./cast { Relative }
import ./game { Ending, Game }
import ./page { Page }
import ./trail { Passage }
import ./wording { capitalized, names_of, narrator }

pub fn narrate(edit out: Page, season: Game, ending: Ending) {
  // This shows what was hidden, so it has to wait until the season is over.
  proved require season.ending() == ending

  convinced = season.convinced()
  out.line("=== THE READING OF THE WILL ".pad_end(page.width, '='))
  out.paragraph(outcome(ending, convinced))
  out.line()
  reveal_sources(edit out, season)
  out.line()
  result = if ending == :embraced { "You have won" } else { "You have lost" }
  out.line(
    "{result}, with {convinced.size} of {Relative.all.size} convinced after {(season.episode - 1).with_noun("episode", "episodes")}."
  )
}

fn outcome(ending: Ending, convinced: [Relative]) -> Text {
  believers = names_of(convinced)
  doubters = names_of(Relative.all.filter(relative => not convinced.has(relative)))
  match ending {
    :embraced => """
      The lawyer asks which of you is Dorian Vale, and five fingers point at you. The other Dorian
      makes for the French windows, where his sideburns come off in Mrs. Pike's hand. You are
      home. Out on the drive, a third Dorian is paying a taxi.
      """
    :divided => """
      The lawyer asks which of you is Dorian Vale. {believers} point at you. That leaves
      {doubters}, studying the carpet. The will is contested, and you are to share a bathroom with
      the other Dorian for six more seasons.
      """
    :cast_out => {
      support = if believers.is_empty() {
        "Nobody will meet your eye."
      } else {
        "You have only {believers} on your side."
      }

      """
        The lawyer asks which of you is Dorian Vale. {support} You make a scene, so Sven carries
        you to the gates, and the other Dorian gets the house by default. You swear to return,
        with yet another face.
        """
    }
  }
}

// Gives the route by which the rival came by each memory that he used, and each lie that he
// repeated.
fn reveal_sources(edit out: Page, season: Game) {
  used = season.memories.filter(
    memory => memory.testimony.hearings.any(hearing => hearing.scene.speaker == :rival)
  )

  // He only repeats a lie to someone who will catch him.
  repeated =
    season.memories.filter(memory => memory.testimony.catches.any(caught => caught.liar == :rival))
  if used.is_empty() and repeated.is_empty() {
    out.line("He never found a single thing to say.")
    return
  }

  out.line("HOW HE KNEW")
  for memory in used {
    route = memory.testimony.trail.route_back_from(:claimant(:rival)).reversed()
    trace_route(edit out, "\"{memory.words}\"", route)
  }

  for memory in repeated {
    trace_route(edit out, "Your lie: \"{memory.false_words}\"", memory.testimony.lie_route())
  }
}

fn trace_route(edit out: Page, heading: Str, route: [Passage]) {
  out.paragraph(heading, label: "  ")
  out.paragraph(
    route.map(passage => "{capitalized(narrator.passage(passage))}.").join(" "),
    label: "      ",
  )
}
