import ./helpers { drawn, flattened }
import ./past
import ./recollection { Forecast, Recollection }
import ./testimony { Testimony }
import ./trail { Trail }
import ./trust { Standing }

// Returns what Blanche says, on one line, about a detail that she passed to each of these.
fn blanche_on(ways: [Holder], speaker: Claimant, trust: Int) -> Text {
  var record = Trail.new(1960)
  record.pass(:event, :relative(:blanche), :year(1960))
  for way in ways { record.pass(:relative(:blanche), way, :year(1970)) }

  event = past.Event { title: "Your duel", year: 1960, relatives: [:blanche], outsider: none }
  detail = Testimony.new(record)
  memory = KnownMemory {
    event,
    words: "I ducked.",
    false_words: "I fired.",
    recollection: Recollection.new(detail, was_dug: true, unconvinced: [:blanche]),
  }

  verdict = detail.verdict(:blanche)
  standing = Standing { trust, has_heard_secret: verdict is :certain }
  talk = Conversation {
    memory: 0,
    gathering: Gathering { room: :terrace, relatives: [:blanche], bystander: :medium },
    reactions: [Reaction { listener: :blanche, response: :judged(verdict), standing }],
  }

  transcript = if speaker == :you {
    Transcript { yours: talk, rivals: none }
  } else {
    Transcript { yours: none, rivals: talk }
  }

  flattened(drawn((edit out) => narrate(edit out, [memory], 1, transcript)))
}

test "a doubtful relative names the way out" {
  text = blanche_on([:outsider(:doctor)], :you, trust: 3)
  expect text.starts_with(
    "You find Blanche on the terrace, with Madame Zora in earshot. YOU My duel. I ducked."
  )
  expect text.contains("I told Dr. Lazlo in 1970. [memory 1, 1 way out: +3, so trust is 3]")
}

test "a relative who doubts the rival names three ways out, and counts the rest" {
  text = blanche_on(
    [:papers(:blanche), :press(:tattler), :outsider(:chauffeur), :outsider(:doctor)],
    :rival,
    trust: 0,
  )
  expect text.ends_with(
    "I put it in my Christmas newsletter in 1970. I sold it to the Harbor Tattler in 1970. "
      + "I told Sven in 1970. I could name 1 more. [memory 1, 4 ways out: 0, so trust is 0]"
  )
  expect blanche_on([:press(:tattler)], :rival, trust: -3).ends_with("-3, so trust is -3]")
}

test "a relative who is convinced makes a scene of it" {
  expect not blanche_on([], :you, trust: 5).contains("CONVINCED")
  expect blanche_on([], :you, trust: 8).contains("Blanche is CONVINCED.")
}

test "a relative who has heard it before says from whom" {
  scene = cast.Scene { episode: 1, speaker: :rival, room: :crypt }
  reaction = Reaction {
    listener: :augusta,
    response: :judged(:heard_before(scene)),
    standing: Standing {},
  }

  expect reply(Voice { speaker: :augusta }, [], 2, reaction)
    == "I am old, not deaf. Your competition told me that in the family crypt."
}

test "a rehearsal gives no range if the known ways out already leave nothing to earn" {
  verdict: Verdict = :doubtful(cast.Outsider.all.map(outsider => Holder.outsider(outsider)))
  standing = Standing { trust: -3 }
  var outlook = Outlook {
    listener: :blanche,
    forecast: Forecast { verdict, certainty: :may_have_more_ways },
    before: standing,
    after: standing,
  }

  expect expected_tally(outlook) == "at least 4 ways out: 0, so trust would be -3"
  outlook.forecast.certainty = :may_not_know_it
  expect expected_tally(outlook) == "may not know it: 0, so trust would be -3"
}
