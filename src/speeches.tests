// What the relatives say over whole seasons, checked against the record. The expected words are
// worked out here, without the game's verdicts or its wording.
import ./cast { Claimant, Holder, Relative }
import ./game { Game }
import ./helpers { scenes }
import ./parts { part_of }
import ./stand_ins { erratic_season }
import ./trail { Passage }

const papers: List<Text> = [
  "ledger of grudges",
  "Christmas newsletter",
  "unfinished memoir",
  "diary",
  "sermon notes",
]

// A relative who is speaking to a claimant.
data Exchange { relative: Relative, claimant: Claimant }

fn Exchange.name(self, holder: Holder) -> Text {
  match holder {
    :claimant(claimant) => if claimant == @claimant { "You" } else { "Your competition" }
    :relative(relative) => if relative == @relative { "I" } else { relative.title }
    :outsider(outsider) => outsider.title
    :press(publication) => publication.title
    :papers(author) => {
      whose: Text = if author == @relative { "my" } else { "{author.title}'s" }
      "{whose} {papers[Int(author)]}"
    }
    :event | :scene(_) => panic("nobody names an event or a scene")
  }
}

fn Exchange.objection(self, passage: Passage) -> Text {
  clause: Text = match (passage.from, passage.to) {
    (_, :scene(scene)) => "{@name(:claimant(scene.speaker))} said it aloud {scene.room.place}"
    (_, :papers(author)) => {
      whose = if author == @relative {
        "my"
      } else if author is :conrad | :everett {
        "his"
      } else {
        "her"
      }

      "{@name(:relative(author))} put it in {whose} {papers[Int(author)]}"
    }
    (:press(_), :press(_)) => "{@name(passage.to)} lifted it from {@name(passage.from)}"
    (_, :press(_)) => "{@name(passage.from)} sold it to {@name(passage.to)}"
    (:event, _) => "{@name(passage.to)} was there"
    (:scene(_), _) => "{@name(passage.to)} heard it said"
    (:papers(_) | :press(_), _) => "{@name(passage.to)} read it in {@name(passage.from)}"
    else => "{@name(passage.from)} told {@name(passage.to)}"
  }

  date = match passage.when {
    :year(year) => "{year}"
    :episode(episode) => "episode {episode}"
  }

  "{clause[..1].upper_ascii()}{clause[1..]} in {date}."
}

// Returns the relative's reply and its reason, given all that had happened to the memory before.
fn Exchange.reply(self, before: [Passage], episode: Int) -> (Text, Text) {
  part = part_of(@relative)
  receipts = before.filter(passage => passage.to == :relative(@relative))
  if not receipts.any(passage => passage.when is :year(_)) {
    return (part.cannot_check, "can't check it")
  }

  for passage in receipts {
    :scene(scene) = passage.from else continue
    who = @name(:claimant(scene.speaker))
    return ("{part.heard_before} {who} told me that {scene.room.place}.", "heard it before")
  }

  var ways = List<Passage>()
  for passage in before {
    if passage.to is :relative(_) | :claimant(_) { continue }
    if not ways.any(way => way.to == passage.to) { ways.push(passage) }
  }

  named = ways.first_items(3).map(way => @objection(way)).join(" ")
  match ways.size {
    0 => (part.amazed[episode % 3], "no way out")
    1 => ("{part.wavering} {named}", "1 way out")
    2 | 3 => ("{part.scornful} {named}", "{ways.size} ways out")
    else => ("{part.scornful} {named} I could name {ways.size - 3} more.", "{ways.size} ways out")
  }
}

// Returns the relative's reply to a lie and its reason, given the true memory's record.
fn Exchange.reply_to_lie(self, record: [Passage]) -> (Text, Text) {
  part = part_of(@relative)
  source = record.first_where(
    passage => passage.to == :relative(@relative) and passage.when is :year(_)
  ) else return (part.cannot_check, "can't check it")
  :year(year) = source.when else panic("it's from the past")
  how: Text = match source.from {
    :event => "I was there"
    :papers(_) | :press(_) => "I read it in {@name(source.from)}"
    else => "{@name(source.from)} told me"
  }

  if @claimant == :you {
    ("{part.caught_you} {how} in {year}.", "caught you")
  } else {
    ("{part.caught_rival} {how} in {year}.", "caught him")
  }
}

// Returns the reply of a relative who has caught the rival to anything that he says, or else the
// usual one.
fn Exchange.unless_rival_was_caught(self, before: Game, usual: (Text, Text)) -> (Text, Text) {
  if @claimant == :you or not before.standing(@relative).has_caught_rival { return usual }
  (part_of(@relative).has_caught_rival, "has caught him")
}

// Checks the replies to a lie, if the claimant told one in the scene that is narrated as this text.
fn check_replies_to_lie(before: Game, claimant: Claimant, text: Str) {
  var count = 0
  for i, memory in before.memories {
    if not text.contains(memory.false_words) { continue }
    expect not text.contains(memory.words)
    room = before.gatherings.first_where(
      each => text.cut_text(memory.false_words).0.contains(each.room.place)
    ) else panic("a scene has a room")
    for relative in room.relatives {
      exchange = Exchange { relative, claimant }
      (words, reason) = exchange.unless_rival_was_caught(
        before,
        exchange.reply_to_lie(memory.testimony.trail.passages),
      )
      expect text.contains("{relative.title.upper_ascii()} {words} [lie {i + 1}, {reason}: ")
      count += 1
    }
  }

  expect text.count("[lie ") == count
}

// Checks the replies to one claimant in the episode that has just been narrated as this text.
fn check_replies(before: Game, after: Game, claimant: Claimant, text: Str) {
  check_replies_to_lie(before, claimant, text)

  episode = after.episode - 1
  var count = 0
  for i, memory in after.memories {
    passages = memory.testimony.trail.passages
    said_at = passages.find_where(passage => {
      passage.to is :scene(scene) and scene.episode == episode and scene.speaker == claimant
    }) else continue

    expect text.contains(memory.words)
    for passage in passages {
      :relative(relative) = passage.to else continue
      if passage.from != passages[said_at].to { continue }
      exchange = Exchange { relative, claimant }
      (words, reason) =
        exchange.unless_rival_was_caught(before, exchange.reply(passages[..said_at], episode))
      expect text.contains("{relative.title.upper_ascii()} {words} [memory {i + 1}, {reason}: ")
      count += 1
    }
  }

  expect text.count("[memory ") == count
}

// Plays a season, and returns the narration of the player's scenes and of the rival's.
fn play_and_check(seed: u32) -> (Text, Text) {
  var yours = "", rivals = ""
  for turn in erratic_season(seed) {
    if not turn.took_an_episode() { continue }

    before = turn.before.season
    text = turn.text()
    (first, second) = scenes(text)
    check_replies(before, turn.after, :you, first)
    check_replies(before, turn.after, :rival, second)
    yours.add(first)
    rivals.add(second)
  }

  (yours, rivals)
}

test "every reply says what the record held at the time, to the right man" (seed: u32) {
  _ = play_and_check(seed)
}

test "the replies of 200 seasons match the record, and give both claimants every objection" {
  set_time_limit(120s)
  var yours = "", rivals = ""
  for seed in 0..200 {
    (first, second) = play_and_check(u32(seed))
    yours.add(first)
    rivals.add(second)
  }

  for phrase in [
    "You said it aloud",
    "Your competition said it aloud",
    "You told me that",
    "Your competition told me that",
    "heard it said",
    "was there",
    "I told",
    "I put it in my",
    "put it in her",
    "put it in his",
    "read it in my",
    "sold it to",
    "lifted it from",
    "can't check it",
  ] {
    expect yours.contains(phrase) and rivals.contains(phrase)
  }

  expect yours.contains("I could name") and yours.contains("no way out")
  expect yours.contains("told me in") and rivals.contains("told me in")
  for relative in Relative.all {
    part = part_of(relative)
    expect yours.contains(part.caught_you)
    expect rivals.contains(part.caught_rival) and rivals.contains(part.has_caught_rival)
  }
}
