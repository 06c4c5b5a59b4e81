// Narrates what was said in an episode, or in a rehearsal.
import ./cast { Claimant, Gathering, Holder }
import ./game { Conversation, Reaction, Transcript }
import ./page { Page }
import ./parts { part_of }
import ./rehearsal { Outlook, Rehearsal }
import ./testimony { Verdict }
import ./trail { Passage }
import ./trust { lie_penalty }
import ./view { KnownMemory }
import ./wording { Voice, capitalized, names_of, setting_of, signed }

// A relative names this many ways out, and only counts the rest.
const ways_named = 3

const idle_rival: List<Text> = [
  "the other Dorian stares out of a window. He has nothing to say that would move anyone.",
  "the other Dorian practices your signature, and waits for you to let something slip.",
  "the other Dorian polishes a glass, and holds it against a wall. It leaves a ring.",
]

pub fn narrate(edit out: Page, memories: [KnownMemory], episode: Int, transcript: Transcript) {
  if transcript.yours is some(talk) {
    out.paragraph("You find {company(talk.gathering)}.")
    conversation(edit out, memories[talk.memory], episode, :you, talk)
  } else {
    out.paragraph("You gaze into the middle distance until the commercial.")
  }

  out.line()
  if transcript.rivals is some(talk) {
    is_same_room = transcript.yours?.gathering.room == talk.gathering.room
    when = if is_same_room { "AS YOU LEAVE" } else { "MEANWHILE" }
    out.paragraph("{when}, the other Dorian corners {company(talk.gathering)}.")
    conversation(edit out, memories[talk.memory], episode, :rival, talk)
  } else {
    out.paragraph("MEANWHILE, {idle_rival[episode % idle_rival.size]}")
  }
}

fn company(gathering: Gathering) -> Text {
  "{names_of(gathering.relatives)} {setting_of(gathering)}"
}

fn conversation(
  edit out: Page,
  memory: KnownMemory,
  episode: Int,
  speaker: Claimant,
  talk: Conversation,
) {
  offer(edit out, memory, speaker, talk.is_lie)
  for reaction in talk.reactions {
    voice = Voice { speaker: reaction.listener, addressee: speaker }
    speech(
      edit out,
      reaction.listener.title.upper_ascii(),
      reply(voice, memory.recollection.passages, episode, reaction),
    )
    speech(edit out, "", "[{tally(speaker, talk, reaction)}]")
    if reaction.standing.is_convinced() {
      part = part_of(reaction.listener)
      outburst = if speaker == :you { part.convinced } else { part.convinced_by_trap }
      out.line()
      out.paragraph("{outburst} {reaction.listener.title} is CONVINCED.")
      if reaction != talk.reactions[talk.reactions.size - 1] { out.line() }
    }
  }
}

fn offer(edit out: Page, memory: KnownMemory, speaker: Claimant, is_lie: Bool) {
  out.line()
  cue = memory.event.title.replace("Your ", "My ")
  words = if is_lie { memory.false_words } else { memory.words }
  speech(edit out, if speaker == :you { "YOU" } else { "RIVAL" }, "{cue}. {words}")
}

fn speech(edit out: Page, name: Str, words: Str) {
  out.paragraph(words, label: "  " + name.pad_end(10))
}

fn reply(voice: Voice, record: [Passage], episode: Int, reaction: Reaction) -> Text {
  part = part_of(reaction.listener)
  match reaction.response {
    :judged(:certain) => part.amazed[episode % part.amazed.size]
    :judged(:cannot_check) => part.cannot_check
    :judged(:heard_before(scene)) => {
      who = capitalized(voice.subject(:claimant(scene.speaker)))
      "{part.heard_before} {who} told me that {scene.room.place}."
    }
    :judged(:doubtful(ways)) => {
      "{if ways.size == 1 { part.wavering } else { part.scornful }} {objections(voice, record, ways)}"
    }
    :caught_you(source) => "{part.caught_you} {capitalized(voice.passage(source))}."
    :caught_rival(source, _) => "{part.caught_rival} {capitalized(voice.passage(source))}."
    :has_caught_rival => part.has_caught_rival
  }
}

fn objections(voice: Voice, record: [Passage], ways: [Holder]) -> Text {
  var sentences = List<Text>()
  for way in ways.first_items(ways_named) {
    passage =
      record.first_where(each => each.to == way) else panic("a doubt uncovers the whole record")
    sentences.push("{capitalized(voice.passage(passage))}.")
  }

  if ways.size > ways_named {
    sentences.push("I could name {ways.size - ways_named} more.")
  }

  sentences.join(" ")
}

fn tally(speaker: Claimant, talk: Conversation, reaction: Reaction) -> Text {
  (reason, change): (Text, Int) = match reaction.response {
    :judged(verdict) =>
      (grounds(verdict), if speaker == :you { verdict.points() } else { -verdict.points() })
    :caught_you(_) => ("caught you", -lie_penalty)
    :caught_rival(_, refund) => ("caught him", refund)
    :has_caught_rival => ("has caught him", 0)
  }

  subject = "{if talk.is_lie { "lie" } else { "memory" }} {talk.memory + 1}"
  "{subject}, {reason}: {signed(change)}, so trust is {reaction.standing.trust}"
}

fn grounds(verdict: Verdict) -> Text {
  match verdict {
    :certain => "no way out"
    :cannot_check => "can't check it"
    :heard_before(_) => "heard it before"
    :doubtful(ways) => "{ways.size.with_noun("way", "ways")} out"
  }
}

pub fn narrate_rehearsal(edit out: Page, memory: KnownMemory, trial: Rehearsal) {
  out.paragraph("You rehearse for {company(trial.gathering)}.")
  offer(edit out, memory, :you, is_lie: false)
  for outlook in trial.outlooks {
    name = outlook.listener.title
    speech(edit out, name.upper_ascii(), "[memory {trial.memory + 1}, {expected_tally(outlook)}]")
    if outlook.after.is_convinced() {
      verb = if outlook.forecast.certainty == :sure { "would" } else { "might" }
      speech(edit out, "", "{name} {verb} be convinced.")
    }
  }

  if trial.outlooks.any(outlook => outlook.forecast.certainty != :sure) {
    out.line()
    out.line("You don't know what became of it while you were away.")
  }
}

fn expected_tally(outlook: Outlook) -> Text {
  verdict = outlook.forecast.verdict
  reason: Text = match outlook.forecast.certainty {
    :sure => grounds(verdict)
    :may_have_more_ways if verdict is :certain => "may have got out"
    :may_have_more_ways => "at least {grounds(verdict)}"
    :may_not_know_it => "may not know it"
  }

  change = signed(verdict.points())
  if outlook.forecast.certainty == :sure or verdict.points() == 0 {
    "{reason}: {change}, so trust would be {outlook.after.trust}"
  } else {
    "{reason}: 0 to {change}, so trust would be {outlook.before.trust} to {outlook.after.trust}"
  }
}
