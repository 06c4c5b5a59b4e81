// Puts the record into English, as the narrator or a relative would say it.
import ./cast { Claimant, Gathering, Holder, Relative }
import ./trail { Passage, When }

// Who is "I" and who is "you".
pub data Voice { speaker: Relative? = none, addressee: Claimant = :you }

pub const narrator = Voice {}

table papers_of(author: Relative) -> Str {
  :augusta  => "ledger of grudges"
  :blanche  => "Christmas newsletter"
  :conrad   => "unfinished memoir"
  :delphine => "diary"
  :everett  => "sermon notes"
}

table possessive(relative: Relative) -> Str {
  :augusta or :blanche or :delphine => "her"
  :conrad or :everett               => "his"
}

fn Voice.object(self, holder: Holder) -> Text {
  match holder {
    :event => "the event"
    :claimant(claimant) if claimant == @addressee => "you"
    :claimant(_) => if @speaker is none { "the other Dorian" } else { "your competition" }
    :relative(relative) => if @speaker == relative { "me" } else { relative.title }
    :outsider(outsider) => outsider.title
    :papers(author) if @speaker == author => "my {papers_of(author)}"
    :papers(author) => "{author.title}'s {papers_of(author)}"
    :press(publication) => publication.title
    :scene(scene) => "what was said {scene.room.place}"
  }
}

pub fn Voice.subject(self, holder: Holder) -> Text {
  if holder is :relative(relative) and @speaker == relative { "I" } else { @object(holder) }
}

// Returns a clause such as "Blanche told Sven in 1974".
pub fn Voice.passage(self, passage: Passage) -> Text {
  giver = @subject(passage.from)
  receiver = @subject(passage.to)
  date = in_words(passage.when)
  is_homework = passage.to == :claimant(:rival) and passage.when is :year(_)
  match (passage.from, passage.to) {
    (:event, _) => "{receiver} {if receiver == "you" { "were" } else { "was" }} there {date}"
    (_, :scene(scene)) => "{giver} said it aloud {scene.room.place} {date}"
    (:scene(_), _) => "{receiver} heard it said {date}"
    (_, :papers(author)) => {
      whose = if @speaker == author { "my" } else { possessive(author) }
      "{giver} put it in {whose} {papers_of(author)} {date}"
    }
    (:press(_), :press(_)) => "{receiver} lifted it from {giver} {date}"
    (_, :press(_)) => "{giver} sold it to {receiver} {date}"
    (:papers(_), _) if is_homework => "{receiver} stole {giver} {date}"
    (:papers(_) | :press(_), _) => "{receiver} read it in {giver} {date}"
    _ if is_homework => "{receiver} paid {giver} for it {date}"
    _ => "{giver} told {@object(passage.to)} {date}"
  }
}

fn in_words(when: When) -> Text {
  match when {
    :year(year) => "in {year}"
    :episode(episode) => "in episode {episode}"
  }
}

pub fn capitalized(text: Str) -> Text {
  text.first_bytes(1).upper_ascii() + text[text.first_bytes(1).size..]
}

// Joins names as in "Augusta, Blanche and Conrad".
pub fn listed(names: [Text]) -> Text {
  if names.size < 2 { return names.join("") }
  "{names[..names.size - 1].join(", ")} and {names[names.size - 1]}"
}

pub fn names_of(relatives: [Relative]) -> Text {
  listed(relatives.map(relative => "{relative.title}"))
}

// Returns a phrase such as "in the library, with Sven in earshot".
pub fn setting_of(gathering: Gathering) -> Text {
  outsider = gathering.bystander else return gathering.room.place
  "{gathering.room.place}, with {outsider.title} in earshot"
}

pub fn signed(number: Int) -> Text {
  if number > 0 { "+{number}" } else { "{number}" }
}
