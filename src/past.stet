// Generates a family's past: what happened, who was there, and how word got around.
import random { Rng }
import ./cast { Holder, Outsider, Publication, Relative, is_exposed }
import ./rival { Homework }
import ./storylines { storylines }
import ./testimony { Testimony }
import ./trail { Trail }

const first_year = 1958
pub const vanishing_year = 1967
pub const homecoming_year = 1987

const details_per_event = 2

// The player witnessed every event, and isn't listed.
pub data Event { title: Text, year: Int, relatives: List<Relative>, outsider: Outsider? }

pub data Memory { event: Event, words: Text, false_words: Text, testimony: Testimony }

// The chances in a thousand, each year, that a holder passes on a detail in each way.
data Habits { to_relative: Int, to_outsider: Int, to_papers: Int = 0, to_press: Int = 0 }

table habits_of(holder: Holder) -> Habits {
  :relative(:augusta)                 => Habits { to_relative: 4, to_outsider: 3, to_papers: 4 }
  :relative(:blanche)                 => Habits { to_relative: 10, to_outsider: 30, to_papers: 4 }
  :relative(:conrad)                  => Habits { to_relative: 4, to_outsider: 4, to_papers: 2, to_press: 20 }
  :relative(:delphine)                => Habits { to_relative: 5, to_outsider: 2, to_papers: 28 }
  :relative(:everett)                 => Habits { to_relative: 40, to_outsider: 5, to_papers: 3 }
  :outsider(_)                        => Habits { to_relative: 5, to_outsider: 6, to_press: 6 }
  :papers(_)                          => Habits { to_relative: 8, to_outsider: 8 }
  :press(_)                           => Habits { to_relative: 60, to_outsider: 15, to_press: 15 }
  :event or :claimant(_) or :scene(_) => Habits { to_relative: 0, to_outsider: 0 }
}

fn pick<T: Copy>(edit rng: Rng, choices: [T]) -> T {
  require choices.size > 0

  choices[rng.below(choices.size)]
}

spec fn is_secret_of(record: Trail, relative: Relative) -> Bool {
  record.can_check(relative) and every passage in record.passages { not is_exposed(passage.to) }
}

// The positions give each relative a different memory, which they can check and which has no way
// out.
pub spec fn shares_out_secrets(memories: [Memory], positions: [Int]) -> Bool {
  positions.size == Relative.all.size and every i, at in positions {
    0 <= at < memories.size
      and is_secret_of(memories[at].testimony.trail, Relative.all[i])
      and every j in 0..i { positions[j] != at }
  }
}

// Returns the family's memories, oldest first.
pub fn generate(edit rng: Rng) -> List<Memory> {
  claim every memory in result { memory.testimony.hearings.is_empty() }
  claim every memory in result { memory.testimony.lie is none }
  claim any positions: List<Int> { shares_out_secrets(result, positions) }

  var plots = copy storylines
  rng.shuffle(edit plots)

  var drafts = List<(Event, (Text, Text))>()
  for i, (relatives, outsider) in guest_lists(edit rng) {
    storyline = plots[i]
    year = rng.between(first_year, vanishing_year - 1)
    event = Event {
      title: storyline.title,
      year,
      relatives: relatives.sorted_by(each => Int(each)),
      outsider,
    }

    for detail in rng.sample(storyline.details, details_per_event) { drafts.push((event, detail)) }
  }

  drafts.sort_by(((event, _)) => event.year)
  secrets = choose_secrets(edit rng, drafts.map(((event, _)) => event))

  homework = Homework { bribed: pick(edit rng, Outsider.all), robbed: pick(edit rng, Relative.all) }
  var memories = List<Memory>()
  for i, (event, (words, false_words)) in drafts {
    invariant every k, at in secrets {
      if at < i { is_secret_of(memories[at].testimony.trail, Relative.all[k]) }
    }

    var record = spread(edit rng, event, stays_in_family: secrets.has(i))
    homework.study(edit record)
    memories.push(Memory { event, words, false_words, testimony: Testimony.new(record) })
  }

  prove shares_out_secrets(memories, secrets)
  memories
}

// Each relative shares one event with the player alone, and two with a second relative. Two more
// events drew a crowd.
fn guest_lists(edit rng: Rng) -> List<(List<Relative>, Outsider?)> {
  var family = copy Relative.all[..]
  rng.shuffle(edit family)

  var lists = List<(List<Relative>, Outsider?)>()
  for i, relative in family {
    lists.push(([relative], none))
    lists.push(([relative, family[(i + 1) % family.size]], none))
  }

  for size in [3, 4] {
    lists.push((rng.sample(family, size), pick(edit rng, Outsider.all)))
  }

  lists
}

// The relative witnessed the event at this position, and no outsider did.
spec fn could_stay_secret(events: [Event], at: Int, relative: Relative) -> Bool {
  0 <= at < events.size and events[at].relatives.has(relative) and events[at].outsider is none
}

// Picks a different memory for each relative to have kept in the family, so that nobody is
// impossible to convince. Takes each memory's event, and returns the memories' positions.
fn choose_secrets(edit rng: Rng, events: [Event]) -> List<Int> {
  claim result.size == Relative.all.size
  claim every i, at in result {
    could_stay_secret(events, at, Relative.all[i]) and every j in 0..i { result[j] != at }
  }

  var secrets = List<Int>()
  for relative in Relative.all {
    var candidates = List<Int>()
    for i, event in events {
      invariant every at in candidates {
        could_stay_secret(events, at, relative) and not secrets.has(at)
      }

      if event.relatives.has(relative) and event.outsider is none and not secrets.has(i) {
        candidates.push(i)
      }
    }

    secrets.push(pick(edit rng, candidates))
  }

  secrets
}

// Follows one detail from its event to the homecoming.
fn spread(edit rng: Rng, event: Event, stays_in_family: Bool) -> Trail {
  claim every relative in event.relatives { result.can_check(relative) }
  claim if stays_in_family and event.outsider is none {
    every passage in result.passages { not is_exposed(passage.to) }
  }

  var record = Trail.new(event.year)
  for relative in event.relatives { record.pass(:event, :relative(relative), :year(event.year)) }
  if event.outsider is some(outsider) {
    record.pass(:event, :outsider(outsider), :year(event.year))
  }

  for year in event.year + 1..homecoming_year {
    for holder in record.passages.map(passage => passage.to) {
      recipient = choose_recipient(edit rng, holder) else continue
      if stays_in_family and recipient is not :relative(_) { continue }
      if not record.has_reached(recipient) { record.pass(holder, recipient, :year(year)) }
    }
  }

  record
}

// Returns where this holder passes a detail in one year. Most years, it goes nowhere.
fn choose_recipient(edit rng: Rng, holder: Holder) -> Holder? {
  claim result != :claimant(:rival)

  habits = habits_of(holder)
  if rng.below(1000) < habits.to_relative { return :relative(pick(edit rng, Relative.all)) }
  if rng.below(1000) < habits.to_outsider { return :outsider(pick(edit rng, Outsider.all)) }
  if rng.below(1000) < habits.to_press { return :press(pick(edit rng, Publication.all)) }
  if holder is :relative(author) and rng.below(1000) < habits.to_papers { return :papers(author) }
  none
}
