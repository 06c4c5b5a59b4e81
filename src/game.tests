import ./cast { Holder }
import ./testimony { Testimony }
import ./trail { Trail }

// Everyone witnessed this memory, and Blanche passed it to each of these.
fn memory_passed_to(holders: [Holder]) -> Memory {
  require not holders.has(:claimant(:rival))

  var record = Trail.new(1960)
  for relative in Relative.all { record.pass(:event, :relative(relative), :year(1960)) }
  for holder in holders { record.pass(:relative(:blanche), holder, :year(1970)) }
  event = past.Event {
    title: "A party",
    year: 1960,
    relatives: copy Relative.all[..],
    outsider: none,
  }

  Memory { event, words: "It rained.", false_words: "It snowed.", testimony: Testimony.new(record) }
}

fn secret() -> Memory { memory_passed_to([]) }

fn written_down() -> Memory { memory_passed_to([:papers(:blanche)]) }

pub fn game_with(memories: [Memory]) -> Game {
  var game = Game { memories: copy memories, rng: random.new(1) }
  game.gather()
  game
}

// Tells a memory in an episode in which only these relatives are about, all in one room.
fn Game.tell_only(edit self, relatives: [Relative], memory: Int) -> Transcript {
  @gatherings = [Gathering { room: :library, relatives: copy relatives, bystander: none }]
  @play(:tell(relatives[0], memory))
}

test "one secret isn't enough, however often it's told" {
  var game = game_with([secret()])
  for _ in 0..3 { _ = game.tell_only([:augusta], 0) }
  expect game.standing(:augusta) == Standing { trust: 5, has_heard_secret: true }
  expect not game.is_convinced(:augusta)
}

test "trust isn't enough without a secret" {
  var game = game_with([written_down(), written_down(), written_down(), secret()])
  for memory in 0..3 { _ = game.tell_only([:augusta], memory) }
  expect game.standing(:augusta).trust == 9 and not game.is_convinced(:augusta)
  _ = game.tell_only([:augusta], 3)
  expect game.is_convinced(:augusta)
}

test "a convinced relative leaves the stage, and asking for them costs nothing" {
  var game = game_with([secret(), memory_passed_to([:papers(:blanche), :outsider(:doctor)])])
  for memory in 0..2 { _ = game.tell_only([:augusta], memory) }
  expect game.standing(:augusta).trust == 7
  expect game.play(:tell(:augusta, 0)) fails AlreadyConvinced { relative: :augusta }
  expect game.episode == 3
}

test "the ending depends on how many are convinced" {
  convinced = each(1..=5)
  var game = game_with([secret(), secret()])
  for memory in 0..2 { _ = game.tell_only(Relative.all[..convinced], memory) }
  while game.ending() is none { _ = game.play(:wait) }

  endings: List<Ending> = [:cast_out, :cast_out, :divided, :divided, :embraced]
  expect game.ending() == endings[convinced - 1]
  expect game.episode == if convinced == 5 { 3 } else { 13 }
}

test "each episode puts everyone in one place" (seed: u32) {
  var game = Game.new(seed)
  while game.ending() is none {
    present = game.gatherings.flat_map(gathering => gathering.relatives)
    expect present.sorted_by(relative => Int(relative)) == Relative.all
    expect Set.of(game.gatherings.map(gathering => gathering.room)).size == game.gatherings.size
    _ = game.play(:wait)
  }
}

// A memory that the rival has read in the Tattler.
fn published() -> Memory {
  var memory = secret()
  var record = memory.testimony.trail
  record.pass(:relative(:conrad), :press(:tattler), :year(1970))
  rival.Homework { bribed: :doctor, robbed: :augusta }.study(edit record)
  memory.testimony = Testimony.new(record)
  memory
}

test "the rival leaves alone what never reached him" {
  var game = game_with([secret(), written_down()])
  while game.ending() is none { expect game.play(:wait).rivals is none }
}

test "the rival takes his best chance, and it costs the player trust" {
  var game = game_with([secret(), published()])
  pair = Gathering { room: :crypt, relatives: [:blanche, :conrad], bystander: none }
  game.gatherings = [Gathering { room: :library, relatives: [:augusta], bystander: none }, pair]
  expect game.play(:wait).rivals is some(his) and his.memory == 1 and his.gathering == pair
  expect Relative.all.map(relative => game.standing(relative).trust) == [0, -3, -3, 0, 0]
}

test "the rival can't undo a relative who was convinced a moment ago" {
  var game = game_with([secret(), written_down()])
  _ = game.tell_only([:augusta], 0)
  game.memories.push(published())
  expect game.tell_only([:augusta], 1).rivals is none
  expect game.is_convinced(:augusta)
}

// Counts the games, out of 200, in which a secret told at this gathering reaches the rival.
fn leak_count(gathering: Gathering) -> Int {
  var count = 0
  for seed in 0..200 {
    var game = Game { memories: [secret()], gatherings: [gathering], rng: random.new(seed) }
    _ = game.play(:tell(gathering.relatives[0], 0))
    if game.memories[0].testimony.trail.has_reached(:claimant(:rival)) { count += 1 }
  }

  count
}

test "anything said aloud may reach the rival, above all through a gossip or a bystander" {
  alone = Gathering { room: :library, relatives: [:augusta], bystander: none }
  expect 0 < leak_count(alone) < 25
  expect 140 < leak_count(Gathering { ..alone, relatives: [:blanche] }) < 180
  expect 120 < leak_count(Gathering { ..alone, bystander: :housekeeper }) < 165
}

test "a memory that the listener can't check still takes the episode, and may still leak" {
  var leaks = 0
  for seed in 0..200 {
    var game = Game {
      memories: [Memory { ..secret(), testimony: Testimony.new(Trail.new(1960)) }],
      rng: random.new(seed),
    }

    expect game.tell_only([:conrad], 0).yours is some(talk)
      and talk.reactions[0].response == :judged(:cannot_check)
    expect game.episode == 2
    if game.memories[0].testimony.trail.has_reached(:claimant(:rival)) { leaks += 1 }
  }

  expect 80 < leaks < 120
}

test "the rival can use a leak in the very episode of it" {
  var leaks = 0
  for seed in 0..20 {
    gossip = Gathering { room: :library, relatives: [:blanche], bystander: none }
    elsewhere = Gathering { room: :crypt, relatives: [:augusta], bystander: none }
    var game = Game { memories: [secret()], gatherings: [elsewhere, gossip], rng: random.new(seed) }
    _ = game.play(:tell(:blanche, 0))
    has_leaked = game.memories[0].testimony.trail.has_reached(:claimant(:rival))
    expect game.standing(:augusta).trust == if has_leaked { -3 } else { 0 }
    if has_leaked { leaks += 1 }
  }

  expect 0 < leaks < 20
}

test "the detective takes five cases, and none that is already solved" {
  var game = Game.new(1)
  for memory in 0..5 {
    game.dig(memory)
    expect game.recall(memory).is_uncovered
    expect game.dig(memory) fails :already_known
  }

  expect game.dig(5) fails :none_left
  expect not game.recall(5).is_uncovered and game.episode == 1
}

pub fn with_memories(game: Game, memories: [Memory]) -> Game {
  Game { ..game, memories: copy memories }
}

// Tells each relative their best memories, in a season in which the rival has nothing to say.
fn check_anyone_can_be_convinced(seed: u32) {
  for relative in Relative.all {
    var game = Game.new(seed)
    for edit memory in game.memories {
      var record = Trail.new(memory.event.year)
      for passage in memory.testimony.trail.passages[1..] {
        if passage.to != :claimant(:rival) { record.pass(passage.from, passage.to, passage.when) }
      }

      memory.testimony = Testimony.new(record)
    }

    for _ in 0..3 {
      if game.is_convinced(relative) { break }
      best = game.memories.find_max_by(memory => memory.testimony.verdict(relative).points())
        else panic("no memories")
      _ = game.tell_only([relative], best)
    }

    expect game.is_convinced(relative)
  }
}

test "left alone with any relative, the player can convince them" (seed: u32) {
  check_anyone_can_be_convinced(seed)
}

test "season 15866077's first past, in which Conrad could only reach 6, isn't used" {
  check_anyone_can_be_convinced(15866077)
}

// Only these relatives witnessed this memory, and it went no further.
pub fn secret_of(relatives: [Relative]) -> Memory {
  var record = Trail.new(1960)
  for relative in relatives { record.pass(:event, :relative(relative), :year(1960)) }
  Memory { ..secret(), testimony: Testimony.new(record) }
}

// Lies about a memory to Blanche, with Sven in earshot and these relatives together in another
// room.
pub fn plant_for(edit game: Game, relatives: [Relative], memory: Int) -> Transcript {
  game.gatherings = [
    Gathering { room: :crypt, relatives: [:blanche], bystander: :chauffeur },
    Gathering { room: :library, relatives: copy relatives, bystander: none },
  ]
  transcript = game.play(:plant(:blanche, memory))
  expect game.memories[memory].testimony.lie_informer is not none
  transcript
}

test "a lie reaches the rival with just the luck that a secret would" (seed: u32) {
  room = Gathering {
    room: :library,
    relatives: [:conrad, :everett],
    bystander: each(none, :medium),
  }

  var honest = Game { memories: [secret_of([:augusta])], gatherings: [room], rng: random.new(seed) }
  var lying = copy honest
  _ = honest.play(:tell(:conrad, 0))
  _ = lying.play(:plant(:conrad, 0))

  route = honest.memories[0].testimony.trail.route_back_from(:claimant(:rival))
  expect lying.memories[0].testimony.lie_informer == route.first()?.from
  expect lying.gatherings == honest.gatherings
}

test "the rival doesn't fall for a lie when nobody is left to catch him, then or later" {
  var game = game_with([secret_of([:conrad]), secret_of([:conrad])])
  expect plant_for(edit game, [:conrad], 0).rivals is some(talk) and talk.is_lie
  expect plant_for(edit game, [:conrad], 1).rivals is none
  while game.ending() is none { expect game.play(:wait).rivals is none }
}

test "a relative who has caught the rival ignores his second lie, and gets nothing more back" {
  var game = game_with([secret_of([:conrad]), secret_of([:conrad, :delphine])])
  _ = plant_for(edit game, [:conrad], 0)
  talk =
    plant_for(edit game, [:conrad, :delphine, :everett], 1).rivals else panic("he falls for it")
  expect talk.reactions.map(reaction => reaction.response)
    is [:has_caught_rival, :caught_rival(_, 0), :judged(:cannot_check)]
}
