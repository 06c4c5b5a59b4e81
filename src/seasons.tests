// Whole seasons, played by stand-ins who see only what a player sees.
import random { Rng }
import ./cast { Claimant, Gathering, Holder, Relative }
import ./game { Conversation, Game, Move }

type Style =
  | careless  // says anything that the listener can check
  | hopeful   // says whatever looks best, and never digs
  | careful   // digs first, and thinks about who else could use a secret

// How many points a careful player expects a memory to lose to the missing years, in tenths.
table risk(witness: Relative) -> Int {
  :augusta => 4
  :everett => 8
  else     => 13
}

fn appeal(season: Game, style: Style, gathering: Gathering, memory: Int) -> Int {
  known = season.recall(memory)
  listeners = gathering.relatives.filter(relative => known.audience.has(relative))
  if listeners.is_empty() { return 0 }
  if style == :careless { return 1 + (memory * 7 + season.episode * 13) % 24 }

  var tenths = known.best_points() * 10
  if style == :hopeful { return tenths * listeners.size }
  if not known.is_complete {
    tenths = max(tenths - known.audience.sum(each => risk(each)), tenths / 3)
  }

  var total = 0
  for listener in listeners {
    standing = season.standing(listener)
    total += min(tenths, max(game.trust_needed - standing.trust, 0) * 10 + 5)
    if known.best_points() == 5 and not standing.has_heard_secret { total += tenths }
  }

  total
}

fn choose_move(season: Game, style: Style) -> Move {
  var best: Move = :wait, best_appeal = 0
  for gathering in season.gatherings {
    for memory in 0..season.memories.size {
      value = appeal(season, style, gathering, memory)
      if value > best_appeal {
        best = :tell(gathering.relatives[0], memory)
        best_appeal = value
      }
    }
  }

  best
}

// Returns a line from a player who is good at times, but also blurts things out and repeats what
// has been said. That takes a season through every kind of verdict, for both claimants.
pub fn erratic_line(season: Game, edit rng: Rng) -> Text {
  listener = Relative.all[rng.below(5)].name
  anything = rng.below(season.memories.size)
  var said = List<Int>()
  for i, memory in season.memories {
    if not memory.testimony.hearings.is_empty() { said.push(i) }
  }

  match rng.below(10) {
    0 => "dig {anything + 1}"
    1 | 2 => "tell {listener} {anything + 1}"
    3 | 4 => "tell {listener} {(rng.choice(said) else anything) + 1}"
    else => match choose_move(season, :careful) {
      :tell(relative, memory) => "tell {relative.name} {memory + 1}"
      :plant(relative, memory) => "plant {relative.name} {memory + 1}"
      :wait => "wait"
    }
  }
}

fn wins(style: Style, seasons: Int) -> Int {
  var count = 0
  for seed in 0..seasons {
    var season = Game.new(u32(seed))
    while season.ending() is none {
      move = choose_move(season, style)
      if style == :careful
          and move is :tell(_, memory)
          and season.digs_left() > 0
          and not season.recall(memory).is_complete
          and season.recall(memory).audience.size > 1 {
        season.dig(memory)
      } else {
        _ = season.play(move)
      }
    }

    if season.ending() == :embraced { count += 1 }
  }

  count
}

test "care wins most seasons, but not all, and carelessness hardly any" {
  set_time_limit(120s)
  careful = wins(:careful, 200)
  expect 120 <= careful <= 170
  expect wins(:hopeful, 200) <= careful - 15
  expect wins(:careless, 200) <= 15
}

// A plain account of one memory, kept from the rules' words and the generated past alone.
data Account { checkers: Set<Relative>, ways: Set<Holder>, heard_by: Set<Relative> = Set() }

data Model { accounts: List<Account>, trust: List<Int>, had_secret: Set<Relative> = Set() }

fn Model.new(season: Game) -> Model {
  var accounts = List<Account>()
  for memory in season.memories {
    var account = Account { checkers: Set(), ways: Set() }
    for passage in memory.testimony.trail.passages {
      if passage.to is :relative(relative) { account.checkers.add(relative) }
      if passage.to is :outsider(_) | :papers(_) | :press(_) { account.ways.add(passage.to) }
    }

    accounts.push(account)
  }

  Model { accounts, trust: List.filled(5, 0) }
}

fn Model.is_convinced(self, relative: Relative) -> Bool {
  @trust[Int(relative)] >= 7 and @had_secret.has(relative)
}

fn Model.follow(edit self, episode: Int, speaker: Claimant, talk: Conversation) {
  expect talk.reactions.map(reaction => reaction.listener) == talk.gathering.relatives
  expect not talk.gathering.relatives.any(listener => @is_convinced(listener))

  edit account = @accounts[talk.memory]
  for reaction in talk.reactions {
    listener = reaction.listener
    if account.checkers.has(listener) and not account.heard_by.has(listener) {
      points = [5, 3, 2, 1, 0][min(account.ways.size, 4)]
      @trust[Int(listener)] += if speaker == :you { points } else { -points }
      if account.ways.is_empty() {
        @had_secret.add(listener)
      } else {
        expect reaction.response is :judged(:doubtful(named)) and Set.of(named) == account.ways
      }
    }

    account.heard_by.add(listener)
    expect reaction.standing.trust == @trust[Int(listener)]
  }

  account.ways.add(:scene(cast.Scene { episode, speaker, room: talk.gathering.room }))
  if talk.gathering.bystander is some(outsider) { account.ways.add(:outsider(outsider)) }
}

// Returns the most that the rival could earn in these rooms, with the memories that he has.
fn Model.best_takings(self, season: Game, gatherings: [Gathering]) -> Int {
  var best = 0
  for i, memory in season.memories {
    if not memory.testimony.trail.has_reached(:claimant(:rival)) { continue }
    account = @accounts[i]
    for gathering in gatherings {
      moved = gathering.relatives.count(relative => {
        account.checkers.has(relative)
          and not account.heard_by.has(relative)
          and not @is_convinced(relative)
      })

      best = max(best, moved * [5, 3, 2, 1, 0][min(account.ways.size, 4)])
    }
  }

  best
}

// The rival has learned nothing but what the player said, from someone who was in the room.
fn check_leaks(before: Game, after: Game, yours: Conversation?) {
  for i, memory in after.memories {
    for passage in memory.testimony.trail.passages[
      before.memories[i].testimony.trail.passages.size..
    ] {
      if passage.to != :claimant(:rival) { continue }
      expect yours is some(talk) and talk.memory == i and talk.gathering.has(passage.from)
    }
  }
}

type MemoryIndex = Int where 0 <= it < 24
type Step = play_well | tell(Relative, MemoryIndex) | repeat(Relative) | wait

test "a whole season agrees with a plain account of the rules" (seed: u32, steps: [Step; 12]) {
  var season = Game.new(seed), model = Model.new(season), last_told = 0
  for step in steps {
    if season.ending() is not none { break }
    move: Move = match step {
      :play_well => choose_move(season, :careful)
      :tell(listener, memory) => :tell(listener, memory)
      :repeat(listener) => :tell(listener, last_told)
      :wait => :wait
    }

    if move is :tell(listener, _) and model.is_convinced(listener) {
      expect season.play(move) fails game.AlreadyConvinced { .. }
      continue
    }

    before = season
    episode = season.play(move)
    check_leaks(before, season, episode.yours)
    expect (episode.yours is none) == (move is :wait)
    if episode.yours is some(talk) {
      expect move is :tell(listener, memory)
        and talk.memory == memory
        and talk.gathering.relatives.has(listener)
      expect before.gatherings.has(talk.gathering)
      model.follow(before.episode, :you, talk)
      last_told = talk.memory
    }

    trust_after_his_best = model.trust.sum() - model.best_takings(season, before.gatherings)
    expect (episode.rivals is none) == (trust_after_his_best == model.trust.sum())
    if episode.rivals is some(talk) {
      model.follow(before.episode, :rival, talk)
      expect model.trust.sum() == trust_after_his_best

      // He had it from his homework, or it was overheard when the player said it.
      route = season.memories[talk.memory].testimony.trail.route_back_from(:claimant(:rival))
      expect route[0].from is :outsider(_) | :papers(_) | :press(_) and route[0].when == :year(1987)
        or route[1].from is :scene(scene)
          and scene.speaker == :you
          and route[0].when == :episode(scene.episode)
    }

    for relative in Relative.all {
      expect season.standing(relative).trust == model.trust[Int(relative)]
      expect season.is_convinced(relative) == model.is_convinced(relative)
    }
  }
}
