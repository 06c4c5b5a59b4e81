// Whole seasons, compared with a plain model of the rules.
import random
import ./cast { Claimant, Gathering, Holder, Relative }
import ./game { Conversation, Game, Move, Reaction, Transcript }
import ./lie_rules { LieRefusal }
import ./stand_ins { choose_move }

// A plain account of one memory, kept from the rules' words and the generated past alone.
data Account {
  checkers: Set<Relative>,
  // Those who could check it before the player left.
  early_checkers: Set<Relative> = Set(),
  ways: Set<Holder>,
  heard_by: Set<Relative> = Set(),
  is_uncovered: Bool = false,
  // The year in which it was first published.
  published_in: Int? = none,
  was_said_by_rival: Bool = false,
}

data Model {
  accounts: List<Account>,
  trust: List<Int>,
  // What the rival has taken from each relative.
  taken: List<Int>,
  had_secret: Set<Relative> = Set(),
  have_caught_rival: Set<Relative> = Set(),
  lied_about: Set<Int> = Set(),
}

fn Model.new(season: Game) -> Model {
  var accounts = List<Account>()
  for memory in season.memories {
    var account = Account { checkers: Set(), ways: Set() }
    for passage in memory.testimony.trail.passages {
      if passage.to is :relative(relative) {
        account.checkers.add(relative)
        if passage.when is :year(year) and year < 1967 { account.early_checkers.add(relative) }
      }

      if passage.to is :outsider(_) | :papers(_) | :press(_) { account.ways.add(passage.to) }
      if passage.to is :press(_) and passage.when is :year(year) and account.published_in is none {
        account.published_in = year
      }
    }

    accounts.push(account)
  }

  Model { accounts, trust: List.filled(5, 0), taken: List.filled(5, 0) }
}

fn Model.is_convinced(self, relative: Relative) -> Bool {
  @trust[Int(relative)] >= 7 and @had_secret.has(relative)
}

fn Model.follow(edit self, episode: Int, speaker: Claimant, talk: Conversation) {
  expect talk.reactions.map(reaction => reaction.listener) == talk.gathering.relatives
  expect not talk.gathering.relatives.any(listener => @is_convinced(listener))
  if talk.is_lie {
    for reaction in talk.reactions { @follow_lie(speaker, talk.memory, reaction) }
    return
  }

  edit account = @accounts[talk.memory]
  if speaker == :rival { account.was_said_by_rival = true }
  for reaction in talk.reactions {
    listener = reaction.listener
    is_ignored = speaker == :rival and @have_caught_rival.has(listener)
    expect (reaction.response is :has_caught_rival) == is_ignored
    if account.checkers.has(listener) { account.is_uncovered = true }
    if account.checkers.has(listener) and not account.heard_by.has(listener) and not is_ignored {
      points = [5, 3, 2, 1, 0][min(account.ways.size, 4)]
      @trust[Int(listener)] += if speaker == :you { points } else { -points }
      if speaker == :rival { @taken[Int(listener)] += points }
      if account.ways.is_empty() {
        @had_secret.add(listener)
      } else {
        expect reaction.response is :judged(:doubtful(named)) and Set.of(named) == account.ways
      }
    }

    account.heard_by.add(listener)
    expect reaction.standing.trust == @trust[Int(listener)]
  }

  account.ways.add(:scene(cast.Scene { episode, speaker, room: talk.gathering.room }))
  if talk.gathering.bystander is some(outsider) { account.ways.add(:outsider(outsider)) }
}

fn Model.follow_lie(edit self, speaker: Claimant, memory: Int, reaction: Reaction) {
  listener = reaction.listener
  @lied_about.add(memory)
  if speaker == :rival and @have_caught_rival.has(listener) {
    expect reaction.response is :has_caught_rival
  } else if not @accounts[memory].checkers.has(listener) {
    expect reaction.response is :judged(:cannot_check)
  } else if speaker == :you {
    expect reaction.response is :caught_you(_)
    @trust[Int(listener)] -= 3
    @accounts[memory].is_uncovered = true
  } else {
    expect reaction.response is :caught_rival(_, refund) and refund == @taken[Int(listener)]
    @trust[Int(listener)] += @taken[Int(listener)]
    @have_caught_rival.add(listener)
    @accounts[memory].is_uncovered = true
  }

  expect reaction.standing.trust == @trust[Int(listener)]
}

fn Model.lie_refusal(self, gatherings: [Gathering], asked: Relative, memory: Int) -> LieRefusal? {
  if @lied_about.size == 2 { return :none_left }
  if @lied_about.has(memory) { return :already_told }

  account = @accounts[memory]
  known = if account.is_uncovered { account.checkers } else { account.early_checkers }
  room = gatherings.first_where(each => each.relatives.has(asked)) else panic("they're at home")
  catchers = room.relatives.filter(each => known.has(each))
  if catchers.size > 0 { return :would_be_caught(catchers) }

  if account.was_said_by_rival
      or account.published_in is some(year) and (account.is_uncovered or year < 1967) {
    return :rival_has_truth
  }

  is_hopeless = Relative.all.all(each => {
    @is_convinced(each)
      or @have_caught_rival.has(each)
      or account.is_uncovered and not account.checkers.has(each)
  })

  if is_hopeless { :nobody_to_catch_him } else { none }
}

// Returns where the rival should repeat the lie that the player has just told, if anywhere.
fn Model.trap(self, season: Game, gatherings: [Gathering], yours: Conversation?) -> Gathering? {
  talk = try yours
  if not talk.is_lie { return none }

  detail = season.memories[talk.memory].testimony
  checkers = @accounts[talk.memory].checkers
  informer = try detail.lie_informer
  expect talk.gathering.has(informer)
    and not talk.gathering.relatives.any(each => checkers.has(each))
  if detail.trail.has_reached(:claimant(:rival)) { return none }

  counts = gatherings.map(
    room => room.relatives.count(each => checkers.has(each) and not @have_caught_rival.has(each))
  )
  most = counts.max() else panic("the house is empty")
  if most == 0 { none } else { gatherings[try counts.find(most)] }
}

// Returns the most that the rival could earn in these rooms, with the memories that he has.
fn Model.best_takings(self, season: Game, gatherings: [Gathering]) -> Int {
  var best = 0
  for i, memory in season.memories {
    if not memory.testimony.trail.has_reached(:claimant(:rival)) { continue }
    account = @accounts[i]
    for gathering in gatherings {
      moved = gathering.relatives.count(relative => {
        account.checkers.has(relative)
          and not account.heard_by.has(relative)
          and not @is_convinced(relative)
          and not @have_caught_rival.has(relative)
      })

      best = max(best, moved * [5, 3, 2, 1, 0][min(account.ways.size, 4)])
    }
  }

  best
}

// The rival has learned nothing but what the player said, from someone who was in the room.
fn check_leaks(before: Game, after: Game, yours: Conversation?) {
  for i, memory in after.memories {
    for passage in memory.testimony.trail.passages[
      before.memories[i].testimony.trail.passages.size..
    ] {
      if passage.to != :claimant(:rival) { continue }
      expect yours is some(talk)
        and not talk.is_lie
        and talk.memory == i
        and talk.gathering.has(passage.from)
    }
  }
}

fn Model.follow_usual_move(edit self, before: Game, season: Game, transcript: Transcript) {
  trust_after_his_best = @trust.sum() - @best_takings(season, before.gatherings)
  expect (transcript.rivals is none) == (trust_after_his_best == @trust.sum())
  if transcript.rivals is some(talk) {
    expect not talk.is_lie
    @follow(before.episode, :rival, talk)
    expect @trust.sum() == trust_after_his_best

    // He had it from his homework, or it was overheard when the player said it.
    route = season.memories[talk.memory].testimony.trail.route_back_from(:claimant(:rival))
    expect route[0].from is :outsider(_) | :papers(_) | :press(_) and route[0].when == :year(1987)
      or route[1].from is :scene(scene)
        and scene.speaker == :you
        and route[0].when == :episode(scene.episode)
  }
}

type MemoryIndex = Int where 0 <= it < 24

type Step =
  | play_well
  | tell(Relative, MemoryIndex)
  | repeat(Relative)
  | plant(Relative, MemoryIndex)
  | dig_and_plant(Relative, MemoryIndex)
  | wait

// A season that's played in step with its model.
data Trial {
  season: Game,
  model: Model,
  last_told: Int = 0,
  // All that has come up so far, so that a test can tell what it has reached.
  reactions: List<Reaction> = [],
  refusals: List<LieRefusal> = [],
}

fn check_season(seed: u32, steps: [Step]) -> Trial {
  season = Game.new(seed)
  var trial = Trial { season, model: Model.new(season) }
  for step in steps {
    if trial.season.ending() is not none { break }
    if step is :dig_and_plant(_, memory) { trial.dig_if_allowed(memory) }

    move = trial.move_for(step)
    if not trial.check_if_refused(move) { trial.check_episode(move) }
  }

  trial
}

fn Trial.dig_if_allowed(edit self, memory: Int) {
  if @model.accounts[memory].is_uncovered or @season.digs_left() <= 0 { return }
  @season.dig(memory)
  @model.accounts[memory].is_uncovered = true
}

fn Trial.move_for(self, step: Step) -> Move {
  match step {
    :play_well => choose_move(@season, :careful)
    :tell(listener, memory) => :tell(listener, memory)
    :repeat(listener) => :tell(listener, @last_told)
    :plant(listener, memory) | :dig_and_plant(listener, memory) => :plant(listener, memory)
    :wait => :wait
  }
}

// Says whether the model refuses the move. If it does, the game has to give the same reason.
fn Trial.check_if_refused(edit self, move: Move) -> Bool {
  if move is :tell(listener, _) | :plant(listener, _) and @model.is_convinced(listener) {
    expect @season.play(move) fails game.AlreadyConvinced { .. }
    return true
  }

  if move is :plant(listener, memory)
      and @model.lie_refusal(@season.gatherings, listener, memory) is some(refusal) {
    expect @season.play(move) fails LieRefusal(reason) and reason == refusal
    @refusals.push(refusal)
    return true
  }

  false
}

fn Trial.check_episode(edit self, move: Move) {
  before = @season
  transcript = @season.play(move)
  check_leaks(before, @season, transcript.yours)
  @check_your_turn(before, move, transcript.yours)
  @check_rivals_turn(before, move, transcript)
  @check_totals()
}

fn Trial.check_your_turn(edit self, before: Game, move: Move, yours: Conversation?) {
  expect (yours is none) == (move is :wait)
  talk = yours else return
  expect talk.is_lie == (move is :plant(_, _))
  expect move is :tell(listener, memory) | :plant(listener, memory)
    and talk.memory == memory
    and talk.gathering.relatives.has(listener)
  expect before.gatherings.has(talk.gathering)
  @model.follow(before.episode, :you, talk)
  @last_told = talk.memory
  @reactions.extend(talk.reactions)
}

fn Trial.check_rivals_turn(edit self, before: Game, move: Move, transcript: Transcript) {
  if @model.trap(@season, before.gatherings, transcript.yours) is some(room) {
    talk = transcript.rivals else panic("he should have fallen for it")
    expect talk.is_lie and talk.gathering == room
    expect move is :plant(_, memory) and talk.memory == memory
    @model.follow(before.episode, :rival, talk)
  } else {
    @model.follow_usual_move(before, @season, transcript)
  }

  if transcript.rivals is some(talk) { @reactions.extend(talk.reactions) }
}

fn Trial.check_totals(self) {
  expect @season.lies_left() == 2 - @model.lied_about.size
  for i, account in @model.accounts {
    expect @season.recall(i).is_uncovered == account.is_uncovered
  }

  for relative in Relative.all {
    expect @season.standing(relative).trust == @model.trust[Int(relative)]
    expect @season.is_convinced(relative) == @model.is_convinced(relative)
    expect @season.standing(relative).has_caught_rival == @model.have_caught_rival.has(relative)
  }
}

test "a whole season agrees with a plain model of the rules" (seed: u32, steps: [Step; 12]) {
  _ = check_season(seed, steps)
}

test "seasons that are full of lies agree with the model, and have every kind of catch" {
  set_time_limit(120s)
  var reactions = List<Reaction>()
  for seed in 0..300 {
    var rng = random.new(seed)
    steps: List<Step> = List.filled_by(24, _ => match rng.below(4) {
      0 => Step.plant(Relative.all[rng.below(5)], rng.below(24))
      1 => Step.repeat(Relative.all[rng.below(5)])
      else => Step.play_well
    })

    reactions.extend(check_season(u32(seed), steps).reactions)
  }

  expect reactions.any(each => each.response is :caught_you(_) and each.standing.has_caught_rival)
  expect reactions.any(each => each.response is :caught_rival(_, 0))
  expect reactions.any(
    each => each.response is :caught_rival(_, _) and each.standing.is_convinced()
  )
  expect reactions.any(each => each.response is :has_caught_rival)
}

test "seasons with digs and late lies agree with the model, and have every kind of refusal" {
  set_time_limit(120s)
  var refusals = List<LieRefusal>()
  for seed in 0..200 {
    var rng = random.new(seed)
    steps: List<Step> = List.filled_by(24, i => if i < seed % 10 {
      Step.play_well
    } else {
      Step.dig_and_plant(Relative.all[rng.below(5)], rng.below(24))
    })

    refusals.extend(check_season(u32(seed), steps).refusals)
  }

  expect refusals.has(:none_left) and refusals.has(:already_told)
  expect refusals.has(:rival_has_truth) and refusals.has(:nobody_to_catch_him)
  expect refusals.any(refusal => refusal is :would_be_caught(_))
}
