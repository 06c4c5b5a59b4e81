// Whole seasons, played by stand-ins who see only what a player sees.
import ./cast { Gathering, Relative }
import ./game { Game, Move }

type Style =
  | careless  // says anything that the listener can check
  | hopeful   // says whatever looks best, and never digs
  | careful   // digs first, and thinks about who else could use a secret

// How many points a careful player expects a memory to lose to the missing years, in tenths.
table risk(witness: Relative) -> Int {
  :augusta => 4
  :everett => 8
  else     => 13
}

fn appeal(season: Game, style: Style, gathering: Gathering, memory: Int) -> Int {
  known = season.recall(memory)
  listeners = gathering.relatives.filter(relative => known.audience.has(relative))
  if listeners.is_empty() { return 0 }
  if style == :careless { return 1 + (memory * 7 + season.episode * 13) % 24 }

  var tenths = known.best_points() * 10
  if style == :hopeful { return tenths * listeners.size }
  if not known.is_complete {
    tenths = max(tenths - known.audience.sum(each => risk(each)), tenths / 3)
  }

  var total = 0
  for listener in listeners {
    standing = season.standing(listener)
    total += min(tenths, max(game.trust_needed - standing.trust, 0) * 10 + 5)
    if known.best_points() == 5 and not standing.has_heard_secret { total += tenths }
  }

  total
}

fn choose_move(season: Game, style: Style) -> Move {
  var best: Move = :wait, best_appeal = 0
  for gathering in season.gatherings {
    for memory in 0..season.memories.size {
      value = appeal(season, style, gathering, memory)
      if value > best_appeal {
        best = :tell(gathering.relatives[0], memory)
        best_appeal = value
      }
    }
  }

  best
}

fn wins(style: Style, seasons: Int) -> Int {
  var count = 0
  for seed in 0..seasons {
    var season = Game.new(u32(seed))
    while season.ending() is none {
      move = choose_move(season, style)
      if style == :careful
          and move is :tell(_, memory)
          and season.digs_left() > 0
          and not season.recall(memory).is_complete
          and season.recall(memory).audience.size > 1 {
        season.dig(memory)
      } else {
        _ = season.play(move)
      }
    }

    if season.ending() == :embraced { count += 1 }
  }

  count
}

test "care wins most seasons, but not all, and carelessness hardly any" {
  set_time_limit(120s)
  careful = wins(:careful, 200)
  expect 120 <= careful <= 170
  expect wins(:hopeful, 200) <= careful - 15
  expect wins(:careless, 200) <= 15
}
