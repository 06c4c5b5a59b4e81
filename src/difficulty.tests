// How often each kind of stand-in wins.
import ./game { Game }
import ./stand_ins { Style, choose_move }

fn wins(style: Style, seasons: Int) -> Int {
  var count = 0
  for seed in 0..seasons {
    var season = Game.new(u32(seed))
    while season.ending() is none {
      move = choose_move(season, style)
      if style == :careful
          and move is :tell(_, memory)
          and season.digs_left() > 0
          and not season.recall(memory).is_uncovered
          and season.recall(memory).audience.size > 1 {
        season.dig(memory)
      } else {
        _ = season.play(move)
      }
    }

    if season.ending() == :embraced { count += 1 }
  }

  count
}

test "care wins most seasons, but not all, and carelessness hardly any" {
  set_time_limit(120s)
  careful = wins(:careful, 200)
  expect 120 <= careful <= 170
  expect wins(:hopeful, 200) <= careful - 15
  expect wins(:careless, 200) <= 15
}
