// Stand-ins for the player, who see only what he sees.
import random { Rng }
import ./cast { Gathering, Relative }
import ./game { Game, Move }
import ./helpers { flattened, printed, season_after }
import ./session { Session }
import ./trust { trust_needed }

pub type Style =
  | careless  // says anything that the listener can check
  | hopeful   // says whatever looks best, and never digs
  | careful   // digs first, and thinks about who else could use a secret

// How many points a careful player expects a memory to lose to the missing years, in tenths.
table risk(witness: Relative) -> Int {
  :augusta => 4
  :everett => 8
  else     => 13
}

fn appeal(season: Game, style: Style, gathering: Gathering, memory: Int) -> Int {
  known = season.recall(memory)
  listeners = gathering.relatives.filter(relative => known.audience.has(relative))
  if listeners.is_empty() { return 0 }
  if style == :careless { return 1 + (memory * 7 + season.episode * 13) % 24 }

  var tenths = known.best_points() * 10
  if style == :hopeful { return tenths * listeners.size }
  if not known.is_uncovered {
    tenths = max(tenths - known.audience.sum(each => risk(each)), tenths / 3)
  }

  var total = 0
  for listener in listeners {
    standing = season.standing(listener)
    total += min(tenths, max(trust_needed - standing.trust, 0) * 10 + 5)
    if known.best_points() == 5 and not standing.has_heard_secret { total += tenths }
  }

  total
}

pub fn choose_move(season: Game, style: Style) -> Move {
  var best: Move = :wait, best_appeal = 0
  for gathering in season.gatherings {
    for memory in 0..season.memories.size {
      value = appeal(season, style, gathering, memory)
      if value > best_appeal {
        best = :tell(gathering.relatives[0], memory)
        best_appeal = value
      }
    }
  }

  best
}

// Returns a line from a player who is good at times, but also blurts things out, lies, and repeats
// what has been said. That takes a season through every kind of verdict, for both claimants.
fn erratic_line(season: Game, edit rng: Rng) -> Text {
  listener = Relative.all[rng.below(5)].name
  anything = rng.below(season.memories.size)
  var said = List<Int>()
  for i, memory in season.memories {
    if not memory.testimony.hearings.is_empty() { said.push(i) }
  }

  match rng.below(12) {
    0 => "dig {anything + 1}"
    1 | 2 => "tell {listener} {anything + 1}"
    3 | 4 => "tell {listener} {(rng.choice(said) else anything) + 1}"
    5 | 6 => "plant {listener} {anything + 1}"
    else => match choose_move(season, :careful) {
      :tell(relative, memory) => "tell {relative.name} {memory + 1}"
      :plant(relative, memory) => "plant {relative.name} {memory + 1}"
      :wait => "wait"
    }
  }
}

// One line that was typed, with the session as it stood before, and the season that it left.
pub data Turn { before: Session, line: Text, answer: List<Text>, after: Game }

pub fn Turn.text(self) -> Text { flattened(@answer) }

pub fn Turn.took_an_episode(self) -> Bool { @after.episode != @before.season.episode }

// Has the erratic player play a season to its end, and returns each of his turns.
pub fn erratic_season(seed: u32) -> List<Turn> {
  var show = season_after([], seed), rng = random.new(seed), turns = List<Turn>()
  while not show.is_over() {
    before = show
    line = erratic_line(show.season, edit rng)
    answer = printed(edit show, line)
    turns.push(Turn { before, line, answer, after: show.season })
  }

  turns
}
