// Makes seasons that differ only in what's hidden from the player. It follows the words of
// README.md, and doesn't ask the game what's hidden.
import random { Rng }
import ./cast { Holder, Outsider, Publication, Relative }
import ./game { Game }
import ./testimony { Testimony }
import ./trail { Trail }

pub data Rewrite {
  dug: List<Int>,
  // These memories are left just as they are.
  spared: List<Int> = [],
  // If this is false, the rival only forgets things, so that he has no better move than before.
  rival_may_learn: Bool = true,
}

pub fn other_world(season: Game, rewrite: Rewrite, edit rng: Rng) -> Game {
  var memories = season.memories
  for i, edit memory in memories {
    detail = memory.testimony
    if rewrite.spared.has(i) or detail.hearings.any(hearing => hearing.scene.speaker == :rival) {
      continue
    }

    is_uncovered = rewrite.dug.has(i)
      or detail.catches.size > 0
      or detail.hearings.any(hearing => detail.trail.can_check(hearing.listener))
    var record = other_trail(detail, memory.event.year, is_uncovered, edit rng)
    if rewrite.rival_may_learn and rng.below(2) == 0 and rng.choice(record.ways()) is some(source) {
      record.pass(
        source,
        :claimant(:rival),
        if source is :scene(scene) { :episode(scene.episode) } else { :year(1987) },
      )
    }

    memory.testimony = testimony.with_trail(detail, record)

    // A lie that nobody caught may or may not have reached him.
    if detail.lie is some(lie) and detail.catches.is_empty() {
      informer: Holder? = if detail.lie_informer is none {
        :relative(lie.gathering.relatives[0])
      } else {
        none
      }

      memory.testimony = testimony.with_lie_informer(memory.testimony, informer)
    }
  }

  game.with_memories(season, memories)
}

// Returns a trail that never reached the rival, with new missing years unless they're uncovered.
fn other_trail(detail: Testimony, event_year: Int, is_uncovered: Bool, edit rng: Rng) -> Trail {
  var record = Trail.new(event_year)
  kept = detail.trail.passages[1..].filter(passage => passage.to != :claimant(:rival))
  for passage in kept {
    if passage.when is :year(year) and (is_uncovered or year < 1967) {
      record.pass(passage.from, passage.to, passage.when)
    }
  }

  if not is_uncovered {
    witness = record.passages[1].to
    for year in 1967..1967 + rng.below(8) {
      recipient: Holder = match rng.below(4) {
        0 => :outsider(Outsider.all[rng.below(4)])
        1 => :press(Publication.all[rng.below(3)])
        else => :relative(Relative.all[rng.below(5)])
      }

      // Whoever has heard it since has said that they can't check it.
      if detail.lie is some(lie) and recipient is :relative(_) and lie.gathering.has(recipient) {
        continue
      }

      if not kept.any(
        passage => passage.from is :scene(_)
          and passage.to == recipient
          and recipient is :relative(_)
      ) {
        record.pass(witness, recipient, :year(year))
      }
    }
  }

  for passage in kept {
    if passage.when is :episode(_) { record.pass(passage.from, passage.to, passage.when) }
  }

  record
}
