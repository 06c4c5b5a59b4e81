// All that the player knows of a season. The screens and the narration are given this, and never
// the game, so that they have nothing to give away.
import ./cast { Gathering, Relative }
import ./game { Game }
import ./past { Event }
import ./recollection { Recollection }
import ./trust { Standing, doubters, had_secret, has_caught_rival, trust_in }

pub data KnownMemory { event: Event, words: Text, false_words: Text, recollection: Recollection }

pub data View {
  episode: Int,
  gatherings: List<Gathering>,
  // In the order of Relative.all.
  standings: List<Standing>,
  digs_left: Int,
  lies_left: Int,
  memories: List<KnownMemory>,
}

pub spec fn recalled(season: Game, memory: Int) -> Recollection {
  require 0 <= memory < season.memories.size

  Recollection.new(
    season.memories[memory].testimony,
    season.dug.has(memory),
    doubters(season.memories),
  )
}

pub fn View.new(season: Game) -> View {
  claim result.episode == season.episode and result.gatherings == season.gatherings
  claim result.digs_left == season.digs_left() and result.lies_left == season.lies_left()
  claim result.standings.size == Relative.all.size
  claim every i, standing in result.standings {
    standing.trust == trust_in(season.memories, Relative.all[i])
      and standing.has_heard_secret == had_secret(season.memories, Relative.all[i])
      and standing.has_caught_rival == has_caught_rival(season.memories, Relative.all[i])
  }

  claim result.memories.size == season.memories.size
  claim every i, memory in result.memories {
    memory.event == season.memories[i].event
      and memory.words == season.memories[i].words
      and memory.false_words == season.memories[i].false_words
      and memory.recollection == recalled(season, i)
  }

  var memories = List<KnownMemory>()
  for i, memory in season.memories {
    memories.push(KnownMemory {
      event: memory.event,
      words: memory.words,
      false_words: memory.false_words,
      recollection: season.recall(i),
    })
  }

  View {
    episode: season.episode,
    gatherings: season.gatherings,
    standings: Relative.all.map(relative => season.standing(relative)),
    digs_left: season.digs_left(),
    lies_left: season.lies_left(),
    memories,
  }
}

pub fn View.standing(self, relative: Relative) -> Standing { @standings[Int(relative)] }
