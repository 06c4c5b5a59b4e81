// All that the player knows of a season. The screens and the narration are given this, and never
// the game, so that they have nothing to give away.
import ./cast { Gathering, Relative }
import ./game { Game, Standing }
import ./past { Event }
import ./recollection { Recollection }

pub data KnownMemory { event: Event, words: Text, recollection: Recollection }

pub data View {
  episode: Int,
  gatherings: List<Gathering>,
  // In the order of Relative.all.
  standings: List<Standing>,
  digs_left: Int,
  memories: List<KnownMemory>,
}

pub fn View.new(season: Game) -> View {
  var memories = List<KnownMemory>()
  for i, memory in season.memories {
    memories.push(KnownMemory {
      event: memory.event,
      words: memory.words,
      recollection: season.recall(i),
    })
  }

  View {
    episode: season.episode,
    gatherings: season.gatherings,
    standings: Relative.all.map(relative => season.standing(relative)),
    digs_left: season.digs_left(),
    memories,
  }
}

pub fn View.standing(self, relative: Relative) -> Standing { @standings[Int(relative)] }
