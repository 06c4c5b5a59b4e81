// What the player can expect from telling a memory. It's worked out from what he knows, so that
// trying a line is never a free dig.
import ./cast { Gathering, Relative }
import ./game { Game, Reaction }
import ./recollection { Forecast, bears_out }
import ./trust { Standing }
import ./view { View }

// After is where the forecast's verdict would leave the listener, before the rival moves.
pub data Outlook { listener: Relative, forecast: Forecast, before: Standing, after: Standing }

pub data Rehearsal { memory: Int, gathering: Gathering, outlooks: List<Outlook> }

// Returns none if the relative has left the stage.
pub fn rehearse(view: View, asked: Relative, memory: Int) -> Rehearsal? {
  require 0 <= memory < view.memories.size

  gathering = try view.gatherings.first_where(each => each.relatives.has(asked))
  outlooks = gathering.relatives.map(listener => outlook(view, listener, memory))
  Rehearsal { memory, gathering, outlooks }
}

fn outlook(view: View, listener: Relative, memory: Int) -> Outlook {
  forecast = view.memories[memory].recollection.forecast(listener)
  before = view.standing(listener)
  after = Standing {
    ..before,
    trust: before.trust + forecast.verdict.points(),
    has_heard_secret: before.has_heard_secret or forecast.verdict is :certain,
  }

  Outlook { listener, forecast, before, after }
}

// A sure outlook is just what happens. Otherwise the listener ends up between where they were and
// where it would leave them, and is only convinced if it allows for that.
spec fn lives_up_to(reaction: Reaction, outlook: Outlook) -> Bool {
  reaction.listener == outlook.listener
    and reaction.response is :judged(verdict)
    and bears_out(verdict, outlook.forecast)
    and if outlook.forecast.certainty == :sure {
      reaction.standing.trust == outlook.after.trust
        and reaction.standing.is_convinced() == outlook.after.is_convinced()
    } else {
      outlook.before.trust <= reaction.standing.trust <= outlook.after.trust
        and (outlook.after.is_convinced() or not reaction.standing.is_convinced())
    }
}

// Nothing calls this. It proves that telling a memory never contradicts its rehearsal, and that
// either both are refused or neither is.
pub fn comes_true(season: Game, asked: Relative, memory: Int) -> ProofOnly<Bool> fails nothing {
  require season.ending() is none and 0 <= memory < season.memories.size
  claim result

  rehearsed = rehearse(View.new(season), asked, memory)
  var later = season
  episode = later.play(:tell(asked, memory)) catch _ { return proof_only(rehearsed is none) }
  trial = rehearsed else return proof_only(false)
  talk = episode.yours else return proof_only(false)
  prove every i, outlook in trial.outlooks { lives_up_to(talk.reactions[i], outlook) } by {
    recollection.forecast_holds(
      season.memories[memory].testimony,
      season.dug.has(memory),
      trust.doubters(season.memories),
      outlook.listener,
    )
  }

  proof_only(
    talk.memory == trial.memory
      and talk.gathering == trial.gathering
      and talk.reactions.size == trial.outlooks.size
      and every i, outlook in trial.outlooks { lives_up_to(talk.reactions[i], outlook) },
  )
}
