// What the player can expect from telling a memory. It's worked out from what he knows, so that
// trying a line is never a free dig.
part proofs/rehearsal

import ./cast { Gathering, Relative }
import ./recollection { Forecast }
import ./trust { Standing }
import ./view { View }

// After is where the forecast's verdict would leave the listener, before the rival moves.
pub data Outlook { listener: Relative, forecast: Forecast, before: Standing, after: Standing }

pub data Rehearsal { memory: Int, gathering: Gathering, outlooks: List<Outlook> }

// Returns none if the relative has left the stage.
pub fn rehearse(view: View, asked: Relative, memory: Int) -> Rehearsal? {
  require 0 <= memory < view.memories.size

  gathering = try view.gatherings.first_where(each => each.relatives.has(asked))
  outlooks = gathering.relatives.map(listener => outlook(view, listener, memory))
  Rehearsal { memory, gathering, outlooks }
}

fn outlook(view: View, listener: Relative, memory: Int) -> Outlook {
  forecast = view.memories[memory].recollection.forecast(listener)
  before = view.standing(listener)
  after = Standing {
    ..before,
    trust: before.trust + forecast.verdict.points(),
    has_heard_secret: before.has_heard_secret or forecast.verdict is :certain,
  }

  Outlook { listener, forecast, before, after }
}
