// Proves that a rehearsal comes true, first for one relative's verdict and then for a whole move.
part of rehearsal

import ../game { Game, Reaction }
import ../recollection { Recollection, is_uncovered, visible_part }
import ../testimony { Testimony, Verdict }
import ../trail { Passage, exposed_holders }

// The relative weighs the memory, and finds at least as many ways out as the best verdict has.
spec fn is_no_better(verdict: Verdict, best: Verdict) -> Bool {
  match best {
    :certain => verdict is :certain | :doubtful(_)
    :doubtful(known) => verdict is :doubtful(ways) and ways.size >= known.size > 0
    :cannot_check | :heard_before(_) => false
  }
}

spec fn bears_out(verdict: Verdict, forecast: Forecast) -> Bool {
  match forecast.certainty {
    :sure => verdict == forecast.verdict
    :may_have_more_ways => is_no_better(verdict, forecast.verdict)
    :may_not_know_it => verdict is :cannot_check or is_no_better(verdict, forecast.verdict)
  }
}

// Whatever is hidden, the real verdict bears out the forecast, which is sure if nothing is.
pub proof fn forecast_holds(
  detail: Testimony,
  was_dug: Bool,
  unconvinced: [Relative],
  listener: Relative,
) {
  spec forecast = Recollection.new(detail, was_dug, unconvinced).forecast(listener)
  claim bears_out(detail.verdict(listener), forecast)
  claim if is_uncovered(detail, was_dug) { forecast.certainty == :sure }

  passages = detail.trail.passages
  no_way_stays_hidden(passages)
  pigeonhole(exposed_holders(visible_part(passages, false)), way => way, exposed_holders(passages))
}

// What the rival has learned is never shown, but it's no way out either.
proof fn no_way_stays_hidden(passages: [Passage]) {
  claim exposed_holders(visible_part(passages, true)) == exposed_holders(passages)

  if passages.size > 0 { no_way_stays_hidden(passages[..passages.size - 1]) }
}

// A sure outlook is just what happens. Otherwise the listener ends up between where they were and
// where it would leave them, and is only convinced if it allows for that.
spec fn lives_up_to(reaction: Reaction, outlook: Outlook) -> Bool {
  reaction.listener == outlook.listener
    and reaction.response is :judged(verdict)
    and bears_out(verdict, outlook.forecast)
    and if outlook.forecast.certainty == :sure {
      reaction.standing.trust == outlook.after.trust
        and reaction.standing.is_convinced() == outlook.after.is_convinced()
    } else {
      outlook.before.trust <= reaction.standing.trust <= outlook.after.trust
        and (outlook.after.is_convinced() or not reaction.standing.is_convinced())
    }
}

// Telling a memory never contradicts its rehearsal, and either both are refused or neither is.
pub fn comes_true(season: Game, asked: Relative, memory: Int) -> ProofOnly<Bool> fails nothing {
  require season.ending() is none and 0 <= memory < season.memories.size
  claim result

  rehearsed = rehearse(View.new(season), asked, memory)
  var later = season
  transcript = later.play(:tell(asked, memory)) catch _ { return proof_only(rehearsed is none) }
  trial = rehearsed else return proof_only(false)
  talk = transcript.yours else return proof_only(false)
  prove every i, outlook in trial.outlooks { lives_up_to(talk.reactions[i], outlook) } by {
    forecast_holds(
      season.memories[memory].testimony,
      season.dug.has(memory),
      trust.doubters(season.memories),
      outlook.listener,
    )
  }

  proof_only(
    talk.memory == trial.memory
      and talk.gathering == trial.gathering
      and talk.reactions.size == trial.outlooks.size
      and every i, outlook in trial.outlooks { lives_up_to(talk.reactions[i], outlook) },
  )
}
