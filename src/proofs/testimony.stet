// Proves what does and doesn't change a memory's worth.
part of testimony

pub proof fn fewer_ways_are_worth_more(fewer: Size, more: Size) {
  require fewer < more

  claim points_for(fewer) >= points_for(more) >= 0
  claim points_for(0) > points_for(more)
}

// The same holds of the points that verdicts really earn.
pub proof fn more_doubt_earns_no_more(fewer: List<Holder>, more: List<Holder>) {
  require 0 < fewer.size <= more.size

  claim Verdict.certain.points()
    > Verdict.doubtful(fewer).points()
    >= Verdict.doubtful(more).points()
    >= 0
}

// A verdict doesn't depend on any lie, or on what became of it.
pub proof fn verdict_ignores_lies(a: Testimony, b: Testimony, listener: Relative) {
  require a.trail == b.trail and a.hearings == b.hearings
  claim a.verdict(listener) == b.verdict(listener)
}
