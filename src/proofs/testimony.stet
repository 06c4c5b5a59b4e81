// Proves what does and doesn't change a memory's worth.
part of testimony

// More ways out never earn more points, and a secret earns the most.
pub proof fn more_doubt_earns_no_more(fewer: List<Holder>, more: List<Holder>) {
  require 0 < fewer.size <= more.size

  claim Verdict.certain.points()
    > Verdict.doubtful(fewer).points()
    >= Verdict.doubtful(more).points()
    >= 0

  // So the same holds of points_for, which the screens use to say what a memory is worth.
  claim Verdict.certain.points() == points_for(0)
  claim Verdict.doubtful(more).points() == points_for(more.size)
}

// A verdict doesn't depend on any lie, or on what became of it.
pub proof fn verdict_ignores_lies(a: Testimony, b: Testimony, listener: Relative) {
  require a.trail == b.trail and a.hearings == b.hearings
  claim a.verdict(listener) == b.verdict(listener)
}
