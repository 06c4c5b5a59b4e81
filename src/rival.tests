test "his homework covers the press, one outsider and one relative's papers" {
  (holder, learns): (Holder, Bool) = each(
    (:press(:true_heirs), true),
    (:outsider(:doctor), true),
    (:papers(:blanche), true),
    (:outsider(:medium), false),
    (:papers(:conrad), false),
    (:relative(:conrad), false),
  )
  var record = Trail.new(1960)
  record.pass(:event, :relative(:blanche), :year(1960))
  record.pass(:relative(:blanche), holder, :year(1970))
  Homework { bribed: :doctor, robbed: :blanche }.study(edit record)
  expect record.has_reached(:claimant(:rival)) == learns
}
