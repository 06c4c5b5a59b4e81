fn past_for(seed: u32) -> List<Memory> {
  var rng = random.new(seed)
  generate(edit rng)
}

// Tries every way of giving these relatives a different secret each.
fn can_share_out_secrets(memories: [Memory], relatives: [Relative], spent: [Int]) -> Bool {
  relative = relatives.first() else return true
  for i, memory in memories {
    if spent.has(i) or memory.testimony.verdict(relative) != :certain { continue }
    if can_share_out_secrets(memories, relatives[1..], spent + [i]) { return true }
  }

  false
}

test "every relative starts with a secret of their own" (seed: u32) {
  expect can_share_out_secrets(past_for(seed), Relative.all, [])
}

test "a past has 24 different memories, oldest first, from before the player left" (seed: u32) {
  memories = past_for(seed)
  expect memories.size == 24 and Set.of(memories.map(memory => memory.words)).size == 24
  expect memories.map(memory => memory.event.year).is_sorted()
  expect memories.all(memory => memory.event.year < 1967)
}

test "a trail has the event's witnesses, and runs forward to the homecoming" (seed: u32) {
  for memory in past_for(seed) {
    var witnesses = List<Holder>(), latest = memory.event.year
    for passage in memory.testimony.trail.passages {
      :year(year) = passage.when else panic("the past has no episodes")
      expect latest <= year <= 1987
      latest = year
      if passage.from == :event { witnesses.push(passage.to) }
    }

    var expected: List<Holder> = [:claimant(:you)]
    for relative in memory.event.relatives { expected.push(:relative(relative)) }
    if memory.event.outsider is some(outsider) { expected.push(:outsider(outsider)) }
    expect witnesses == expected
  }
}

test "details get heard, written and published" {
  ways = past_for(1).flat_map(memory => memory.testimony.trail.ways())
  expect ways.any(way => way is :outsider(_))
  expect ways.any(way => way is :papers(_))
  expect ways.any(way => way is :press(_))
}

test "the seed decides the past" {
  expect past_for(7) == past_for(7)
  expect past_for(7) != past_for(8)
}

// Says whether the rival knows just what the press, this outsider and this relative's papers had.
fn explains_rival(memories: [Memory], bribed: Outsider, robbed: Relative) -> Bool {
  sources: List<Holder> = [
    :outsider(bribed),
    :papers(robbed),
    :press(:tattler),
    :press(:confidential),
    :press(:true_heirs),
  ]
  memories.all(memory => {
    record = memory.testimony.trail
    receipts = record.passages.filter(passage => passage.to == :claimant(:rival))
    receipts.is_empty() != sources.any(source => record.has_reached(source))
      and receipts.all(passage => sources.has(passage.from))
  })
}

test "the rival begins with the press, one outsider and one relative's papers" (seed: u32) {
  memories = past_for(seed)
  expect Outsider.all.any(
    bribed => Relative.all.any(robbed => explains_rival(memories, bribed, robbed))
  )
}

test "each memory comes with the false version of its own detail" (seed: u32) {
  for memory in past_for(seed) {
    expect storylines.any(storyline => {
      storyline.title == memory.event.title
        and storyline.details.has((memory.words, memory.false_words))
    })
  }
}
