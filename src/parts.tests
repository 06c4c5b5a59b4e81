test "each relative has their own lines about lies" {
  var lines = Set<Text>()
  for relative in Relative.all {
    part = part_of(relative)
    lines.extend([
      part.caught_you,
      part.caught_rival,
      part.has_caught_rival,
      part.convinced_by_trap,
    ])
  }

  expect lines.size == 20
}
