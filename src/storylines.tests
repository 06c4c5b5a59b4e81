import ./cast { Relative }

fn versions() -> List<Text> {
  var all = List<Text>()
  for storyline in storylines {
    for (words, false_words) in storyline.details { all.extend([words, false_words]) }
  }

  all
}

test "every detail has its own false version, which can't be taken for any other" {
  all = versions()
  expect all.size == 120
  for version in all { expect all.count(other => other.contains(version)) == 1 }
}

test "no version names a living relative, since anyone may have witnessed it" {
  for version in versions() {
    expect not Relative.all.any(relative => version.contains(relative.title))
  }
}
