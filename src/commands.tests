test "words can be shortened, in any case and spacing" {
  expect parse("tell augusta 1", 24) == :play(:tell(:augusta, 0))
  expect parse("  T\tDel 24 ", 24) == :play(:tell(:delphine, 23))
  expect parse("p b 5", 24) == :play(:plant(:blanche, 4))
  expect parse("m e", 24) == :memories(:everett)
  expect parse("d 2", 24) == :dig(1) and parse("r 2", 24) == :recall(1)
  expect parse("re 2", 24) == :recall(1) and parse("reh c 2", 24) == :rehearse(:conrad, 1)
  expect parse("", 24) == :look
}

test "a mistake says which word was wrong" {
  expect parse("slap conrad", 24) fails :unknown_verb
  expect parse("tell sven 1", 24) fails :unknown_relative
  expect parse(
    "tell a {each("0", "25", "-1", "x", "99999999999999999999")}",
    24,
  ) fails :unknown_memory
  expect parse("tell a", 24) fails :usage(:tell)
  expect parse("wait what", 24) fails :usage(:wait)
}
