test "case and spacing don't matter" {
  expect parse("  MAP   3 ") == :query(:map(3))
  expect parse(" \t") == :blank
}

test "a command with the wrong words is answered with its form" {
  expect parse(each("map 24", "map -1", "map x", "map 1 2")) fails :usage("map [LEVEL]")
  expect parse("mop") fails :unknown_command
}
