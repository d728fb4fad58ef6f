test "case and spacing don't matter" {
  expect parse("  MAP   3 ") == :query(:map(3))
  expect parse(" \t") == :blank
}

test "a command with the wrong words is answered with its form" {
  expect parse(each("map 24", "map -1", "map x", "map 1 2")) fails :usage("map [LEVEL]")
  expect parse("mop") fails :unknown_command
}

test "speech keeps its case, and can't hold a control character" {
  expect parse("SAY Mind my\rfern,  Bo") == :command(:say("Mind my fern, Bo"))
  expect parse(each("say \u{1b}[2J", "say a\u{8}b", "say \u{202e}ab")) fails :unprintable
  expect parse("say ") fails :usage("say WORDS")
}

test "any line is either understood or refused" (line: Text, verb: Verb) {
  _ = parse(line) catch _ { :blank }
  expect (parse("{verb.name} {line}") catch _ { :quit }) is not :blank
}
