import ./helpers { new_garden, pass_hours, play }

test "from the side, a tree has a trunk and a crown, and a row leaves out the other rows" {
  var garden = new_garden()
  _ = play(edit garden, "ann", "plant tree h9")
  pass_hours(edit garden, 12 * 9)
  mine = play(edit garden, "ann", "side").lines()
  expect mine[1].starts_with("23##") and mine[1].has('*')
  expect mine[14].starts_with("10##") and mine[14].count("T") >= 5
  expect mine[24].starts_with(" 0##") and mine[24].count("|") == 1
  expect play(edit garden, "bo", "side").lines()[14] == mine[14].lower_ascii()
  expect not play(edit garden, "ann", "side 18").lines()[14].has('T')
  expect play(edit garden, "ann", each("side 0", "side 20")) fails :usage(_)
}

test "the map shows the shadow of a crown on the floor" {
  var bare = new_garden(), garden = new_garden()
  _ = play(edit garden, "ann", "plant tree j9")
  pass_hours(edit bare, 17 * 9 + 4)
  pass_hours(edit garden, 17 * 9 + 4)
  expect play(edit garden, "ann", "map 1").count("*")
    < play(edit bare, "ann", "map 1").count("*") / 2
}
