test "a place's label reads back" (spot: Spot, level: Level) {
  expect parse_spot(spot.label()) == spot
  expect parse_cell(spot.at(level).label()) == spot.at(level)
}

expect parse_spot("h8") == Spot { x: 7, y: 7 }

expect parse_spot(each("", "h", "8", "t1", "a0", "a20", "a-1", "é1", "a99999999999999999999"))
  is none

test "every ledge has rock under it, and air above it as high as plants grow" {
  ground = Spot { x: each(0..width), y: each(0..width) }.ground() else return
  expect Cell { ..ground, level: ground.level - 1 }.is_rock()
  for level in ground.level..=top_growing_level { expect not Cell { ..ground, level }.is_rock() }
}

test "the shaft is closed but for the opening" {
  expect Cell { x: -1, y: middle, level: 10 }.is_rock()
  expect Cell { x: 0, y: 0, level: 10 }.is_rock()
  expect Cell { x: 2, y: middle, level: height - 1 }.is_rock()
  expect not Cell { x: middle, y: middle, level: height - 1 }.is_rock()
}
