import ./daylight
import ./helpers { new_garden, pass_hours, play }
import ./plants { Plant }
import ./shaft { Spot }

test "the forecast for a cell is what a leaf there goes on to catch" (spot: Spot, day: u8) {
  root = spot.ground() else return
  var garden: List<Plant> = [Plant("bo", :tree, spot.at(10)), Plant("bo", :tree, spot.at(11))]
  first = Int(day) * hours_per_day
  forecast = light_in(root, first, hours_per_day, canopy.of(garden))

  garden.push(Plant("ann", :fern, root))
  for hour in first..first + hours_per_day { daylight.shine(edit garden, sun.rays(hour)) }
  expect garden[2].gathered == forecast
}

test "the week's forecast begins at this hour, and runs into the next year" {
  lines = week(calendar.hours_per_year - 5).lines()
  expect lines[0].starts_with("It's 12:00 on winter 7, year 1.")
  expect lines[2].words().list()[..7] == ["winter", "7", "-", "-", "-", "-", "j6"]
  expect lines[6].starts_with("spring 4  c9") and lines[6].ends_with("q9")
}

test "the map shows the sun where the almanac said that it would be" {
  var garden = new_garden()
  expect play(edit garden, "ann", "almanac").lines()[5].words().get(6) == "j10"
  pass_hours(edit garden, 3 * hours_per_day + 4)
  expect play(edit garden, "ann", "map").lines()[11] == "10  4 3 3 2 2 . . .*.*1*1*.*. . . . 2 4 4"
}

test "the north is lit in winter, and the south in summer" {
  var garden = new_garden()
  north = play(edit garden, "ann", "almanac j5").lines()
  expect north[3].words().list()[1..].all(day => day == "-")
  expect north[5].words().list()[1..].all(day => day != "-")

  summer = play(edit garden, "ann", "almanac summer").lines()
  expect summer[6].words().list()[1..].all(mark => mark == ".")
  expect summer[16].words().list()[1..].all(mark => mark != ".")
  expect play(edit garden, "ann", each("almanac a1", "almanac j1:2")) fails :in_rock
}
