import ./daylight
import ./helpers { crowded_garden, new_garden, pass_hours, play }
import ./model
import ./plants { Plant }
import ./shaft { Spot }

test "the forecast for a cell is what a leaf there goes on to catch" (spot: Spot, day: u8) {
  root = spot.ground() else return
  var living: List<Plant> = [Plant("bo", :tree, spot.at(10)), Plant("bo", :tree, spot.at(11))]
  first = Int(day) * hours_per_day
  forecast = light_in(root, first, first + hours_per_day, canopy.of(living))

  living.push(Plant("ann", :fern, root))
  for hour in first..first + hours_per_day { daylight.shine(edit living, sun.rays(hour)) }
  expect living[2].gathered == forecast
}

test "the week's forecast begins at this hour, and runs into the next year" {
  lines = week(calendar.hours_per_year - 5).lines()
  expect lines[0].starts_with("It's 12:00 on winter 7, year 1.")
  expect lines[2].words().list()[..7] == ["winter", "7", "-", "-", "-", "-", "j6"]
  expect lines[6].starts_with("spring 4  c9") and lines[6].ends_with("q9")
}

test "the map shows the sun where the almanac said that it would be" {
  var garden = new_garden()
  expect play(edit garden, "ann", "almanac").lines()[5].words().get(6) == "j10"
  pass_hours(edit garden, 3 * hours_per_day + 4)
  expect play(edit garden, "ann", "map").lines()[11] == "10  4 3 3 2 2 . . .*.*1*1*.*. . . . 2 4 4"
}

test "the north is lit in winter, and the south in summer" {
  var garden = new_garden()
  north = play(edit garden, "ann", "almanac j5").lines()
  expect north[3].words().list()[1..].all(day => day == "-")
  expect north[5].words().list()[1..].all(day => day != "-")

  summer = play(edit garden, "ann", "almanac summer").lines()
  expect summer[6].words().list()[1..].all(mark => mark == ".")
  expect summer[16].words().list()[1..].all(mark => mark != ".")
  expect play(edit garden, "ann", each("almanac a1", "almanac j1:2")) fails :in_rock
}

test "the brightest spots of winter don't run together on the map" {
  var garden = new_garden()
  lines = play(edit garden, "ann", "almanac winter").lines()
  expect lines[6] == " 5    2 5 6 8 + 9 + 9 9 9 8 9 + 6 4 3 ."
  expect lines[21].ends_with("A + gets over 90, and a . gets none.")
}

// ## Every figure in a reply, against the model

const seasons = ["spring", "summer", "autumn", "winter"]

// The words of each line of a reply's table, below its headings.
fn table_in(reply: Str) -> List<List<Text>> {
  reply.trim_end().lines()[2..].map(line => line.words().map(word => "{word}"))
}

test "a season's map gives every spot's light under today's leaves" {
  var garden = crowded_garden()
  season = each(0..4)
  light = model.light_by_cell(garden.all_plants(), 63 * season, 63)
  expect light != model.light_by_cell([], 63 * season, 63)

  lines = play(edit garden, "cy", "almanac {seasons[season]}").trim_end().lines()
  expect lines.size == 22 and lines[0].ends_with("in all of {seasons[season]}:")
  for y in 0..19 {
    marks = List.filled_by(19, x => {
      ground = Spot { x, y }.ground() else return " "
      units = light.get(ground) else return "."
      if units <= 90 { "{(units + 9) / 10}" } else { "+" }
    })

    expect lines[2 + y] == "{"{y + 1}".pad_start(2)}  {marks.join(" ")}".trim_end()
  }
}

test "a place's forecast gives every day's light under today's leaves" {
  var garden = crowded_garden()
  days = List.filled_by(28, day => model.light_by_cell(garden.all_plants(), 9 * day, 9))

  // These are on the floor, on a ledge, in a plant's base, among the crowns and over them.
  for (asked, place) in [
    ("j8", "j8:0"),
    ("e6", "e6:3"),
    ("j12", "j12:0"),
    ("j10:6", "j10:6"),
    ("j10:14", "j10:14"),
  ] {
    cell = shaft.parse_cell(place) else panic("it's a place")
    reply = play(edit garden, "cy", "almanac {asked}")
    expect reply.lines()[0]
      == "It's 12:00 on summer 2, year 1. Under today's leaves, a leaf at {place} would catch:"
    expect table_in(reply) == List.filled_by(4, season => {
      units =
        days[7 * season..7 * season + 7].map(light => light.get(cell).map(it => "{it}") else "-")
      row(seasons[season], units)
    })
  }
}

test "a seedling sown where the almanac was asked catches what both of its replies said" {
  var garden = crowded_garden()
  by_day = table_in(play(edit garden, "cy", "almanac l7"))[0][1..]
  mark = play(edit garden, "cy", "almanac spring").lines()[8][26..27]

  _ = play(edit garden, "cy", "plant fern l7")
  var living = garden.all_plants(), caught = 0
  for day, forecast in by_day {
    for hour in 9 * day..9 * day + 9 { daylight.shine(edit living, sun.rays(hour)) }
    caught += if forecast == "-" { 0 } else { forecast.to_int() else panic("it's a number") }
    expect living.last()?.gathered == caught
  }

  expect caught > 10 and mark == "{(caught + 9) / 10}"
}

test "the week's forecast gives each hour's landing place, whatever grows in the way" {
  var garden = crowded_garden()
  pass_hours(edit garden, each(0, 4, 5))
  today = garden.hour / 9
  expect table_in(play(edit garden, "cy", "almanac")) == List.filled_by(7, ahead => {
    day = today + ahead
    places = List.filled_by(9, i => {
      if 9 * day + i < garden.hour { return "-" }
      ray = sun.axis(9 * day + i)
      rock = ray.cell_at(23 - model.lit_by(ray, Set()).size)
      rock.spot()?.label() else "the wall"
    })

    row(seasons[day / 7], row("{day % 7 + 1}", places))
  })
}
