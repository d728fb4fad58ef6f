// Forecasts the beam. Its path is certain, but the leaves in its way are taken to stay as they are.
import unicode
import ./calendar { Hour, Season, days_per_season, hours_per_day }
import ./canopy { Canopy }
import ./pictures
import ./refusal { Refusal }
import ./shaft { Cell }
import ./state { State }
import ./sun

// The first hour of a day of the year. Every year's sun is the same.
fn dawn(season: Season, day: Size) -> Hour { (Int(season) * days_per_season + day) * hours_per_day }

// Where the middle of the beam would land if nothing grew here.
fn beam_place(hour: Hour) -> Text {
  sun.axis(hour).landing(Map<Cell, ()>()).spot()?.label() else "the wall"
}

// The units that a leaf in this cell would catch.
fn light_in(cell: Cell, from: Hour, hours: Size, leaves: Canopy) -> Int {
  var units = 0
  for hour in from..from + hours {
    units += sun.rays(hour).count(ray => {
      ray.cell_at(cell.level) == cell and ray.landing(leaves).level <= cell.level
    })
  }

  units
}

// The beam's path through each hour of the coming week.
pub fn week(now: Hour) -> Text {
  today = now - calendar.hour_of_day(now)
  var rows: List<List<Text>> = [row("", List.filled_by(hours_per_day, i => calendar.clock_time(i)))]
  for day in 0..days_per_season {
    first = today + day * hours_per_day
    places = List.filled_by(hours_per_day, i => {
      if first + i < now { "-" } else { beam_place(first + i) }
    })

    rows.push(row(calendar.date(first), places))
  }

  """
    It's {calendar.describe(now)}. The beam is five cells wide, and its middle will land at:
    {unicode.format_table(rows, [])}
    """
}

// The light that one cell gets on each day of the year.
pub fn year_in(garden: State, cell: Cell) -> Text {
  if cell.is_rock() { fail Refusal.in_rock }
  leaves = canopy.of(garden.all_plants())
  var rows: List<List<Text>> = [row("day", List.filled_by(days_per_season, day => "{day + 1}"))]
  for season in Season.all {
    days = List.filled_by(days_per_season, day => {
      units = light_in(cell, dawn(season, day), hours_per_day, leaves)
      if units == 0 { "-" } else { "{units}" }
    })

    rows.push(row(season.name, days))
  }

  """
    It's {calendar.describe(garden.hour)}. Under today's leaves, a leaf at {cell.label()} would catch:
    {unicode.format_table(rows, [])}
    """
}

// A map of the light that a seedling would get at each spot.
pub fn season_map(garden: State, season: Season) -> Text {
  leaves = canopy.of(garden.all_plants())
  var totals = Map<Cell, Int>()
  for hour in dawn(season, 0)..dawn(season, days_per_season) {
    for ray in sun.rays(hour) {
      for level in ray.landing(leaves).level..=shaft.top_growing_level {
        cell = ray.cell_at(level)
        if cell.spot()?.ground() == cell { totals.increment(cell) }
      }
    }
  }

  picture = pictures.grid(spot => {
    ground = spot.ground() else return "  "
    units = totals.get(ground) else return ". "
    if units > 90 { "+ " } else { "{units.ceil_div(10)} " }  // Two digits would run into the next.
  })

  """
    Under today's leaves, the light that a seedling would catch in all of {season.name}:
    {picture}1 is up to 10 units, 2 is up to 20, and so on. A + gets over 90, and a . gets none.
    """
}

fn row(heading: Str, cells: List<Text>) -> List<Text> {
  first: List<Text> = [heading]
  first + cells
}
