// Forecasts the beam. Its path is certain, but the leaves in its way are taken to stay as they are.
import unicode
import ./calendar { Hour, Season, days_per_season, hours_per_day }
import ./canopy { Canopy }
import ./pictures
import ./refusal { Refusal }
import ./shaft { Cell }
import ./state { State }
import ./sun { Ray }

// The first hour of a day of the year. Every year's sun is the same.
fn dawn(season: Season, day: Size) -> Hour { (Int(season) * days_per_season + day) * hours_per_day }

// Where the middle of the beam would land if nothing grew here.
fn beam_place(hour: Hour) -> Text {
  sun.axis(hour).landing(Map<Cell, ()>()).spot()?.label() else "the wall"
}

// The units that a leaf in this cell would catch.
fn light_in(cell: Cell, from: Hour, until: Hour, leaves: Canopy) -> Int {
  claim if not cell.is_rock() { result == light_due(cell, from, until, leaves) }

  var units = 0
  for hour in from..until {
    units += sun.rays(hour).count(ray => {
      ray.cell_at(cell.level) == cell and ray.landing(leaves).level <= cell.level
    })
  }

  units
}

spec fn light_due(cell: Cell, from: Hour, until: Hour, leaves: Canopy) -> Int {
  range_list(from, until).sum(hour => sun.rays(hour).count(ray => gets_to(ray, cell, leaves)))
}

// The cell is on the ray's path, with no leaf or rock before it.
spec fn gets_to(ray: Ray, cell: Cell, leaves: Canopy) -> Bool {
  0 <= cell.level < shaft.height
    and ray.cell_at(cell.level) == cell
    and every above in cell.level + 1..shaft.height {
      not leaves.has(ray.cell_at(above)) and not ray.cell_at(above).is_rock()
    }
}

// The beam's path through each hour of the coming week.
pub fn week(now: Hour) -> Text {
  today = now - calendar.hour_of_day(now)
  var rows: List<List<Text>> = [row("", List.filled_by(hours_per_day, i => calendar.clock_time(i)))]
  for day in 0..days_per_season {
    first = today + day * hours_per_day
    places = List.filled_by(hours_per_day, i => {
      if first + i < now { "-" } else { beam_place(first + i) }
    })

    rows.push(row(calendar.date(first), places))
  }

  """
    It's {calendar.describe(now)}. The beam is five cells wide, and its middle will land at:
    {unicode.format_table(rows, [])}
    """
}

// The light that one cell gets on each day of the year.
pub fn year_in(garden: State, cell: Cell) -> Text {
  if cell.is_rock() { fail Refusal.in_rock }
  leaves = canopy.of(garden.all_plants())
  var rows: List<List<Text>> = [row("day", List.filled_by(days_per_season, day => "{day + 1}"))]
  for season in Season.all {
    days = List.filled_by(days_per_season, day => {
      units = light_in(cell, dawn(season, day), dawn(season, day + 1), leaves)
      if units == 0 { "-" } else { "{units}" }
    })

    rows.push(row(season.name, days))
  }

  """
    It's {calendar.describe(garden.hour)}. Under today's leaves, a leaf at {cell.label()} would catch:
    {unicode.format_table(rows, [])}
    """
}

// A map of the light that a seedling would get at each spot.
pub fn season_map(garden: State, season: Season) -> Text {
  leaves = canopy.of(garden.all_plants())
  totals = light_on_ledges(dawn(season, 0), dawn(season, days_per_season), leaves)
  picture = pictures.grid(spot => {
    ground = spot.ground() else return "  "
    units = totals.get(ground) else return ". "
    if units > 90 { "+ " } else { "{units.ceil_div(10)} " }  // Two digits would run into the next.
  })

  """
    Under today's leaves, the light that a seedling would catch in all of {season.name}:
    {picture}1 is up to 10 units, 2 is up to 20, and so on. A + gets over 90, and a . gets none.
    """
}

// The units that get to the cell on each ledge. It leaves out those that get none.
fn light_on_ledges(from: Hour, until: Hour, leaves: Canopy) -> Map<Cell, Int> {
  claim every cell: Cell {
    if is_on_ledge(cell) {
      (result.get(cell) else 0) == light_due(cell, from, until, leaves)
    }
  }

  var totals = Map<Cell, Int>()
  for hour in from..until {
    invariant every cell: Cell {
      if is_on_ledge(cell) {
        (totals.get(cell) else 0) == light_due(cell, from, hour, leaves)
      }
    }

    rays = sun.rays(hour)
    for done, ray in rays {
      invariant every cell: Cell {
        if is_on_ledge(cell) {
          (totals.get(cell) else 0)
            == light_due(cell, from, hour, leaves)
              + rays[..done].count(it => gets_to(it, cell, leaves))
        }
      }

      add_ray(edit totals, ray, leaves)
    }
  }

  totals
}

fn add_ray(edit totals: Map<Cell, Int>, ray: Ray, leaves: Canopy) {
  claim every cell: Cell {
    if is_on_ledge(cell) {
      (totals.get(cell) else 0)
        == ((old totals).get(cell) else 0) + if gets_to(ray, cell, leaves) { 1 } else { 0 }
    }
  }

  lowest = ray.landing(leaves).level
  for level in lowest..=shaft.top_growing_level {
    invariant every cell: Cell {
      if is_on_ledge(cell) {
        (totals.get(cell) else 0)
          == ((old totals).get(cell) else 0)
            + if lowest <= cell.level < level and ray.cell_at(cell.level) == cell { 1 } else { 0 }
      }
    }

    cell = ray.cell_at(level)
    if cell.spot()?.ground() == cell { totals.get_or_insert(cell, 0) += 1 }
  }
}

spec fn is_on_ledge(cell: Cell) -> Bool { cell.spot()?.ground() == cell }

fn row(heading: Str, cells: List<Text>) -> List<Text> {
  first: List<Text> = [heading]
  first + cells
}
