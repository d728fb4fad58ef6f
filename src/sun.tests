import ./calendar { hours_per_year }

const no_leaves: Map<Cell, ()> = Map()

fn at(day: Size, clock: Size) -> Hour { day * hours_per_day + clock - 8 }

fn beam_spot(hour: Hour) -> Text? { axis(hour).landing(no_leaves).spot()?.label() }

test "the beam moves from west to east each day, and north and south with the seasons" {
  expect [8, 12, 16].map(clock => beam_spot(at(3, clock))) == ["c9", "j10", "q9"]
  expect beam_spot(at(10, 12)) == "j15"  // midsummer
  expect beam_spot(at(24, 12)) == "j5"   // midwinter
}

test "every ray gets past the roof, and the years repeat" {
  hour = each(0..hours_per_year)
  expect rays(hour).all(ray => ray.landing(no_leaves).level <= shaft.top_growing_level)
  expect rays(hour) == rays(hour + hours_per_year)
}

test "the higher of two leaves takes a ray, and a leaf under rock gets none" {
  ray = axis(at(3, 8))
  (high, low, buried) = (ray.cell_at(12), ray.cell_at(6), ray.cell_at(0))
  expect ray.landing(Map.of_pairs([(low, ()), (high, ())])) == high
  expect ray.landing(Map.of_pairs([(low, ())])) == low
  expect ray.landing(Map.of_pairs([(buried, ())])) == ray.landing(no_leaves)
}

test "the beam is 84 unbroken rays, four from each cell of the opening, around its axis" {
  hour = each(0..hours_per_year)
  beam = rays(hour)
  starts = beam.group_by(ray => (nearest_cell(ray.start.x), nearest_cell(ray.start.y))).into_list()
  expect starts.size == 21 and starts.all(((_, group)) => group.size == 4)

  for level in 0..height {
    middle_cell = axis(hour).cell_at(level)
    cells = beam.map(ray => ray.cell_at(level))
    expect cells.sum(cell => cell.x - middle_cell.x).abs() <= 84 / 2
    expect cells.sum(cell => cell.y - middle_cell.y).abs() <= 84 / 2
    expect beam.all(ray => {
      (upper, lower) = (ray.cell_at(level), ray.cell_at(level - 1))
      (upper.x - lower.x).abs() <= 1 and (upper.y - lower.y).abs() <= 1
    })
  }
}
