import ./calendar
import ./model
import ./shaft { Cell }

const noon = 4

// A fern with one leaf, wherever the test wants it.
fn leaf_at(cell: Cell) -> Plant { Plant("ann", :fern, cell) }

fn gathered_by(cells: [Cell], rays: [Ray]) -> List<Size> {
  var living = cells.map(cell => leaf_at(cell))
  shine(edit living, rays)
  living.map(plant => plant.gathered)
}

test "a leaf in the beam earns four units, and one beside it earns none" {
  lit = sun.axis(noon).cell_at(6)
  expect gathered_by([lit, Cell { ..lit, x: lit.x + 4 }], sun.rays(noon)) == [4, 0]
}

test "the higher leaf takes the light, whichever plant is older" {
  ray = sun.axis(noon)
  expect gathered_by([ray.cell_at(4), ray.cell_at(12)], [ray]) == [0, 1]
  expect gathered_by([ray.cell_at(12), ray.cell_at(4)], [ray]) == [1, 0]
}

test "two whole layers of leaves gather each unit just once, all of it in the upper layer" {
  hour = 13 * each(0..calendar.hours_per_year / 13)
  var cells = List<Cell>()
  for level in [14, 13] {
    for i in 0..shaft.width * shaft.width {
      cells.push(Cell { x: i % shaft.width, y: i / shaft.width, level })
    }
  }

  gathered = gathered_by(cells, sun.rays(hour))
  expect gathered[..cells.size / 2].sum() == 84 and gathered[cells.size / 2..].sum() == 0
}

test "each unit is remembered by the leaf that caught it, and the plant keeps its shape" {
  ray = sun.axis(noon)
  var fern = leaf_at(ray.cell_at(4))
  upper = fern.sprout(plants.base, ray.cell_at(5))
  _ = fern.sprout(upper, Cell { ..ray.cell_at(6), x: 0 })
  var living: List<Plant> = [fern]
  shine(edit living, [ray, ray])
  expect living[0].shoots.values().map(shoot => shoot.recent_light) == [0, 2, 0]
  expect model.cells_of(living[0]) == model.cells_of(fern)
}

test "a full store wastes light, and each night halves the memory of it" {
  var living: List<Plant> = [leaf_at(sun.axis(noon).cell_at(6))]
  for _ in 0..10 { shine(edit living, sun.rays(noon)) }
  expect living[0].energy == 36 and living[0].gathered == 40
  living[0].sleep()
  expect living[0].recent_light() == 20
}
