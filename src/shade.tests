import ./daylight
import ./helpers { new_garden, pass_hours, play }
import ./shaft

type Owner = ann | bo | cy

// A leaf near the middle of the shaft, where leaves often line up along a ray.
data Place { east: Bool, south: Bool, level: shaft.Level }

fn gathered_by_ann(take garden: List<Plant>, from: Hour) -> Int {
  for hour in from..from + hours_per_day { daylight.shine(edit garden, sun.rays(hour)) }
  garden.filter(plant => plant.owner == "ann").sum(plant => plant.gathered)
}

test "the light reported lost is just what a gardener gains if the neighbors go" (
  leaves: List<(Place, Owner)>,
  day: u8,
) {
  var garden = List<Plant>()
  for (place, owner) in leaves {
    cell = shaft.Cell { x: 9 + Int(place.east), y: 9 + Int(place.south), level: place.level }
    if garden.all(plant => plant.root != cell) { garden.push(Plant(owner.name, :fern, cell)) }
  }

  from = Int(day) * hours_per_day
  found = losses(garden, "ann", from, hours_per_day)
  alone = gathered_by_ann(garden.filter(plant => plant.owner == "ann"), from)
  expect found.sum(loss => loss.units()) == alone - gathered_by_ann(garden, from)
  expect found.all(
    loss => garden[loss.caster].owner != "ann" and garden[loss.shaded].owner == "ann"
  )
}

test "the report names the shoots to prune, and pruning them brings the light back" {
  var garden = new_garden()
  _ = play(edit garden, "bo", "plant tree j9")
  pass_hours(edit garden, 3 * hours_per_day)
  _ = play(edit garden, "ann", "plant fern j11")
  expect play(edit garden, "ann", "shade 2").trim_end() == """
    If nothing grows, this is the light that you'll lose in the next 2 days:
    whose        shades your  units  with these shoots (units)
    bo's tree 1  fern 2       2      10(2)
    """
  expect play(edit garden, "bo", "shade").contains("nobody's leaves will shade yours")

  _ = play(edit garden, "bo", "prune 1 10")
  expect play(edit garden, "ann", "shade 2")
    == "If nothing grows, nobody's leaves will shade yours in the next 2 days."
  expect play(edit garden, "ann", each("shade 0", "shade 29")) fails :usage(_)
}
