// The almanac's other half: whose leaves take light that would have been a gardener's.
import unicode
import ./calendar { Hour, days_per_year, hours_per_day }
import ./canopy { Canopy, Leaf }
import ./names { Name }
import ./plants { Plant, ShootId }
import ./state { State }
import ./sun { Ray }

const max_shoots_named = 8

pub type Days = Int where 1 <= it <= days_per_year

// One ray that a neighbor's leaf absorbs, on its way to one of the gardener's.
data Shadow { caster: Leaf, shaded: Leaf }

// `own` is the gardener's part of `leaves`.
fn shadow(ray: Ray, leaves: Canopy, own: Canopy) -> Shadow? {
  proved require every cell, _ in own { leaves.has(cell) }

  // There's one just when the gardener would get the ray if nobody else grew here, and doesn't.
  claim (result is not none) == (own.has(ray.landing(own)) and not own.has(ray.landing(leaves)))

  // The blame goes to the leaf that absorbs it, which is higher up the same ray.
  claim if result is some(found) {
    leaves.get(ray.landing(leaves)) == found.caster
      and own.get(ray.landing(own)) == found.shaded
      and ray.landing(leaves).level > ray.landing(own).level
  }

  shaded = try own.get(ray.landing(own))
  landing = ray.landing(leaves)
  if own.has(landing) { return none }
  Shadow { caster: leaves[landing], shaded }
}

// What one plant takes from another, and how much each of its shoots takes. The plants are given by
// their positions in the garden's list.
data Loss { caster: Size, shaded: Size, units_by_shoot: Map<ShootId, Int> }

fn Loss.units(self) -> Int { @units_by_shoot.values().sum() }

// Returns the largest first.
fn losses(living: [Plant], gardener: Name, from: Hour, hours: Size) -> List<Loss> {
  // It blames only the neighbors, and only for the gardener's own plants.
  claim every loss in result { is_to_neighbor(loss, living, gardener) }

  claim every i in 1..result.size {
    result[i - 1].units_by_shoot.values().sum() >= result[i].units_by_shoot.values().sum()
  }

  var leaves = canopy.of(living)
  var own = leaves.filter((_, leaf) => living[leaf.plant].owner == gardener)
  var found = Map<(Size, Size), Loss>()
  for hour in from..from + hours {
    invariant every cell, leaf in leaves {
      leaf.plant < living.size
        and own.get(cell) == if living[leaf.plant].owner == gardener { some(leaf) } else { none }
    }

    invariant every cell, _ in own { leaves.has(cell) }
    invariant every _, loss in found { is_to_neighbor(loss, living, gardener) }

    for ray in sun.rays(hour) {
      invariant every _, loss in found { is_to_neighbor(loss, living, gardener) }

      Shadow { caster, shaded } = shadow(ray, leaves, own) else continue
      nothing_yet = Loss { caster: caster.plant, shaded: shaded.plant, units_by_shoot: Map() }
      edit loss = found.get_or_insert((caster.plant, shaded.plant), nothing_yet)
      loss.units_by_shoot.increment(caster.shoot)
    }

    // A plant that has died of old age neither takes light nor loses any.
    if calendar.hour_of_day(hour + 1) == 0 {
      nights = (hour + 1) / hours_per_day - from / hours_per_day
      leaves.retain((_, leaf) => living[leaf.plant].nights_left() > nights)
      own = leaves.filter((_, leaf) => living[leaf.plant].owner == gardener)
    }
  }

  found.values().sorted_by(loss => -loss.units())
}

spec fn is_to_neighbor(loss: Loss, living: [Plant], gardener: Name) -> Bool {
  living.get(loss.shaded)?.owner == gardener
    and living.get(loss.caster) is some(caster)
    and caster.owner != gardener
}

pub fn report(garden: State, gardener: Name, days: Days) -> Text {
  ids = garden.plants.all().keys()
  living = garden.all_plants()
  found = losses(living, gardener, garden.hour, days * hours_per_day)
  period = if days == 1 { "the next day" } else { "the next {days} days" }
  if found.is_empty() {
    return "If nothing grows, nobody's leaves will shade yours in {period}."
  }

  var rows: List<List<Text>> = [["whose", "shades your", "units", "with these shoots (units)"]]
  for loss in found {
    rows.push([
      living[loss.caster].title(ids[loss.caster]),
      living[loss.shaded].short_name(ids[loss.shaded]),
      "{loss.units()}",
      worst_shoots(loss),
    ])
  }

  "If nothing grows, this is the light that you'll lose in {period}:\n{unicode.format_table(rows, [])}"
}

fn worst_shoots(loss: Loss) -> Text {
  ranked = loss.units_by_shoot.entry_list().sorted_by(it => (-it.value, it.key))
  named = ranked.first_items(max_shoots_named).map(it => "{it.key}({it.value})").join(" ")
  others = ranked.size - max_shoots_named
  if others > 0 { "{named} and {others} more" } else { named }
}
