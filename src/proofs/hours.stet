part of hours

proof fn steps_make_an_hour(
  before: Plant,
  lit: Plant,
  grown: Plant,
  after: Plant,
  units: Int,
  hour: Hour,
) {
  require plants.has_caught(before, lit, units) and growth.is_fair_growth(lit, grown)
  require plants.has_slept(grown, after, if hour % 9 == 8 { 1 } else { 0 })
  claim has_lived(before, after, units, hour)
}

proof fn same_shoots_stay_in_place(before: [Plant], after: [Plant]) {
  require after.size == before.size
  require every i in 0..after.size { plants.has_same_shoots(before[i], after[i]) }
  claim if canopy.is_in_air(before) { canopy.is_in_air(after) }
  claim if canopy.is_apart(before) { canopy.is_apart(after) }
}
