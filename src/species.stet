// The kinds of plant.

type Small = Int where 0 <= it <= 100

// `cost` is the energy that one shoot takes. A plant stays within `spread` cells of its root, as
// seen from above, and within `rise` levels over it and `droop` under it.
pub table Species | cost: Small | max_shoots: Small | spread: Small | rise: Small | droop: Small {
  fern            | 3           | 12                | 2             | 2           | 1
  vine            | 5           | 30                | 7             | 8           | 8
  tree            | 8           | 36                | 4             | 10          | 0
}

// A seed holds enough for three shoots.
pub fn Species.seed_energy(self) -> Size { 3 * @cost }

// Light that's caught once a plant has this much is wasted.
pub fn Species.max_energy(self) -> Size { 12 * @cost }

// A fruit takes a whole store.
pub fn Species.fruit_cost(self) -> Size { @max_energy() }

// A plant dies of old age on this night of its life.
pub table Species.life(self) -> Size {
  :fern => 56
  :vine => 84
  :tree => 112
}
