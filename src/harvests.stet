// How much fruit each gardener has picked.
import server/store
import ./names { Name }

// A gardener who has picked none has no row.
type Counts = store.Table<Name, Size>

pub type Harvests {
  pub readonly this_year: Counts = store.Table(),
  pub readonly all_years: Counts = store.Table(),
}

pub Harvests is store.Tables

pub fn Harvests.new() -> Harvests { Harvests {} }

pub fn Harvests.fruit_this_year(self, gardener: Name) -> Size { @this_year.get(gardener) else 0 }
pub fn Harvests.all_fruit(self, gardener: Name) -> Size { @all_years.get(gardener) else 0 }

pub fn Harvests.add(edit self, gardener: Name, fruit: Size) {
  proved require fruit > 0

  @this_year.put(gardener, @fruit_this_year(gardener) + fruit)
  @all_years.put(gardener, @all_fruit(gardener) + fruit)
}

// The most fruit that anyone has picked this year, and all who picked that much, alphabetically.
pub fn Harvests.best(self) -> (Size, List<Name>)? {
  counts = @this_year.all().to_list()
  most = try counts.map(((_, fruit)) => fruit).max()
  (most, counts.filter(((_, fruit)) => fruit == most).map(((gardener, _)) => gardener))
}

pub fn Harvests.start_year(edit self) { @this_year.clear() }
