// How much fruit each gardener has picked.
import server/store
import ./names { Name }

// A gardener who has picked none has no row.
type Counts = store.Table<Name, Size>

pub type Harvests {
  pub readonly this_year: Counts = store.Table(),
  pub readonly all_years: Counts = store.Table(),
}

pub Harvests is store.Tables

pub fn Harvests.new() -> Harvests { Harvests {} }

pub fn Harvests.fruit_this_year(self, gardener: Name) -> Size { @this_year.get(gardener) else 0 }
pub fn Harvests.all_fruit(self, gardener: Name) -> Size { @all_years.get(gardener) else 0 }

pub fn Harvests.add(edit self, gardener: Name, fruit: Size) {
  proved require fruit > 0
  claim @has_added(old self, gardener, fruit)

  @this_year.put(gardener, @fruit_this_year(gardener) + fruit)
  @all_years.put(gardener, @all_fruit(gardener) + fruit)
}

// Both of that gardener's counts have gone up by that much, and nobody else's have changed.
pub spec fn Harvests.has_added(self, before: Harvests, gardener: Name, fruit: Int) -> Bool {
  every name: Name {
    added = if name == gardener { fruit } else { 0 }
    (@this_year.row(name) else 0) == (before.this_year.row(name) else 0) + added
      and (@all_years.row(name) else 0) == (before.all_years.row(name) else 0) + added
  }
}

// The most fruit that anyone has picked this year, and all who picked that much, alphabetically.
pub fn Harvests.best(self) -> (Size, List<Name>)? {
  claim (result is none) == every name: Name { @this_year.row(name) is none }
  claim if result is some((most, gardeners)) {
    not gardeners.is_empty() and every name: Name {
      (@this_year.row(name) else 0) <= most
        and gardeners.has(name) == (@this_year.row(name) == most)
    }
  }

  counts = @this_year.all().to_list()
  most = try counts.map(((_, fruit)) => fruit).max()
  (most, counts.filter(((_, fruit)) => fruit == most).map(((gardener, _)) => gardener))
}

pub fn Harvests.start_year(edit self) { @this_year.clear() }
