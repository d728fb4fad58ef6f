// Adding gardeners, and finding them.
part of state

const max_gardeners = 100_000

pub fn State.add_gardener(edit self, name: Name, password_hash: Str) {
  claim succeeds == (not (old @gardeners).has(name) and (old @gardeners).size() < 100_000)
  claim if succeeds { @gardeners.row(name)?.password_hash == password_hash }
  claim identical(@plants, old @plants)

  if @gardeners.has(name) { fail Refusal.name_taken }
  if @gardeners.size() >= max_gardeners { fail Refusal.too_many_gardeners }
  @gardeners.insert(name, Gardener { password_hash })
}

fn State.gardener(self, name: Name) -> Gardener {
  @gardeners.get(name) else fail Refusal.no_such_gardener
}

pub fn State.check_gardener(self, name: Name) { _ = @gardener(name) }
