import ./fixtures { set_between }

// A field whose holes all have the same price.
fn priced(low: u64, high: u64, price: Count) -> PricedField {
  set = set_between(low, high)
  hull = set.hull() else panic("the set isn't empty")
  PricedField {
    set,
    hull,
    prices: Map.of(set.complement().prefixes_in(hull), hole => (hole, price)),
  }
}

// Returns each field's number of prefixes, and its price.
fn chosen(fields: [PricedField]) -> List<(Int, Int)> {
  choose_covers(fields).map(cover => (cover.prefixes.size, cover.price))
}

fn promising(ranges: [(u64, u64)]) -> List<List<u64>> {
  sets = ranges.map(((low, high)) => set_between(low, high))
  hull = sets.map(set => set.hull() else panic("no set is empty"))
  promising_holes(sets, hull, sets.map(set => set.prefixes()))
    .map(holes => holes.map(hole => hole.low))
}

test "a hole is only promising if blocking it could save a row" {
  expect promising([(1, 254)]) == [[0, 255]]
  expect promising([(3, 4)]) == [[]]
  expect promising([(3, 4), (1, 254)]) == [[0, 2, 5, 6], [0, 255]]
}

test "the fewest rows are those with every hole at one row" {
  sets = List.filled(2, set_between(1, 254))
  expect fewest_rows(sets, List.filled(2, Prefix { low: 0, high: 255 })) == 5
}

test "holes are blocked only while that's cheaper than expanding around them" {
  expect chosen([priced(1, 254, 1)]) == [(1, 2)]
  expect chosen([priced(1, 254, 7)]) == [(14, 0)]
}

test "one end of a range can be blocked and the other expanded" {
  expect chosen([priced(1, 128, 1)]) == [(2, 1)]
}

test "a hole that's too dear for one field pays off when the fields multiply" {
  expect chosen([priced(1, 254, 9), priced(1, 254, 8)]) == [(14, 0), (1, 16)]
}

test "the field with the dearer holes is the one that's expanded" {
  expect chosen([priced(1, 254, 10), priced(1, 254, 80)]) == [(1, 20), (14, 0)]
}

test "prices that add up to more than an Int can hold don't stop the search" {
  expect chosen([priced(1, 254, Int.max_value())]) == [(14, 0)]
}
