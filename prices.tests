import random
import ./fixtures { set_between }
import ./rows { Region, Row }
import ./runs { runs_of }
import ./values { Range, ValueSet }

fn random_prefix(edit rng: random.Rng) -> Prefix {
  low = u64(rng.below(1 << 12))
  Prefix.around(low, low ^ u64(rng.below(1 << rng.below(13))))
}

const whole = Prefix { low: 0, high: (1 << 12) - 1 }

// There's a tag for each of the two fields.
fn two_tags() -> List<Tag> {
  List.filled_by(2, field => Tag { field, set: set_between(99, 999) })
}

// Many of the rows span a field, and some hold the whole hull.
fn random_rows(edit rng: random.Rng, row_count: Size) -> List<Row> {
  List.filled_by(row_count, _ => {
    prefixes =
      List.filled_by(2, _ => if rng.below(9) == 0 { whole } else { random_prefix(edit rng) })
    tags: List<Size> = if rng.below(5) == 0 { [rng.below(2)] } else { [] }
    outcome = if rng.below(9) == 0 { none } else { rng.below(2) }
    Row { region: Region { prefixes, tags }, outcome, rule: 1 }
  })
}

// Returns each hole's price, with the number of rows that it really takes.
fn prices_and_sizes(edit rng: random.Rng, rows: [Row]) -> List<(Count, Count)> {
  later = Later { runs: runs_of(rows) }
  blocker = Blocker { hull: Region { prefixes: [whole, whole] }, later, limit: Int.max_value() }
  set = ValueSet.of(List.filled_by(64, n => {
    value = u64(64 * n + rng.below(64))
    Range { low: value, high: value }
  }))

  prices = price_holes(blocker, 0, set.holes_in(whole), true, two_tags())
  expect prices.size > few_holes
  prices.map((prefix, price) => (price, blocker.price_of(Hole { field: 0, prefix }, two_tags())))
}

test "a list's holes have their exact prices in front of a few rows" (seed: u64) {
  var rng = random.new(seed)
  rows = random_rows(edit rng, rng.below(few_rows + 1))
  expect prices_and_sizes(edit rng, rows).all(((price, size)) => price == size)
}

test "a hole's price is never too low, even if it's only estimated" (seed: u64) {
  var rng = random.new(seed)
  var rows = random_rows(edit rng, 100)
  for n in u64(0)..u64(few_rows + 9) {
    region = Region { prefixes: [whole, Prefix { low: n, high: n }] }
    rows.insert(rng.below(40), Row { region, outcome: rng.below(2), rule: 1 })
  }

  expect prices_and_sizes(edit rng, rows).all(((price, size)) => price >= size)
}
