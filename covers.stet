// Chooses the prefixes that a rule matches in each field.
//
// A prefix may take in values that the rule doesn't accept, if those holes are blocked first. A
// rule's rows are then the sum of its fields' blocking rows, plus the product of their prefixes. A
// hole's *price* is the number of rows that it takes to block it.

import ./counts { Count, capped_sum }
import ./prefixes { Prefix }
import ./tolls { most_rounds, steps_per_prefix, steps_per_prefix_per_round }
import ./values { ValueSet, in_prefixes }
import ./work { Work }

// One field of a rule, with the number of rows that it takes to block the holes in its hull. A hole
// that isn't listed has the price `otherwise`, and by default is too dear to block.
pub data PricedField {
  set: ValueSet,
  hull: Prefix,
  prices: Map<Prefix, Count>,
  otherwise: Count = Int.max_value(),
}

// Prefixes that hold all of a field's values, and the price of blocking the holes in them.
pub data Cover { prefixes: List<Prefix>, price: Count }

// What a cover adds to a rule: its prefixes multiply the rows, and its blocking rows add to them.
pub data CoverCost { prefixes: Size, blocking_rows: Count }

// The cover has all of the set's values in `outer`, and doesn't reach outside it.
pub spec fn Cover.is_cover_of(self, set: ValueSet, outer: Prefix) -> Bool {
  (every prefix in @prefixes { outer.contains(prefix) }) and every value: u64 {
    if in_prefixes(@prefixes, value) {
      outer.has(value)
    } else {
      not (outer.has(value) and set.has(value))
    }
  }
}

pub fn PricedField.price_of(self, hole: Prefix) -> Count { @prices.get(hole) else @otherwise }

// Returns each field's holes that could be worth blocking, in order. The others wouldn't be, even
// if each took just one row and the other fields all had their `plain` prefixes. That rules out
// nearly all of the holes in a list of addresses, without a look at the later rows.
pub fn promising_holes(
  sets: [ValueSet],
  hull: [Prefix],
  plain: [List<Prefix>],
) -> List<List<Prefix>> {
  proved require sets.size == hull.size == plain.size
  claim result.size == sets.size

  var product: Count = 1
  for prefixes in plain { product = product.saturating_mul(prefixes.size) }

  List.filled_by(sets.size, field => {
    at_best = PricedField { set: sets[field], hull: hull[field], prices: Map(), otherwise: 1 }
    at_best.holes_worth_blocking(product / max(plain[field].size, 1))
  })
}

// Returns the holes in the cheapest cover. A lower weight or higher prices would add no others.
pub fn PricedField.holes_worth_blocking(self, weight: Count) -> List<Prefix> {
  @cheapest_cover(weight).prefixes.flat_map(prefix => @set.holes_in(prefix))
}

// Returns the rows that a rule would take if each of its holes took just one.
pub fn fewest_rows(sets: [ValueSet], hull: [Prefix]) -> Count {
  proved require sets.size == hull.size

  capped_size_of(choose_covers(List.filled_by(sets.size, field => {
    PricedField { set: sets[field], hull: hull[field], prices: Map(), otherwise: 1 }
  })))
}

// Starts with one prefix for each field, and keeps making whichever change to one field saves the
// most rows. Starting there, and not from the plain expansion, keeps the products small.
pub fn choose_covers(fields: [PricedField]) -> List<Cover> {
  claim never panics except ["deep recursion"]
  claim terminates
  claim result.size == fields.size
  claim every at, field in fields { result[at].is_cover_of(field.set, field.hull) }

  var covers = fields.map(field => {
    prices = field.set.holes_in(field.hull).map(hole => field.price_of(hole))
    Cover { prefixes: [field.hull], price: capped_sum(prices) }
  })

  loop {
    decreases capped_size_of(covers)

    product = product_of(covers)
    var best: (Size, Cover)? = none, best_saving = 0
    for at, field in fields {
      invariant if best is some(found) {
        found.0 < fields.size and found.1.is_cover_of(fields[found.0].set, fields[found.0].hull)
      }

      weight = product / max(covers[at].prefixes.size, 1)
      cover = field.cheapest_cover(weight)
      saving = covers[at].cost().capped_rows(weight) - cover.cost().capped_rows(weight)
      if saving > best_saving {
        best = (at, cover)
        best_saving = saving
      }
    }

    (at, cover) = best else return covers
    before = capped_size_of(covers)
    covers[at] = cover

    // A saving is always real, unless the counts have saturated.
    if capped_size_of(covers) >= before { return covers }
  }
}

// `prefix_counts` has how many prefixes and holes are weighed in each field, and `plain` has the
// fields' plain prefixes.
pub fn pay_to_choose_covers(prefix_counts: [Count], plain: [List<Prefix>], edit work: Work) {
  claim if not work.is_limited { succeeds }

  if not work.is_limited { return }

  rounds = min(plain.count(prefixes => prefixes.size > 1), most_rounds)
  work.spend(capped_sum(prefix_counts), steps_per_prefix + steps_per_prefix_per_round * rounds)
}

// The counts in this search saturate. They only guide it, since any cover gives a correct table,
// and a plan's rows are counted again exactly.
pub fn capped_size_of(covers: [Cover]) -> Count {
  product_of(covers).saturating_add(capped_sum(covers.map(cover => cover.price)))
}

fn product_of(covers: [Cover]) -> Count {
  var product: Count = 1
  for cover in covers { product = product.saturating_mul(cover.prefixes.size) }
  product
}

pub fn Cover.cost(self) -> CoverCost {
  CoverCost { prefixes: @prefixes.size, blocking_rows: @price }
}

// `weight` is the number of rows that each prefix takes, once it's combined with the other fields.
pub fn CoverCost.capped_rows(self, weight: Count) -> Count {
  weight.saturating_mul(@prefixes).saturating_add(@blocking_rows)
}

pub fn PricedField.cheapest_cover(self, weight: Count) -> Cover {
  cheapest_cover_in(self, @hull, weight).0
}

// Returns the cheapest cover of the field's values in `outer`, and the price of all its holes.
fn cheapest_cover_in(field: PricedField, outer: Prefix, weight: Count) -> (Cover, Count) {
  decreases outer.high - outer.low
  claim result.0.is_cover_of(field.set, outer)

  match field.set.overlap(outer) {
    :nothing => (Cover { prefixes: [], price: 0 }, field.price_of(outer))
    :all_of_it => (Cover { prefixes: [outer], price: 0 }, 0)
    :some_of_it => {
      (lower_half, upper_half) = outer.halves()

      // allow(deep-input): each level halves the prefix, so there are at most 65.
      (lower, lower_holes) = cheapest_cover_in(field, lower_half, weight)
      (upper, upper_holes) = cheapest_cover_in(field, upper_half, weight)
      all_holes = lower_holes.saturating_add(upper_holes)
      whole = Cover { prefixes: [outer], price: all_holes }
      split = Cover {
        prefixes: lower.prefixes + upper.prefixes,
        price: lower.price.saturating_add(upper.price),
      }

      is_whole_cheaper = whole.cost().capped_rows(weight) < split.cost().capped_rows(weight)
      (if is_whole_cheaper { whole } else { split }, all_holes)
    }
  }
}
