// Works out the rows for one piece of a rule's hull. Most rules are planned as a single piece.

import ./counts { Count, capped }
import ./covers { PricedField, capped_size_of, choose_covers, promising_holes }
import ./holes { Blocker, Hole, holes_in }
import ./later { Later }
import ./prefixes { Prefix }
import ./prices { few_holes, price_holes }
import ./rows { Region, combination_count, is_covered, is_within, product_of_sizes }
import ./runs { Run, loosened, runs_are_valid_if_rows_are }
import ./tags { Tag, has_tags }
import ./values { ValueSet, in_sets }

// A rule with many holes may untie this many later rows for each, so the time for that follows its
// own size. They're shared out among the bundles, as if there were at least a few.
const loose_rows_per_hole = 32
const few_bundles = 4

// Later rows that are evenly spread over a piece's holes outweigh all that blocking could save,
// once there are as many as in its plain expansion. A sample has a few times that, or a small share
// of the rows if that's more. It's no use if it has over half of them.
const sampled_rows_per_plain_row = 2
const rows_per_sampled_row = 16

// The shape of a piece's rows. First come those that block the holes, and then there's one for each
// combination of the fields' prefixes. None are listed yet, since there may be too many. A plain
// layout has no holes, and so needs no blocker.
pub data Layout { choices: List<List<Prefix>>, holes: List<Hole> = [], blocker: Blocker? = none }

// A layout with an estimate of each hole's price, which is never too low. Sketches are compared,
// and only the winners are counted.
pub data Sketch { layout: Layout, estimates: List<Count> = [] }

// A layout with each hole's exact price, so that its rows can be listed.
pub data Piece { layout: Layout, prices: List<Count> = [] }

pub spec fn Layout.blocks(self, tags: [Tag], key: [u64]) -> Bool {
  @blocker is some(blocker) and blocker.blocks(@holes, tags, key)
}

// The outcome that the blocking rows give a key that they block.
pub spec fn Layout.later_outcome(self, tags: [Tag], key: [u64]) -> Int? {
  if @blocker is some(blocker) { blocker.later.outcome(tags, key) } else { none }
}

pub spec fn Layout.is_inside(self, outer: [Prefix]) -> Bool {
  (if @blocker is some(blocker) { blocker.hull.is_inside(outer) })
    and @choices.size == outer.size
    and every field in 0..outer.size {
      every prefix in @choices[field] { outer[field].contains(prefix) }
    }
}

pub spec fn Layout.can_count(self, field_count: Int, tags: [Tag]) -> Bool {
  @choices.size == field_count
    and if @blocker is some(blocker) {
      blocker.can_block(@holes, tags) and blocker.hull.prefixes.size == field_count
    } else {
      @holes.is_empty()
    }
}

// The layout stays inside the hull. It only blocks keys that aren't in the sets, and gives them
// their later outcomes, and any other key that it matches is in the sets.
pub spec fn Layout.is_sound(
  self,
  sets: [ValueSet],
  rule: Int,
  hull: Region,
  later: Later,
  tags: [Tag],
) -> Bool {
  @can_count(sets.size, tags)
    and @is_inside(hull.prefixes)
    and (if @blocker is some(blocker) { blocker.rule == rule })
    and every key: List<u64> {
      if @blocks(tags, key) {
        hull.holds(tags, key)
          and not in_sets(sets, key)
          and @later_outcome(tags, key) == later.outcome(tags, key)
      } else if is_covered(@choices, key) and has_tags(tags, hull.tags, key) {
        in_sets(sets, key)
      }
    }
}

pub spec fn Layout.covers(self, sets: [ValueSet], prefixes: [Prefix]) -> Bool {
  every key: List<u64> {
    if is_within(prefixes, key) and in_sets(sets, key) { is_covered(@choices, key) }
  }
}

pub spec fn Layout.is_plain(self, sets: [ValueSet], prefixes: [Prefix]) -> Bool {
  identical(self, Layout { choices: @choices }) and @is_inside(prefixes) and every key: List<u64> {
    is_covered(@choices, key) == (is_within(prefixes, key) and in_sets(sets, key))
  }
}

pub spec fn Piece.row_count(self) -> Int { @prices.sum() + product_of_sizes(@layout.choices) }

pub spec fn Piece.can_list(self, field_count: Int, rule: Int, tags: [Tag]) -> Bool {
  @layout.can_count(field_count, tags)
    and if @layout.blocker is some(blocker) {
      blocker.can_list(@layout.holes, @prices, tags) and blocker.rule == rule
    } else {
      @prices.is_empty()
    }
}

// Returns the number of rows if the holes have these prices, or none if that's too many for an Int.
pub fn Layout.size_with(self, prices: [Count]) -> Count? {
  spec row_count = prices.sum() + product_of_sizes(@choices)

  claim if result is some(size) { size == row_count } else { row_count > Int.max_value() }

  var size: Count = try combination_count(@choices)
  for price in prices { size = try size.checked_add(price) }
  size
}

pub fn Sketch.size(self) -> Count? { @layout.size_with(@estimates) }

pub fn Piece.size(self) -> Count? {
  claim if result is some(size) { size == @row_count() } else { @row_count() > Int.max_value() }

  @layout.size_with(@prices)
}

// Finds each hole's exact price. No hole's rows are counted past the limit.
pub fn Sketch.counted(self, tags: [Tag], limit: Count) -> Piece {
  proved require @layout.can_count(@layout.choices.size, tags)
  claim if @layout.blocker is some(blocker) {
    identical(result.layout, Layout { ..@layout, blocker: Blocker { ..blocker, limit } })
      and result.prices.size == @layout.holes.size
      and Blocker { ..blocker, limit }.has_priced(@layout.holes, result.prices, tags)
  } else {
    identical(result, Piece { layout: @layout })
  }

  var piece = Piece { layout: @layout }
  if edit piece.layout.blocker is some(blocker) {
    blocker.limit = limit
    piece.prices = blocker.prices_of(@layout.holes, tags)
  }

  piece
}

// What there is to weigh in a piece: its plain prefixes, each field's promising holes, and the
// later rows that matter in its hull. Only the `hopeful` holes are priced, since a sample of the
// rows has ruled out the others. `sifted` counts the runs that were searched for hidden ones.
pub data Survey {
  hull: Region,
  plain: Layout,
  holes: List<List<Prefix>>,
  hopeful: List<List<Prefix>>,
  later: Later = Later {},
  sifted: Size = 0,
}

pub spec fn Survey.is_valid(self, field_count: Int, tags: [Tag]) -> Bool {
  @hull.prefixes.size == @holes.size == @hopeful.size == @plain.choices.size == field_count
    and @later.suits(@hull, tags)
}

pub spec fn Survey.is_of(self, sets: [ValueSet], tags: [Tag]) -> Bool {
  @is_valid(sets.size, tags) and @plain.is_plain(sets, @hull.prefixes)
}

// The survey has no later rows until it's given them by `face`.
pub fn Survey.of(sets: [ValueSet], take hull: Region, take plain: Layout) -> Survey {
  proved require sets.size == hull.prefixes.size == plain.choices.size
  claim identical(result, Survey {
    hull: old hull,
    plain: old plain,
    holes: result.holes,
    hopeful: result.holes,
  })

  claim result.holes.size == sets.size

  holes = promising_holes(sets, hull.prefixes, plain.choices)
  Survey { hull, plain, holes, hopeful: holes }
}

pub fn Survey.is_promising(self) -> Bool { @holes.any(each => not each.is_empty()) }

pub fn Survey.is_long(self, field: Size) -> Bool {
  proved require field < @holes.size

  @holes[field].size > few_holes
}

// Keeps the later rows that matter in the hull.
pub fn Survey.face(edit self, later: Later, tags: [Tag]) {
  proved require later.suits(@hull, tags)
  claim identical(self, Survey { ..old self, later: @later })
  claim @later.suits(@hull, tags) and @later.agrees_with(later, @hull, tags)

  @later = later.within(@hull, tags)

  hole_count = @holes.map(each => each.size).max() else 0
  if hole_count <= few_holes { return }

  // The prices of many holes are estimated by counting runs, so those should be single rows where
  // there's time for that.
  bundle_count = @later.runs.count(run => run.size() > 1)
  if bundle_count == 0 { return }

  runs = loosened(@later.runs, hole_count * loose_rows_per_hole / max(bundle_count, few_bundles))
  proof runs_are_valid_if_rows_are(@later.runs, @hull.prefixes.size, tags)
  @later = Later { runs, fallback: @later.fallback }
}

// Returns the first of the later rows, and any others that might hold all of a hole in this field.
// The rest could only make its holes dearer. It's none unless the piece has a long list, and many
// more rows than these.
pub fn Survey.sample(self, field: Size, tags: [Tag]) -> Later? {
  proved require @is_valid(@holes.size, tags) and field < @holes.size
  claim if result is some(later) { later.suits(@hull, tags) }

  if @holes[field].is_empty() or @holes.all(each => each.size <= few_holes) { return none }

  total = @later.capped_size()
  wanted = max(
    (try @plain.size_with([])).saturating_mul(sampled_rows_per_plain_row),
    total / rows_per_sampled_row,
  )

  if wanted > total / 2 { return none }

  var runs = List<Run>(), sampled: Count = 0
  for run in @later.runs {
    if sampled >= wanted and not run.may_span_all_but(field, @hull) { continue }

    runs.push(run)
    sampled = sampled.saturating_add(run.size())
    if sampled > total / 2 { return none }
  }

  Later { runs, fallback: @later.fallback }
}

// Rules out the holes that a sample shows to be too dear. The holes in a group of addresses are
// usually full of later rules' addresses, and the first few rules are enough to tell.
pub fn Survey.narrowed(take self, sets: [ValueSet], tags: [Tag]) -> Survey {
  proved require @is_valid(sets.size, tags)
  claim identical(result.hull, old @hull) and identical(result.plain, old @plain)
  claim identical(result.holes, old @holes) and result.is_valid(sets.size, tags)
  claim result.later.agrees_with(old @later, result.hull, tags)

  for field, set in sets {
    sample = @sample(field, tags) else continue
    @hopeful[field] = @hopeful_before(sample, field, set, tags)
  }

  // An estimate mustn't count hidden rows.
  if sets.size.any_below(field => @is_long(field) and not @hopeful[field].is_empty()) {
    @sifted = @later.runs.size
    @later = @later.without_hidden(@hull, tags).within(@hull, tags)
  }

  self
}

// Returns the field's holes that would be worth blocking if these were all of the later rows.
fn Survey.hopeful_before(
  self,
  sample: Later,
  field: Size,
  set: ValueSet,
  tags: [Tag],
) -> List<Prefix> {
  proved require @is_valid(@holes.size, tags) and field < @holes.size and sample.suits(@hull, tags)

  limit = capped(@plain.size_with([]))
  blocker = Blocker { hull: @hull, later: sample.without_hidden(@hull, tags), limit }
  prices = price_holes(blocker, field, @holes[field], @is_long(field), tags)
  PricedField { set, hull: @hull.prefixes[field], prices, otherwise: limit }.holes_worth_blocking(
    limit / max(@plain.choices[field].size, 1)
  )
}

// Returns the sketch that looks shortest, if it's under the limit.
pub fn Survey.sketch(self, sets: [ValueSet], rule: Size, tags: [Tag], limit: Count) -> Sketch? {
  proved require @is_of(sets, tags)
  claim if result is some(sketch) {
    sketch.layout.is_sound(sets, rule, @hull, @later, tags)
      and sketch.layout.covers(sets, @hull.prefixes)
  }

  claim if result is some(sketch) { @is_promising() or sketch.layout.blocker is none }

  if @plain.size_with([]) is some(size) and size < limit {
    return @sketch_with_holes(sets, rule, tags, size) else Sketch { layout: @plain }
  }

  @sketch_with_holes(sets, rule, tags, limit)
}

// Does the same for a part of the hull.
pub fn Survey.sketch_part(
  self,
  prefixes: [Prefix],
  sets: [ValueSet],
  rule: Size,
  tags: [Tag],
  limit: Count,
) -> Sketch? {
  proved require @is_valid(sets.size, tags) and prefixes.size == sets.size
  proved require every field, prefix in prefixes { @hull.prefixes[field].contains(prefix) }
  claim if result is some(sketch) {
    sketch.layout.is_sound(sets, rule, @hull, @later, tags) and sketch.layout.covers(sets, prefixes)
  }

  @part(prefixes, sets, tags).narrowed(sets, tags).sketch(sets, rule, tags, limit)
}

// Returns the survey of a part of the hull. It only has later rows if it has promising holes.
pub fn Survey.part(self, prefixes: [Prefix], sets: [ValueSet], tags: [Tag]) -> Survey {
  proved require @is_valid(sets.size, tags) and prefixes.size == sets.size
  claim result.is_of(sets, tags) and identical(result.hull, Region { prefixes, tags: @hull.tags })
  claim if result.is_promising() { result.later.agrees_with(@later, result.hull, tags) }

  choices = List.filled_by(sets.size, field => sets[field].prefixes_in(prefixes[field]))
  var part = Survey.of(sets, Region { prefixes, tags: @hull.tags }, Layout { choices })
  if part.is_promising() { part.face(@later, tags) }
  part
}

fn Survey.sketch_with_holes(
  self,
  sets: [ValueSet],
  rule: Size,
  tags: [Tag],
  limit: Count,
) -> Sketch? {
  proved require @is_valid(sets.size, tags)
  claim if result is some(sketch) {
    @is_promising()
      and sketch.layout.is_sound(sets, rule, @hull, @later, tags)
      and sketch.layout.covers(sets, @hull.prefixes)
  }

  if not @is_promising() { return none }

  blocker = Blocker { hull: @hull, later: @later, rule, limit }
  fields = List.filled_by(sets.size, field => {
    prices = price_holes(blocker, field, @hopeful[field], @is_long(field), tags)
    PricedField { set: sets[field], hull: @hull.prefixes[field], prices, otherwise: limit }
  })

  covers = choose_covers(fields)
  if capped_size_of(covers) >= limit { return none }

  choices = covers.map(cover => cover.prefixes)
  holes = holes_in(choices, sets)
  estimates = holes.map(hole => fields[hole.field].price_of(hole.prefix))
  Sketch { layout: Layout { choices, holes, blocker }, estimates }
}
