// Works out the sketch for one piece of a rule's hull, by way of an outline, a survey and a
// shortlist. planning.stet says how these fit together.

import ./counts { Count, capped, capped_sum }
import ./covers { PricedField, capped_size_of, choose_covers, promising_holes }
import ./holes { Blocker, holes_in }
import ./later { Later }
import ./pieces { Layout, Sketch }
import ./prefixes { Prefix }
import ./prices { few_holes, pay_to_price_holes, price_holes }
import ./rows { Region }
import ./runs { Run, loosened, runs_are_valid_if_rows_are }
import ./tags { Tag }
import ./tolls { Chore, bytes_per_range, steps_per_prefix }
import ./values { ValueSet }
import ./work { Work }

// A rule with many holes may untie this many later rows for each, so the time for that follows its
// own size. They're shared out among the bundles, as if there were at least a few.
const loose_rows_per_hole = 32
const few_bundles = 4

// Later rows that are evenly spread over a piece's holes outweigh all that blocking could save,
// once there are as many as in its plain expansion. A sample has a few times that, or a small share
// of the rows if that's more. It's no use if it has over half of them.
const sampled_rows_per_plain_row = 2
const rows_per_sampled_row = 16

// What the rule alone says of a piece: its plain expansion, and for each field the holes that are
// *promising*, since they'd be worth blocking if that took just one row.
pub data Outline { hull: Region, plain: Layout, promising: List<List<Prefix>> }

// An outline, with the later rows that matter in its hull.
data Survey { outline: Outline, later: Later }

// An outline, with the promising holes that are still *hopeful* after a look at a sample of the
// later rows, and the rows to price them against.
pub data Shortlist { outline: Outline, hopeful: List<List<Prefix>>, later: Later }

pub spec fn Outline.is_valid(self) -> Bool {
  @hull.prefixes.size == @promising.size == @plain.choices.size
}

pub spec fn Outline.is_of(self, sets: [ValueSet]) -> Bool {
  @is_valid() and @field_count() == sets.size and @plain.is_plain(sets, @hull.prefixes)
}

spec fn Survey.is_valid(self, tags: [Tag]) -> Bool {
  @outline.is_valid() and @later.suits(@outline.hull, tags)
}

pub spec fn Shortlist.is_valid(self, tags: [Tag]) -> Bool {
  @outline.is_valid()
    and @hopeful.size == @outline.field_count()
    and @later.suits(@outline.hull, tags)
}

pub spec fn Shortlist.is_of(self, sets: [ValueSet], tags: [Tag]) -> Bool {
  @is_valid(tags) and @outline.is_of(sets)
}

pub fn Outline.of(sets: [ValueSet], take hull: Region, take plain: Layout) -> Outline {
  proved require sets.size == hull.prefixes.size == plain.choices.size
  claim identical(result.hull, old hull) and identical(result.plain, old plain)
  claim result.is_valid()

  promising = promising_holes(sets, hull.prefixes, plain.choices)
  Outline { hull, plain, promising }
}

// Pays for a rule's tags, its plain plans and its outline, and checks that there's memory to plan
// it. If there's a limit, it returns how many prefixes and holes each field has, for later tolls.
pub fn pay_to_outline(sets: [ValueSet], tags: [Tag], edit work: Work) -> List<Count> {
  claim if not work.is_limited { succeeds }
  claim if succeeds and work.is_limited { result.size == sets.size }

  if not work.is_limited { return [] }

  work.spend(tags.size + steps_per_prefix, sets.size + 1)
  work.borrow(capped_sum(sets.map(set => set.ranges.size)), bytes_per_range)
  prefix_counts: List<Count> = sets.map(set => prefixes_and_holes(set))
  work.spend(capped_sum(prefix_counts), steps_per_prefix)
  prefix_counts
}

fn prefixes_and_holes(set: ValueSet) -> Count {
  hull = set.hull() else return 0
  set.prefixes().size + set.holes_in(hull).size
}

// Returns the outline of a part of the hull.
pub fn Outline.part(self, prefixes: [Prefix], sets: [ValueSet]) -> Outline {
  proved require prefixes.size == sets.size
  claim result.is_of(sets) and identical(result.hull, Region { prefixes, tags: @hull.tags })

  choices = List.filled_by(sets.size, field => sets[field].prefixes_in(prefixes[field]))
  Outline.of(sets, Region { prefixes, tags: @hull.tags }, Layout { choices })
}

pub fn Outline.field_count(self) -> Size { @hull.prefixes.size }

pub fn Outline.plain_size(self) -> Count? { @plain.size_with([]) }

pub fn Outline.is_promising(self) -> Bool { @promising.any(holes => not holes.is_empty()) }

fn Outline.is_long(self, field: Size) -> Bool {
  proved require field < @promising.size

  @promising[field].size > few_holes
}

// Returns the sketch that blocks nothing, if it's under the limit.
pub fn Outline.plain_sketch(self, limit: Count) -> Sketch? {
  claim if result is some(sketch) { identical(sketch.layout, @plain) }

  if capped(@plain_size()) < limit { Sketch { layout: @plain } } else { none }
}

// Takes an outline through its survey to its shortlist, and pays for both.
pub fn Shortlist.of(
  take outline: Outline,
  later: Later,
  sets: [ValueSet],
  tags: [Tag],
  edit work: Work,
) -> Shortlist {
  proved require outline.is_of(sets) and later.suits(outline.hull, tags)
  claim if not work.is_limited { succeeds }
  claim if succeeds {
    result.is_of(sets, tags) and identical(result.outline, old outline)
  }

  claim if succeeds { result.later.agrees_with(later, result.outline.hull, tags) }

  var survey = Survey.of(outline, later, tags)
  survey.pay_to_find_hopeful_holes(tags, edit work)
  hopeful = survey.hopeful_holes(sets, tags)

  // A long list's prices are estimated by counting rows, which mustn't include hidden ones.
  if survey.outline.has_long_list_in(hopeful) {
    Chore.sift.pay(survey.later.runs.size, sets.size, edit work)
    survey.drop_hidden_rows(tags)
  }

  Chore.copy_out.pay(survey.later.runs.size, sets.size, edit work)
  Shortlist { outline: take survey.outline, hopeful, later: take survey.later }
}

fn Survey.of(take outline: Outline, later: Later, tags: [Tag]) -> Survey {
  proved require outline.is_valid() and later.suits(outline.hull, tags)
  claim identical(result.outline, old outline) and result.is_valid(tags)
  claim result.later.agrees_with(later, result.outline.hull, tags)

  near = later.within(outline.hull, tags)
  hole_count = outline.promising.map(holes => holes.size).max() else 0
  if hole_count <= few_holes { return Survey { outline, later: near } }

  // The prices of many holes are estimated by counting runs, so those should be single rows where
  // there's time for that.
  bundle_count = near.runs.count(run => run.size() > 1)
  if bundle_count == 0 { return Survey { outline, later: near } }

  runs = loosened(near.runs, hole_count * loose_rows_per_hole / max(bundle_count, few_bundles))
  proof runs_are_valid_if_rows_are(near.runs, outline.field_count(), tags)
  Survey { outline, later: Later { runs, fallback: near.fallback } }
}

fn Outline.has_long_list_in(self, hopeful: [List<Prefix>]) -> Bool {
  proved require hopeful.size == @promising.size

  hopeful.size.any_below(field => @is_long(field) and not hopeful[field].is_empty())
}

fn Survey.drop_hidden_rows(edit self, tags: [Tag]) {
  proved require @is_valid(tags)
  claim identical(@outline, old @outline) and @is_valid(tags)
  claim @later.agrees_with(old @later, @outline.hull, tags)

  @later = @later.without_hidden(@outline.hull, tags).within(@outline.hull, tags)
}

// Leaves out the holes that a sample shows to be too dear. The holes in a group of addresses are
// usually full of later rules' addresses, and the first few rules are enough to tell.
fn Survey.hopeful_holes(self, sets: [ValueSet], tags: [Tag]) -> List<List<Prefix>> {
  proved require @is_valid(tags) and sets.size == @outline.field_count()
  claim result.size == sets.size

  List.filled_by(sets.size, field => {
    sample = @sample(field, tags) else return @outline.promising[field]
    @outline.worth_blocking_before(sample, field, sets[field], tags)
  })
}

fn Survey.pay_to_find_hopeful_holes(self, tags: [Tag], edit work: Work) {
  proved require @is_valid(tags)
  claim if not work.is_limited { succeeds }

  if not work.is_limited { return }

  limit = capped(@outline.plain_size())
  for field, holes in @outline.promising {
    sample = @sample(field, tags) else continue
    Chore.compare_with_rule.pay(@later.runs.size, @outline.field_count(), edit work)
    Chore.sift.pay(sample.runs.size, @outline.field_count(), edit work)
    is_long = @outline.is_long(field)
    pay_to_price_holes(sample, @outline.hull, field, holes, is_long, limit, tags, edit work)
  }
}

// Returns the first of the later rows, and any others that might hold all of a hole in this field.
// The rest could only make its holes dearer. It's none unless the piece has a long list, and many
// more rows than these.
fn Survey.sample(self, field: Size, tags: [Tag]) -> Later? {
  proved require @is_valid(tags) and field < @outline.field_count()
  claim if result is some(later) { later.suits(@outline.hull, tags) }

  promising = @outline.promising
  if promising[field].is_empty() or promising.all(holes => holes.size <= few_holes) { return none }

  total = @later.capped_size()
  wanted = max(
    (try @outline.plain_size()).saturating_mul(sampled_rows_per_plain_row),
    total / rows_per_sampled_row,
  )

  if wanted > total / 2 { return none }

  var runs = List<Run>(), sampled: Count = 0
  for run in @later.runs {
    if sampled >= wanted and not run.may_span_all_but(field, @outline.hull) { continue }

    runs.push(run)
    sampled = sampled.saturating_add(run.size())
    if sampled > total / 2 { return none }
  }

  Later { runs, fallback: @later.fallback }
}

// Returns the field's holes that would be worth blocking if these were all of the later rows.
fn Outline.worth_blocking_before(
  self,
  sample: Later,
  field: Size,
  set: ValueSet,
  tags: [Tag],
) -> List<Prefix> {
  proved require @is_valid() and field < @field_count() and sample.suits(@hull, tags)

  limit = capped(@plain_size())
  blocker = Blocker { hull: @hull, later: sample.without_hidden(@hull, tags), limit }
  prices = price_holes(blocker, field, @promising[field], @is_long(field), tags)
  priced = PricedField { set, hull: @hull.prefixes[field], prices, otherwise: limit }
  priced.holes_worth_blocking(limit / max(@plain.choices[field].size, 1))
}

// Returns the sketch that looks shortest, if it's under the limit.
pub fn Shortlist.sketch(self, sets: [ValueSet], rule: Size, tags: [Tag], limit: Count) -> Sketch? {
  proved require @is_of(sets, tags)
  claim if result is some(sketch) {
    sketch.layout.is_sound(sets, rule, @outline.hull, @later, tags)
      and sketch.layout.covers(sets, @outline.hull.prefixes)
  }

  @sketch_with_holes(sets, rule, tags, @outline.size_to_beat(limit))
    else @outline.plain_sketch(limit)
}

// This pays for the holes' prices. The search for covers has its own toll, since the pieces of a
// division share that.
pub fn Shortlist.pay_to_sketch(self, tags: [Tag], limit: Count, edit work: Work) {
  proved require @is_valid(tags)
  claim if not work.is_limited { succeeds }

  if not work.is_limited { return }

  to_beat = @outline.size_to_beat(limit)
  for field, holes in @hopeful {
    is_long = @outline.is_long(field)
    pay_to_price_holes(@later, @outline.hull, field, holes, is_long, to_beat, tags, edit work)
  }
}

// Blocking has to take fewer rows than both the limit and the plain expansion.
fn Outline.size_to_beat(self, limit: Count) -> Count { min(limit, capped(@plain_size())) }

fn Shortlist.sketch_with_holes(
  self,
  sets: [ValueSet],
  rule: Size,
  tags: [Tag],
  limit: Count,
) -> Sketch? {
  proved require @is_valid(tags) and sets.size == @outline.field_count()
  claim if result is some(sketch) {
    sketch.layout.is_sound(sets, rule, @outline.hull, @later, tags)
      and sketch.layout.covers(sets, @outline.hull.prefixes)
  }

  hull = @outline.hull
  blocker = Blocker { hull, later: @later, rule, limit }
  fields = List.filled_by(sets.size, field => {
    prices = price_holes(blocker, field, @hopeful[field], @outline.is_long(field), tags)
    PricedField { set: sets[field], hull: hull.prefixes[field], prices, otherwise: limit }
  })

  covers = choose_covers(fields)
  if capped_size_of(covers) >= limit { return none }

  choices = covers.map(cover => cover.prefixes)
  holes = holes_in(choices, sets)
  estimates = holes.map(hole => fields[hole.field].price_of(hole.prefix))
  Sketch { layout: Layout { choices, holes, blocker }, estimates }
}
