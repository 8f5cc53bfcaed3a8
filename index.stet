// Finds the zones that may overlap a given one, without comparing it with all of them.
//
// It's a tree in which each node has the bounds of the zones under it. Any way of grouping the
// zones gives right answers, so the choices here only affect speed.

import ./values { Range }
import ./work { Work }
import ./zones { Zone, bounds_meet, no_values }

// A node with more zones than this is divided, unless it's too deep.
const leaf_size = 8
const deepest = 48

// How many of a node's zones are looked at to choose its division.
const sample_size = 16

// Besides comparing its bounds, a visit to a node or a zone usually waits for memory.
const steps_per_visit = 20

// Zones are referred to by their indexes. A node has either members or children.
pub type Index { bounds: List<Range>, members: List<Size>, children: List<Index> }

// Sorts zones by whether, in one field, they lie below a value, above it or across it.
data Cut { field: Size, value: u64 }
type Side = below | across | above

pub fn Index.of(zones: [Zone], field_count: Size, edit work: Work) -> Index {
  node_of(zones, List.filled_by(zones.size, at => Size(at)), field_count, deepest, edit work)
}

// Returns an index of just these zones. It's free to make, but each search looks at all of them.
pub fn Index.flat(take members: List<Size>, field_count: Size) -> Index {
  Index {
    bounds: List.filled(field_count, Range { low: 0, high: u64.max_value() }),
    members,
    children: [],
  }
}

fn node_of(
  zones: [Zone],
  take members: List<Size>,
  field_count: Size,
  levels: Size,
  edit work: Work,
) -> Index {
  work.keep(field_count + 8, 16)
  work.spend(members.size + sample_size, 8 * (field_count + 1))
  bounds = bounds_of(zones, members, field_count)
  if levels > 0
      and members.size > leaf_size
      and best_cut(zones, members, field_count) is some(cut) {
    var children = List<Index>()
    for side in Side.all {
      group = members.filter(at => cut.side_of(zones[at]) == side)

      // allow(deep-input): there are at most `deepest` levels.
      children.push(node_of(zones, group, field_count, levels - 1, edit work))
    }

    return Index { bounds, members: [], children }
  }

  Index { bounds, members, children: [] }
}

fn bounds_of(zones: [Zone], members: [Size], field_count: Size) -> List<Range> {
  var bounds = List.filled(field_count, no_values)
  for at in members {
    for field, range in zones[at].bounds {
      so_far = bounds[field]
      bounds[field] = Range { low: min(so_far.low, range.low), high: max(so_far.high, range.high) }
    }
  }

  bounds
}

fn Cut.side_of(self, zone: Zone) -> Side {
  range = zone.bounds[@field]
  if range.high < @value { :below } else if range.low > @value { :above } else { :across }
}

// Tries the middle of each field, and returns none if no cut separates any of the sample.
fn best_cut(zones: [Zone], members: [Size], field_count: Size) -> Cut? {
  sample = List.filled_by(sample_size, n => members[n * members.size / sample_size])
  var best: Cut? = none, best_score = 0
  for field in 0..field_count {
    middles = sample.map(at => middle_of(zones[at].bounds[field]))
    cut = Cut { field, value: middles.sorted()[sample_size / 2] }
    below = sample.count(at => cut.side_of(zones[at]) == :below)
    above = sample.count(at => cut.side_of(zones[at]) == :above)

    // Zones on opposite sides never meet, but those across the cut may meet any.
    score = 4 * below * above + (below + above) * (sample_size - below - above)
    if score > best_score {
      best = cut
      best_score = score
    }
  }

  best
}

fn middle_of(range: Range) -> u64 { range.low + range.high.saturating_sub(range.low) / 2 }

// Returns, in no order, the wanted zones that may reach the bounds. It stops once it has `enough`.
pub fn Index.near(
  self,
  bounds: [Range],
  zones: [Zone],
  edit work: Work,
  is_wanted: fn(Size) -> Bool,
  enough: Size = Size.largest(),
) -> List<Size> {
  var found = List<Size>()
  @add_near(bounds, zones, edit found, edit work, is_wanted, enough)
  found
}

// Returns, in no order, the wanted zones that have the key.
pub fn Index.holders(
  self,
  key: [u64],
  zones: [Zone],
  edit work: Work,
  is_wanted: fn(Size) -> Bool,
) -> List<Size> {
  near = @near(key.map(value => Range { low: value, high: value }), zones, edit work, is_wanted)
  work.spend(near.size, key.size * steps_per_visit)
  near.filter(at => zones[at].has(key))
}

fn Index.add_near(
  self,
  bounds: [Range],
  zones: [Zone],
  edit found: List<Size>,
  edit work: Work,
  is_wanted: fn(Size) -> Bool,
  enough: Size,
) {
  work.spend(1, bounds.size + steps_per_visit)
  if found.size >= enough or not bounds_meet(@bounds, bounds) { return }

  work.spend(@members.size, bounds.size + steps_per_visit)
  for at in @members {
    if is_wanted(at) and bounds_meet(zones[at].bounds, bounds) { found.push(at) }
  }

  // allow(deep-input): there are at most `deepest` levels.
  for child in @children {
    child.add_near(bounds, zones, edit found, edit work, is_wanted, enough)
  }
}
