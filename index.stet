// Finds the zones that may overlap a given one, without comparing it with all of them.
//
// It's a tree in which each node has the bounds of the zones under it. Any way of grouping the
// zones gives right answers, so the choices here only affect speed.

import ./values { Range }
import ./work { Work }
import ./zones { Zone, bounds_meet, have_fields, in_bounds, no_values }

// A node with more zones than this is divided, unless it's too deep.
const leaf_size = 8
const deepest = 48

// How many of a node's zones are looked at to choose its division.
const sample_size = 16

// Besides comparing its bounds, a visit to a node or a zone usually waits for memory.
const steps_per_visit = 20

// Zones are referred to by their indexes. A node has either members or children.
pub type Index { bounds: List<Range>, members: List<Size>, children: List<Index> }

pub spec fn Index.lists(self, at: Int) -> Bool {
  (any member in @members { member == at }) or any child in @children { child.lists(at) }
}

pub spec fn Index.is_valid(self, zones: [Zone], field_count: Int) -> Bool {
  @bounds.size == field_count
    and (every at in @members { at < zones.size })
    and (every child in @children { child.is_valid(zones, field_count) })
    and every at, zone in zones {
      if @lists(at) { is_bounded_by(zone, @bounds) }
    }
}

pub spec fn Index.is_index_of(self, zones: [Zone], field_count: Int) -> Bool {
  have_fields(zones, field_count)
    and @is_valid(zones, field_count)
    and every at in 0..zones.size { @lists(at) }
}

spec fn is_bounded_by(zone: Zone, bounds: [Range]) -> Bool {
  every key: List<u64> {
    if zone.holds(key) { in_bounds(bounds, key) }
  }
}

pub spec fn reaches(zone: Zone, bounds: [Range]) -> Bool {
  any key: List<u64> { zone.holds(key) and in_bounds(bounds, key) }
}

// Sorts zones by whether, in one field, they lie below a value, above it or across it.
data Cut { field: Size, value: u64 }
type Side = below | across | above

pub fn Index.of(zones: [Zone], field_count: Size, edit work: Work) -> Index {
  proved require have_fields(zones, field_count)
  claim if succeeds { result.is_index_of(zones, field_count) }

  node_of(zones, List.filled_by(zones.size, at => Size(at)), field_count, deepest, edit work)
}

// Returns an index of just these zones. It's free to make, but each search looks at all of them.
pub fn Index.flat(take members: List<Size>, field_count: Size) -> Index {
  claim every at: Size { result.lists(at) == (old members).has(at) }
  claim every zones: List<Zone> {
    if have_fields(zones, field_count) and every at in old members { at < zones.size } {
      result.is_valid(zones, field_count)
    }
  }

  Index {
    bounds: List.filled(field_count, Range { low: 0, high: u64.max_value() }),
    members,
    children: [],
  }
}

fn node_of(
  zones: [Zone],
  take members: List<Size>,
  field_count: Size,
  levels: Size,
  edit work: Work,
) -> Index {
  proved require have_fields(zones, field_count) and every at in members { at < zones.size }
  decreases levels
  claim if succeeds { result.is_valid(zones, field_count) }
  claim if succeeds {
    every at: Size { result.lists(at) == (old members).has(at) }
  }

  work.keep(field_count + 8, 16)
  work.spend(members.size + sample_size, 8 * (field_count + 1))
  bounds = bounds_of(zones, members, field_count)
  if levels > 0
      and members.size > leaf_size
      and best_cut(zones, members, field_count) is some(cut) {
    var children = List<Index>()
    for done, side in Side.all {
      invariant every at: Size {
        (any child in children { child.lists(at) })
          == (members.has(at) and Int(cut.side_of(zones[at])) < done)
      }

      group = members.filter(at => cut.side_of(zones[at]) == side)

      // allow(deep-input): there are at most `deepest` levels.
      children.push(node_of(zones, group, field_count, levels - 1, edit work))
    }

    return Index { bounds, members: [], children }
  }

  Index { bounds, members, children: [] }
}

fn bounds_of(zones: [Zone], members: [Size], field_count: Size) -> List<Range> {
  proved require have_fields(zones, field_count) and every at in members { at < zones.size }
  claim result.size == field_count and every at in members { is_bounded_by(zones[at], result) }

  var bounds = List.filled(field_count, no_values)
  for at in members {
    for field, range in zones[at].bounds {
      so_far = bounds[field]
      bounds[field] = Range { low: min(so_far.low, range.low), high: max(so_far.high, range.high) }
    }
  }

  bounds
}

fn Cut.side_of(self, zone: Zone) -> Side {
  range = zone.bounds[@field]
  if range.high < @value { :below } else if range.low > @value { :above } else { :across }
}

// Tries the middle of each field, and returns none if no cut separates any of the sample.
fn best_cut(zones: [Zone], members: [Size], field_count: Size) -> Cut? {
  proved require have_fields(zones, field_count) and every at in members { at < zones.size }
  proved require not members.is_empty()
  claim if result is some(cut) { cut.field < field_count }

  sample = List.filled_by(sample_size, n => members[n * members.size / sample_size])
  var best: Cut? = none, best_score = 0
  for field in 0..field_count {
    middles = sample.map(at => middle_of(zones[at].bounds[field]))
    cut = Cut { field, value: middles.sorted()[sample_size / 2] }
    below = sample.count(at => cut.side_of(zones[at]) == :below)
    above = sample.count(at => cut.side_of(zones[at]) == :above)

    // Zones on opposite sides never meet, but those across the cut may meet any.
    score = 4 * below * above + (below + above) * (sample_size - below - above)
    if score > best_score {
      best = cut
      best_score = score
    }
  }

  best
}

fn middle_of(range: Range) -> u64 { range.low + range.high.saturating_sub(range.low) / 2 }

// Returns, in no order, the wanted zones that may reach the bounds. It stops once it has `enough`.
pub fn Index.near(
  self,
  bounds: [Range],
  zones: [Zone],
  edit work: Work,
  is_wanted: fn(Size) -> Bool,
  enough: Size = Size.largest(),
) -> List<Size> {
  proved require have_fields(zones, bounds.size) and @is_valid(zones, bounds.size)
  proved require work.is_limited
  claim terminates
  claim work.steps_left() <= (old work).steps_left()
  claim if succeeds {
    every at in result { at < zones.size and @lists(at) and is_wanted(at) }
  }

  claim if succeeds and result.size < enough {
    every at, zone in zones {
      if @lists(at) and is_wanted(at) and reaches(zone, bounds) { result.has(at) }
    }
  }

  var found = List<Size>(), waiting: List<read Index> = [self]
  while found.size < enough and waiting.pop() is some(node) {
    decreases work.steps_left()
    invariant every at in found { at < zones.size and @lists(at) and is_wanted(at) }
    invariant every each in waiting { each.is_valid(zones, bounds.size) }
    invariant every each in waiting, at in 0..zones.size {
      if each.lists(at) { @lists(at) }
    }

    invariant every at, zone in zones {
      if @lists(at) and is_wanted(at) and reaches(zone, bounds) {
        found.has(at) or any each in waiting { each.lists(at) }
      }
    }

    work.spend(1, bounds.size + steps_per_visit)
    if not bounds_meet(node.bounds, bounds) { continue }

    work.spend(node.members.size, bounds.size + steps_per_visit)
    node.add_members(edit found, bounds, zones, is_wanted)
    spec before = waiting
    for done, child in node.children {
      invariant waiting.size == before.size + done

      waiting.push(child)
    }
  }

  found
}

fn Index.add_members(
  self,
  edit found: List<Size>,
  bounds: [Range],
  zones: [Zone],
  is_wanted: fn(Size) -> Bool,
) {
  proved require have_fields(zones, bounds.size) and every at in @members { at < zones.size }
  claim every at in old found { found.has(at) }
  claim every at in found { (old found).has(at) or (@members.has(at) and is_wanted(at)) }
  claim every at in @members {
    if is_wanted(at) and reaches(zones[at], bounds) { found.has(at) }
  }

  for at in @members {
    if is_wanted(at) and bounds_meet(zones[at].bounds, bounds) { found.push(at) }
  }
}

// Returns, in no order, the wanted zones that have the key.
pub fn Index.holders(
  self,
  key: [u64],
  zones: [Zone],
  edit work: Work,
  is_wanted: fn(Size) -> Bool,
) -> List<Size> {
  proved require have_fields(zones, key.size) and @is_valid(zones, key.size)
  proved require work.is_limited
  claim work.steps_left() <= (old work).steps_left()
  claim if succeeds {
    every at: Size {
      result.has(at) == (at < zones.size and @lists(at) and is_wanted(at) and zones[at].holds(key))
    }
  }

  near = @near(key.map(value => Range { low: value, high: value }), zones, edit work, is_wanted)
  work.spend(near.size, key.size * steps_per_visit)
  near.filter(at => zones[at].has(key))
}
