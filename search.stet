// Searches a zone for a key that's in none of some other zones. Every question that trimming asks
// comes down to this one. The answer is exact, and on contrived zones takes exponential time.

import ./counts { Count }
import ./index { Index }
import ./work { Work }
import ./zones { Zone, have_fields }

// Zones are referred to by their indexes. A cover may have some that it could spare.
pub type Answer = uncovered(key: List<u64>) | covered_by(Set<Size>)

// What it takes to compare a remnant with a zone, for each of its ranges.
const steps_per_range_compared = 20

// A probe can save thousands of cuts, but it's an extra search of the index, and is wasted if the
// zone is covered. Spacing them out spares the searches that end after a cut or two.
const cuts_per_probe = 4

// A part of the zone that's still to be searched. `bytes` is its memory, with that of the remnants
// that wait behind it.
data Remnant { zone: Zone, bytes: Count }

spec fn is_waiting(waiting: [Remnant], key: [u64]) -> Bool {
  any remnant in waiting { remnant.zone.holds(key) }
}

// The other zones are those in the index for which `counts` is true.
//
// It tries a remnant's lowest key. If some zone has that key, it's cut out of the remnant. Rules
// for a run of values would all be cut out in turn, so it sometimes tries a key far from that one
// first.
pub fn search(
  zone: Zone,
  zones: [Zone],
  index: Index,
  edit work: Work,
  counts: fn(Size) -> Bool,
) -> Answer {
  proved require have_fields(zones, zone.sets.size) and index.is_valid(zones, zone.sets.size)
  proved require work.is_limited
  claim terminates
  claim if succeeds and result is :uncovered(key) {
    zone.holds(key) and every at, other in zones {
      if index.lists(at) and counts(at) { not other.holds(key) }
    }
  }

  claim if succeeds and result is :covered_by(cover) {
    (every at in cover { at < zones.size and index.lists(at) and counts(at) })
      and every key: List<u64> {
        if zone.holds(key) {
          any at in cover { zones[at].holds(key) }
        }
      }
  }

  var waiting = List<Remnant>(), cover = Set<Size>()
  add_remnants(edit waiting, [zone], edit work)
  while waiting.pop() is some(remnant) {
    decreases (work.steps_left(), waiting.size)
    invariant every at in cover { at < zones.size and index.lists(at) and counts(at) }
    invariant every each in waiting { each.zone.sets.size == zone.sets.size }
    invariant every each in waiting, key: List<u64> {
      if each.zone.holds(key) { zone.holds(key) }
    }

    invariant every key: List<u64> {
      if zone.holds(key) {
        is_waiting(waiting, key) or any at in cover { zones[at].holds(key) }
      }
    }

    key = remnant.zone.lowest_key() else continue
    if cover.size % cuts_per_probe == cuts_per_probe - 1
        and remnant.zone.inner_key() is some(probe)
        and index.holders(probe, zones, edit work, counts).is_empty() {
      return :uncovered(probe)
    }

    holders = index.holders(key, zones, edit work, counts)

    work.spend(holders.size, remnant.zone.size().saturating_mul(steps_per_range_compared))
    best = holders.min_by(at => shortfall(zones[at], remnant.zone)) else return :uncovered(key)
    cover.add(best)
    add_remnants(edit waiting, remnant.zone.without(zones[best], edit work), edit work)
  }

  :covered_by(cover)
}

// The first part will be searched first, since it's usually the largest.
fn add_remnants(edit waiting: List<Remnant>, parts: [Zone], edit work: Work) {
  claim work.steps_left() <= (old work).steps_left()
  claim every remnant in waiting { (old waiting).has(remnant) or parts.has(remnant.zone) }
  claim if succeeds {
    every key: List<u64> {
      is_waiting(waiting, key)
        == (is_waiting(old waiting, key) or any part in parts { part.holds(key) })
    }
  }

  for zone in reverse parts {
    bytes = zone.bytes().saturating_add(waiting.last()?.bytes else 0)
    work.spend(zone.size(), steps_per_range_compared)
    work.borrow(1, bytes)
    waiting.push(Remnant { zone, bytes })
  }
}

// Ranks a zone by how many of the remnant's fields it cuts, and then by how little of the remnant
// it seems to have. This only guides the search, since any zone that has the key would do.
fn shortfall(zone: Zone, remnant: Zone) -> (Int, F64) {
  proved require zone.sets.size == remnant.sets.size
  claim never panics

  var cuts = 0, share = 1.0
  for field, set in remnant.sets {
    if zone.sets[field].contains(set) { continue }

    whole = remnant.bounds[field]
    reach = F64(min(zone.bounds[field].high, whole.high).saturating_sub(whole.low))
    cuts += 1
    share *= (reach + 1.0) / (F64(whole.high.saturating_sub(whole.low)) + 1.0)
  }

  (cuts, -share)
}
