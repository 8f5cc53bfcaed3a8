// Finds the rules that are the first match for no key, and the rules that hide them.

import ./index { Index }
import ./plans { Goal }
import ./search { search }
import ./work { Work }
import ./zones { Zone, bytes_per_range }

pub type Finding =
  // The rule is the first to match this key.
  | reached_by(key: List<u64>)

  // These earlier rules accept all of the rule's keys between them. They're in order, none is
  // hidden itself, and none could be left out.
  | hidden_by(rules: List<Size>)

pub fn Finding.is_hidden(self) -> Bool { self is :hidden_by(_) }

// Returns a finding for each goal.
pub fn find_hidden(goals: [Goal], field_count: Size, edit work: Work) -> List<Finding> {
  zones = goals.map(goal => Zone.of(goal.sets))
  for zone in zones { work.keep(zone.size(), bytes_per_range) }

  index = Index.of(zones, field_count, edit work)
  var report = List<Finding>()
  for at, zone in zones {
    // A hidden rule takes no key that the others don't, so it's left out. There may be thousands in
    // one place, so they're passed over once, and not for each key that's tried.
    earlier = index.near(zone.bounds, zones, edit work, n => n < at and not report[n].is_hidden())
    answer = search(zone, zones, Index.flat(earlier, field_count), edit work, _ => true)
    report.push(match answer {
      :uncovered(key) => :reached_by(key)
      :covered_by(cover) => :hidden_by(without_spares(cover, zone, zones, edit work))
    })
  }

  report
}

// Drops each member whose part of the zone the rest also cover. One pass is enough, since a member
// that's needed stays needed as others go.
fn without_spares(cover: Set<Size>, zone: Zone, zones: [Zone], edit work: Work) -> List<Size> {
  var kept = cover.keys().sorted()
  for at in reverse 0..kept.size {
    rest = kept[..at] + kept[at + 1..]
    part = zone.intersection(zones[kept[at]], edit work)
    answer = search(part, zones, Index.flat(rest, zone.sets.size), edit work, _ => true)
    if answer is :covered_by(_) { kept = rest }
  }

  work.keep(kept.size, 8)
  kept
}
