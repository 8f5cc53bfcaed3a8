// Finds the rules that are the first match for no key, and the rules that hide them.

import ./index { Index }
import ./plans { Goal }
import ./search { search, search_both }
import ./work { Work }
import ./zones { Zone, bytes_per_range }

pub type Finding =
  // The rule is the first to match this key.
  | reached_by(key: List<u64>)

  // These earlier rules accept all of the rule's keys between them. They're in order, none is
  // hidden itself, and none could be left out.
  | hidden_by(rules: List<Size>)

pub fn Finding.is_hidden(self) -> Bool { self is :hidden_by(_) }

// Returns a finding for each goal.
pub fn find_hidden(goals: [Goal], field_count: Size, edit work: Work) -> List<Finding> {
  zones = goals.map(goal => Zone.of(goal.sets))
  for zone in zones { work.keep(zone.size(), bytes_per_range) }

  index = Index.of(zones, field_count, edit work)
  var report = List<Finding>()
  for at, zone in zones {
    // A hidden rule takes no key that the others don't, so it's left out.
    earlier = index.near(zone, zones, edit work).filter(n => n < at and not report[n].is_hidden())
    report.push(match search(zone, zones, earlier, edit work) {
      :uncovered(key) => :reached_by(key)
      :covered_by(cover) => :hidden_by(without_spares(cover.sorted(), zone, zones, edit work))
    })
  }

  report
}

// Drops each member whose part of the zone the rest also cover. One pass is enough, since a member
// that's needed stays needed as others go.
fn without_spares(
  take cover: List<Size>,
  zone: Zone,
  zones: [Zone],
  edit work: Work,
) -> List<Size> {
  for at in reverse 0..cover.size {
    rest = cover[..at] + cover[at + 1..]
    if search_both(zone, zones[cover[at]], zones, rest, edit work) is :covered_by(_) {
      cover = rest
    }
  }

  work.keep(cover.size, 8)
  cover
}
