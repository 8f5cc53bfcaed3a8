// Finds the rules that are the first match for no key, and the rules that hide them.

part proofs/hidden

import ./index { Index }
import ./plans { Goal }
import ./search { search }
import ./values { in_sets }
import ./work { Work }
import ./zones { Zone, have_fields }

pub type Finding =
  // The rule is the first to match this key.
  | reached_by(key: List<u64>)

  // These earlier rules accept all of the rule's keys between them. They're in order, none is
  // hidden itself, and none could be left out.
  | hidden_by(rules: List<Size>)

pub fn Finding.is_hidden(self) -> Bool { self is :hidden_by(_) }

pub spec fn is_report_on(report: [Finding], goals: [Goal]) -> Bool {
  report.size == goals.size and every at in 0..goals.size { is_right_about(at, report, goals) }
}

spec fn is_right_about(at: Int, report: [Finding], goals: [Goal]) -> Bool {
  0 <= at < min(report.size, goals.size) and match report[at] {
    :reached_by(key) => in_sets(goals[at].sets, key)
      and every n in 0..at { not in_sets(goals[n].sets, key) }
    :hidden_by(cover) => cover.is_sorted()
      and (every n in cover { n < at and report[n] is :reached_by(_) })
      and (every key: List<u64> {
        if in_sets(goals[at].sets, key) {
          any n in cover { in_sets(goals[n].sets, key) }
        }
      })
      and every place in 0..cover.size {
        any key: List<u64> {
          in_sets(goals[at].sets, key)
            and every other, m in cover { other == place or not in_sets(goals[m].sets, key) }
        }
      }
  }
}

// Returns a finding for each goal.
pub fn find_hidden(goals: [Goal], field_count: Size, edit work: Work) -> List<Finding> {
  proved require work.is_limited and every goal in goals { goal.sets.size == field_count }
  claim never panics except ["deep recursion"]
  claim terminates
  claim if succeeds { is_report_on(result, goals) }

  zones = goals.map(goal => Zone.of(goal.sets))
  for zone in zones { work.keep(1, zone.bytes()) }

  index = Index.of(zones, field_count, edit work)
  var report = List<Finding>()
  for zone in zones {
    finding = finding_for(zone, report, zones, index, edit work)
    proof report_grows(report, finding, zones, goals)
    report.push(finding)
  }

  report
}

// `report` has the findings for the rules before this one.
fn finding_for(
  zone: Zone,
  report: [Finding],
  zones: [Zone],
  index: Index,
  edit work: Work,
) -> Finding {
  proved require work.is_limited
    and report.size <= zones.size
    and index.is_index_of(zones, zone.sets.size)
  claim if succeeds { follows(result, report, zone, zones) }

  // A hidden rule takes no key that the others don't, so it's left out. There may be thousands in
  // one place, so they're passed over once, and not for each key that's tried.
  earlier =
    index.near(zone.bounds, zones, edit work, n => n < report.size and not report[n].is_hidden())

  match search(zone, zones, Index.flat(earlier, zone.sets.size), edit work, _ => true) {
    :uncovered(key) => :reached_by(key)
    :covered_by(cover) => :hidden_by(without_spares(cover, zone, zones, edit work))
  }
}

// Drops each member whose part of the zone the rest also cover. One pass is enough, since a member
// that's needed stays needed as others go.
fn without_spares(cover: Set<Size>, zone: Zone, zones: [Zone], edit work: Work) -> List<Size> {
  proved require work.is_limited and have_fields(zones, zone.sets.size)
  proved require (every n in cover { n < zones.size }) and covers(cover.keys(), zone, zones)
  claim if succeeds {
    result.is_sorted()
      and (every n in result { cover.has(n) })
      and covers(result, zone, zones)
      and every place in 0..result.size { is_needed_in(result, place, zone, zones) }
  }

  var kept = cover.keys().sorted()
  for at in reverse 0..kept.size {
    invariant at <= kept.size and kept.is_sorted() and every n in kept { cover.has(n) }
    invariant covers(kept, zone, zones)
    invariant every place in at..kept.size { is_needed_in(kept, place, zone, zones) }

    rest = kept[..at] + kept[at + 1..]
    part = zone.intersection(zones[kept[at]], edit work)
    answer = search(part, zones, Index.flat(rest, zone.sets.size), edit work, _ => true)
    if answer is :covered_by(_) {
      proof others_stay_needed(kept, at, zone, zones)
      kept = rest
    }
  }

  work.keep(kept.size, 8)
  kept
}
