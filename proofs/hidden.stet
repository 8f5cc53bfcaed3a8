part of hidden

// Some member of the cover has each of the zone's keys.
spec fn covers(cover: [Size], zone: Zone, zones: [Zone]) -> Bool {
  every key: List<u64> {
    if zone.holds(key) {
      any n in cover { n < zones.size and zones[n].holds(key) }
    }
  }
}

// The zone has a key that the members in the other places lack.
spec fn is_needed_in(cover: [Size], place: Int, zone: Zone, zones: [Zone]) -> Bool {
  any key: List<u64> {
    zone.holds(key) and every other, n in cover {
      other == place or (n < zones.size and not zones[n].holds(key))
    }
  }
}

// The finding is right for the zone, given the earlier zones that the report doesn't call hidden.
spec fn follows(finding: Finding, report: [Finding], zone: Zone, zones: [Zone]) -> Bool {
  report.size <= zones.size and match finding {
    :reached_by(key) => zone.holds(key)
      and every n, earlier in report { earlier is :hidden_by(_) or not zones[n].holds(key) }
    :hidden_by(cover) => cover.is_sorted()
      and (every n in cover { n < report.size and report[n] is :reached_by(_) })
      and covers(cover, zone, zones)
      and every place in 0..cover.size { is_needed_in(cover, place, zone, zones) }
  }
}

proof fn report_grows(report: [Finding], finding: Finding, zones: [Zone], goals: [Goal]) {
  require report.size < zones.size and zones.size == goals.size
  require every at, goal in goals { identical(zones[at].sets, goal.sets) }
  require every at in 0..report.size { is_right_about(at, report, goals) }
  require follows(finding, report, zones[report.size], zones)
  claim every at in 0..report.size + 1 { is_right_about(at, report + [finding], goals) }
}

proof fn others_stay_needed(cover: [Size], at: Int, zone: Zone, zones: [Zone]) {
  require 0 <= at < cover.size
  require every place in at + 1..cover.size { is_needed_in(cover, place, zone, zones) }

  spec rest = cover[..at] + cover[at + 1..]
  claim every place in at..rest.size { is_needed_in(rest, place, zone, zones) }
}
