import random
import ./fixtures { set_between }

fn random_zone(edit rng: random.Rng) -> Zone {
  Zone.of(List.filled_by(3, _ => {
    low = u64(rng.below(64))
    set_between(low, low + (u64(1) << rng.below(7)) - 1)
  }))
}

test "the index finds just what comparing every zone would" (seed: u64) {
  var rng = random.new(seed), work = Work.new(1 << 40)
  zones = List.filled_by(rng.below(200), _ => random_zone(edit rng))
  index = Index.of(zones, 3, edit work)
  for zone in zones.first_items(10) {
    meeting = List.filled_by(zones.size, at => Size(at)).filter(at => {
      zone.intersection(zones[at], edit work).lowest_key() is not none
    })

    expect index.near(zone.bounds, zones, edit work, _ => true).sorted() == meeting
  }
}

test "a search looks at few of the zones that are far away" {
  zones = List.filled_by(10_000, n => { Zone.of([set_between(u64(n), u64(n))]) })

  var plenty = Work.new(1 << 40), little = Work.new(1000)
  expect Index.of(zones, 1, edit plenty).holders([1234], zones, edit little, _ => true) == [1234]
}
