import random
import ./fixtures { set_between }
import ./samples/conditions { evenly_spaced }
import ./values { ValueSet }
import ./work { TooManySteps }

// Makes a zone with one range in each field.
fn block(ends: [(u64, u64)]) -> Zone { Zone.of(ends.map(((low, high)) => set_between(low, high))) }

fn search_all(zone: Zone, zones: [Zone], max_steps: Size = 1 << 40) -> Answer {
  var plenty = Work.unlimited(), work = Work.new(max_steps)
  search(zone, zones, Index.of(zones, zone.sets.size, edit plenty), edit work, _ => true)
}

test "one uncovered key is found among 2^128" {
  top = u64.max_value()
  zones = [
    block([(0, 999), (0, top)]),
    block([(1001, top), (0, top)]),
    block([(0, top), (0, top - 1)]),
  ]

  expect search_all(block([(0, top), (0, top)]), zones) == :uncovered([1000, top])
}

test "a zone that has every key is preferred to many small ones" {
  zones = List.filled_by(100, n => block([(u64(n), u64(n))])) + [block([(0, 99)])]
  expect search_all(block([(0, 99)]), zones) == :covered_by(Set.of([100]))
}

test "a search stops when its steps run out" {
  zones = List.filled_by(100, n => block([(u64(n), u64(n))]))
  expect search_all(block([(0, 99)]), zones, 5000) fails TooManySteps { max_steps: 5000 }
}

fn random_zone(edit rng: random.Rng) -> Zone {
  Zone.of(List.filled_by(3, _ => {
    values = evenly_spaced(4, 1, 0)
    ValueSet.of(values.filter(_ => rng.below(4) > 0))
  }))
}

fn is_in(zone: Zone, key: [u64]) -> Bool {
  key.size.all_below(at => zone.sets[at].ranges.any(range => range.low <= key[at] <= range.high))
}

test "the answer agrees with looking at every key" (seed: u64) {
  var rng = random.new(seed)
  zone = random_zone(edit rng)
  zones = List.filled_by(rng.below(12), _ => random_zone(edit rng))
  match search_all(zone, zones) {
    :uncovered(key) => expect is_in(zone, key) and not zones.any(other => is_in(other, key))
    :covered_by(cover) => for n in u64(0)..64 {
      key = [n % 4, n / 4 % 4, n / 16]
      if is_in(zone, key) { expect cover.any(at => is_in(zones[at], key)) }
    }
  }
}
