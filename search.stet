// Searches a zone for a key that's in none of some other zones. Every question that trimming asks
// comes down to this one. The answer is exact, and on contrived zones takes exponential time.

import ./work { Amount, Work }
import ./zones { Zone, bytes_per_range }

// Zones are referred to by their indexes. A cover may name one twice, or one that it could spare.
pub type Answer = uncovered(key: List<u64>) | covered_by(List<Size>)

// What it takes to make a zone, for each of its ranges.
const steps_per_range_made = 50

// A part of the zone that's still to be searched, and the zones that may reach it. `bytes` is the
// memory of this piece and of those that wait behind it.
data Piece { zone: Zone, near: List<Size>, bytes: Amount }

// Tries a piece's lowest key. If some zone has that key, it either has the whole piece, or the
// piece is split along one of its edges.
pub fn search(zone: Zone, zones: [Zone], among: [Size], edit work: Work) -> Answer {
  var waiting = List<Piece>(), cover = List<Size>()
  add_piece(edit waiting, zone, zones, among, edit work)
  while waiting.pop() is some(piece) {
    work.spend(piece.near.size + 1, piece.zone.sets.size + 1)
    key = piece.zone.lowest_key() else continue
    holders = piece.near.filter(at => zones[at].has(key))

    work.spend(holders.size, piece.zone.size())
    best = holders.min_by(at => shortfall(zones[at], piece.zone)) else return :uncovered(key)
    field = zones[best].first_cut(piece.zone) else {
      work.spend(cover.size)
      cover.push_unique(best)
      continue
    }

    // The outside is searched first, since it's the likelier to have a key.
    work.spend(zones[best].size())
    (inside, outside) = piece.zone.split(field, zones[best].sets[field])
    add_piece(edit waiting, inside, zones, piece.near, edit work)
    add_piece(edit waiting, outside, zones, piece.near, edit work)
  }

  :covered_by(cover)
}

// Does the same for the keys that are in both zones.
pub fn search_both(a: Zone, b: Zone, zones: [Zone], among: [Size], edit work: Work) -> Answer {
  work.spend(a.size(), steps_per_range_made)
  search(a.intersection(b), zones, among, edit work)
}

fn add_piece(
  edit waiting: List<Piece>,
  take zone: Zone,
  zones: [Zone],
  among: [Size],
  edit work: Work,
) {
  work.spend(zone.size(), steps_per_range_made)
  work.spend(among.size, zone.sets.size)
  near = among.filter(at => zones[at].may_reach(zone.bounds))

  own_bytes = zone.size().saturating_mul(bytes_per_range).saturating_add(16 * near.size)
  bytes = own_bytes.saturating_add(waiting.last()?.bytes else 0)
  work.borrow(bytes)
  waiting.push(Piece { zone, near, bytes })
}

// Ranks a zone by how many of the piece's fields it cuts, and then by how little of the piece it
// seems to have. This only guides the search, since any zone that has the key would do.
fn shortfall(zone: Zone, piece: Zone) -> (Int, F64) {
  var cuts = 0, share = 1.0
  for field, set in piece.sets {
    if zone.sets[field].contains(set) { continue }

    whole = piece.bounds[field]
    reach = F64(min(zone.bounds[field].high, whole.high).saturating_sub(whole.low))
    cuts += 1
    share *= (reach + 1.0) / (F64(whole.high.saturating_sub(whole.low)) + 1.0)
  }

  (cuts, -share)
}
