// Ranks a drive's places so that no way leads to a higher rank. A shortcut that leads to a lower
// rank then can't be part of a loop, however many others like it there are. loops.stet says why
// that isn't enough for every shortcut.
part proofs/ranks

import ./drives { Drive, PlaceId, Shortcut }
import ./loops { never_rises }
import ./safety

pub data Ranking {
  ranks: List<Int>,
  lowest_unseen: Int,  // nothing with a lower rank leads to a place that's unseen
}

pub spec fn is_ranked(drive: Drive, ranking: Ranking) -> Bool {
  never_rises(drive, ranking.ranks) and every id, place in drive.places {
    if place.kind is :unseen { ranking.ranks[id] >= ranking.lowest_unseen }
  }
}

// Whether nothing that's unseen lies beyond the place.
pub fn Ranking.is_in_sight(self, place: PlaceId) -> Bool {
  @ranks.get(place) is some(rank) and rank < @lowest_unseen
}

pub fn Ranking.permits(self, shortcut: Shortcut) -> Bool {
  @ranks.get(shortcut.target) is some(target)
    and @ranks.get(shortcut.folder) is some(folder)
    and target < folder
    and target < @lowest_unseen
}

// The graph library only proposes an order. With a wrong one, a safe shortcut could be refused, but
// no unsafe one would be permitted. In this one, each place comes after all that it leads to, apart
// from those that lead back.
pub fn ranking(drive: Drive) -> Ranking {
  claim is_ranked(drive, result)

  whole = drive.whole_graph()
  may_lead_anywhere = whole.ancestors(drive.places.map(place => place.kind is :unseen))
  order = whole.strongly_connected_components().order.filter(id => not may_lead_anywhere[id])
  ranks = ranks_by(drive, order)
  var lowest_unseen: Int = order.size
  for id, place in drive.places {
    if place.kind is :unseen { lowest_unseen = min(lowest_unseen, ranks[id]) }
  }

  Ranking { ranks, lowest_unseen }
}

// A place's rank is the position of the first in `order` that leads to it, or else `order.size`.
fn ranks_by(drive: Drive, order: [u32]) -> List<Int> {
  claim never_rises(drive, result)

  unranked: Int = order.size
  var ranks = List.filled(drive.places.size, unranked), waiting = List<PlaceId>()
  for rank, start in order {
    invariant never_rises(drive, ranks) and waiting.is_empty()

    if ranks[start] != unranked { continue }
    ranks[start] = rank
    waiting.push(start)
    while waiting.pop() is some(place) {
      invariant ranks.size == drive.places.size

      for position, way in drive.places[place].ways {
        invariant ranks.size == drive.places.size and ranks[place] == rank
        invariant every each in ranks { each <= rank or each == unranked }
        invariant every id in waiting { id < ranks.size and ranks[id] == rank }

        // Only the places that are still to be gone through may lead to a higher rank.
        invariant every id in 0..ranks.size {
          id == place or waiting.has(id) or leads_no_higher(drive, ranks, id)
        }

        invariant every done in drive.places[place].ways[..position] {
          done.to < ranks.size and ranks[done.to] <= rank
        }

        if ranks[way.to] != unranked { continue }
        ranks[way.to] = rank
        waiting.push(way.to)
      }
    }
  }

  ranks
}
