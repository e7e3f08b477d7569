// What it is for shortcuts to make no loop, how that's kept as they come and go, and why it makes
// them safe together.
part of loops

// No way, hidden or not, leads to a higher place.
pub spec fn never_rises(drive: Drive, heights: [Int]) -> Bool {
  heights.size == drive.places.size and every id, place in drive.places {
    every way in place.ways { way.to >= heights.size or heights[way.to] <= heights[id] }
  }
}

// A height for each place. Only the proofs have these, so they may grow without limit.
pub spec data Heights { of: List<Int> }

// No way goes up, and every shortcut goes down, so none can be part of a loop.
pub spec fn go_down(drive: Drive, shortcuts: [Shortcut], heights: Heights) -> Bool {
  never_rises(drive, heights.of) and every shortcut in shortcuts {
    shortcut.folder < heights.of.size
      and shortcut.target < heights.of.size
      and heights.of[shortcut.folder] > heights.of[shortcut.target]
  }
}

pub spec fn make_no_loop(drive: Drive, shortcuts: [Shortcut]) -> Bool {
  any heights: Heights { go_down(drive, shortcuts, heights) }
}

pub proof fn shown_by(drive: Drive, shortcuts: [Shortcut], heights: Heights) {
  require go_down(drive, shortcuts, heights)
  claim make_no_loop(drive, shortcuts)
}

pub proof fn none_make_no_loop(drive: Drive) {
  claim make_no_loop(drive, [])

  shown_by(drive, [], Heights { of: drive.places.map(_ => 0) })
}

pub proof fn fewer_make_no_loop(drive: Drive, shortcuts: [Shortcut], fewer: [Shortcut]) {
  require make_no_loop(drive, shortcuts), every shortcut in fewer { shortcuts.has(shortcut) }
  claim make_no_loop(drive, fewer)
}

// All that leads to the new shortcut's folder is lifted, until that folder is above the target.
pub proof fn one_more_makes_no_loop(
  drive: Drive,
  sources: Sources,
  shortcuts: [Shortcut],
  leads_back: Set<PlaceId>,
  next: Shortcut,
) {
  require sources.are_of(drive), make_no_loop(drive, shortcuts)
  require sources.have_no_way_into(leads_back, shortcuts)
  require leads_back.has(next.folder), not leads_back.has(next.target)
  require next.folder < drive.places.size, next.target < drive.places.size
  claim make_no_loop(drive, shortcuts + [next])

  prove every heights: Heights {
    if go_down(drive, shortcuts, heights) { make_no_loop(drive, shortcuts + [next]) }
  } by {
    lift = max(heights.of[next.target] - heights.of[next.folder] + 1, 0)
    lifted = range_list(0, heights.of.size)
      .map(id => heights.of[id] + if leads_back.has(id) { lift } else { 0 })
    shown_by(drive, shortcuts + [next], Heights { of: lifted })
  }
}

pub proof fn never_comes_back(
  drive: Drive,
  sources: Sources,
  leads_back: Set<PlaceId>,
  trail: [Int],
  length: Int,
) {
  require sources.are_of(drive), sources.have_no_way_into(leads_back, [])
  require safety.is_trail(drive, trail), 0 < length <= trail.size, not leads_back.has(trail[0])
  claim every i in 0..length { not leads_back.has(trail[i]) }

  if length > 1 {
    never_comes_back(drive, sources, leads_back, trail, length - 1)
  }
}

pub proof fn no_loop_means_safe(drive: Drive, shortcuts: [Shortcut]) {
  require make_no_loop(drive, shortcuts)
  require every shortcut in shortcuts { safety.does_no_harm(drive, shortcut) }
  claim safety.are_safe_together(drive, shortcuts)

  prove every heights: Heights, changed: Drive {
    if go_down(drive, shortcuts, heights) and safety.has_no_other_ways(changed, drive, shortcuts) {
      every shortcut in shortcuts { safety.does_no_harm(changed, shortcut) }
    }
  } by {
    prove every shortcut in shortcuts { safety.does_no_harm(changed, shortcut) } by {
      prove every trail: safety.Trail {
        if safety.starts_at(changed, trail, shortcut.target) {
          every place in trail.places {
            place != shortcut.folder and changed.places[place].kind is not :unseen
          }
        }
      } by {
        stays_low(changed, heights.of, trail.places, trail.places.size)
        safety.meets_nothing_unseen(drive, changed, shortcuts, shortcut, trail)
      }
    }
  }
}

proof fn stays_low(drive: Drive, heights: [Int], trail: [Int], length: Int) {
  require never_rises(drive, heights), safety.is_trail(drive, trail), 0 < length <= trail.size
  claim every i in 0..length { heights[trail[i]] <= heights[trail[0]] }

  if length > 1 { stays_low(drive, heights, trail, length - 1) }
}
