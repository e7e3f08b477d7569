// Why shortcuts make no loop if each one's target didn't lead to its folder when it was added.
part of loops

// A height for each place. Only the proofs have these, so they may grow without limit.
pub spec data Heights { of: List<Int> }

// No way goes up, and every shortcut goes down, so none can be part of a loop.
pub spec fn go_down(sources: Sources, shortcuts: [Shortcut], heights: Heights) -> Bool {
  heights.of.size == sources.by_place.size
    and (every place, folders in sources.by_place {
      every folder in folders {
        folder < heights.of.size and heights.of[folder] >= heights.of[place]
      }
    })
    and every shortcut in shortcuts {
      shortcut.folder < heights.of.size
        and shortcut.target < heights.of.size
        and heights.of[shortcut.folder] > heights.of[shortcut.target]
    }
}

pub spec fn make_no_loop(sources: Sources, shortcuts: [Shortcut]) -> Bool {
  any heights: Heights { go_down(sources, shortcuts, heights) }
}

proof fn shown_by(sources: Sources, shortcuts: [Shortcut], heights: Heights) {
  require go_down(sources, shortcuts, heights)
  claim make_no_loop(sources, shortcuts)
}

pub proof fn none_make_no_loop(drive: Drive, sources: Sources) {
  require sources.are_of(drive)
  claim make_no_loop(sources, [])

  shown_by(sources, [], Heights { of: sources.by_place.map(_ => 0) })
}

pub proof fn fewer_make_no_loop(sources: Sources, shortcuts: [Shortcut], fewer: [Shortcut]) {
  require make_no_loop(sources, shortcuts), every shortcut in fewer { shortcuts.has(shortcut) }
  claim make_no_loop(sources, fewer)
}

// All that leads to the new shortcut's folder is lifted, until that folder is above the target.
pub proof fn one_more_makes_no_loop(
  sources: Sources,
  shortcuts: [Shortcut],
  leads_back: Set<PlaceId>,
  next: Shortcut,
) {
  require make_no_loop(sources, shortcuts), sources.have_no_way_into(leads_back, shortcuts)
  require leads_back.has(next.folder), not leads_back.has(next.target)
  require next.folder < sources.by_place.size, next.target < sources.by_place.size
  claim make_no_loop(sources, shortcuts + [next])

  prove every heights: Heights {
    if go_down(sources, shortcuts, heights) { make_no_loop(sources, shortcuts + [next]) }
  } by {
    lift = max(heights.of[next.target] - heights.of[next.folder] + 1, 0)
    lifted = range_list(0, heights.of.size)
      .map(id => heights.of[id] + if leads_back.has(id) { lift } else { 0 })
    shown_by(sources, shortcuts + [next], Heights { of: lifted })
  }
}

pub proof fn never_comes_back(
  drive: Drive,
  sources: Sources,
  leads_back: Set<PlaceId>,
  trail: [Int],
  length: Int,
) {
  require sources.are_of(drive), sources.have_no_way_into(leads_back, [])
  require safety.is_trail(drive, trail), 0 < length <= trail.size, not leads_back.has(trail[0])
  claim every i in 0..length { not leads_back.has(trail[i]) }

  if length > 1 {
    never_comes_back(drive, sources, leads_back, trail, length - 1)
  }
}

pub proof fn are_safe_together(drive: Drive, sources: Sources, shortcuts: [Shortcut]) {
  require sources.are_of(drive), make_no_loop(sources, shortcuts)
  require every shortcut in shortcuts { safety.does_no_harm(drive, shortcut) }
  claim safety.are_safe_together(drive, shortcuts)

  prove every heights: Heights, changed: Drive {
    if go_down(sources, shortcuts, heights)
        and safety.has_no_other_ways(changed, drive, shortcuts) {
      every shortcut in shortcuts { safety.does_no_harm(changed, shortcut) }
    }
  } by {
    prove every shortcut in shortcuts { safety.does_no_harm(changed, shortcut) } by {
      prove every trail: safety.Trail {
        if safety.starts_at(changed, trail, shortcut.target) {
          every place in trail.places {
            place != shortcut.folder and changed.places[place].kind is not :unseen
          }
        }
      } by {
        stays_low(changed, heights, trail.places, trail.places.size)
        safety.meets_nothing_unseen(drive, changed, shortcuts, shortcut, trail)
      }
    }
  }
}

spec fn never_rise(drive: Drive, heights: Heights) -> Bool {
  heights.of.size == drive.places.size and every id, place in drive.places {
    every way in place.ways {
      way.to < heights.of.size and heights.of[way.to] <= heights.of[id]
    }
  }
}

proof fn stays_low(drive: Drive, heights: Heights, trail: [Int], length: Int) {
  require never_rise(drive, heights), safety.is_trail(drive, trail), 0 < length <= trail.size
  claim every i in 0..length { heights.of[trail[i]] <= heights.of[trail[0]] }

  if length > 1 { stays_low(drive, heights, trail, length - 1) }
}
