// Why the check refuses no safe shortcut: a trail leads to each place that it marks.
part of safety

spec fn leads_on_to(drive: Drive, start: Int, end: Int) -> Bool {
  any trail: Trail {
    starts_at(drive, trail, start) and trail.places[trail.places.size - 1] == end
  }
}

proof fn ends_where_it_ends(drive: Drive, trail: Trail) {
  require trail.places.size > 0, is_trail(drive, trail.places)
  claim leads_on_to(drive, trail.places[0], trail.places[trail.places.size - 1])
}

proof fn goes_one_further(drive: Drive, start: Int, place: Int, next: Int) {
  require leads_on_to(drive, start, place),
    0 <= place < drive.places.size,
    0 <= next < drive.places.size
  require any way in drive.places[place].ways { way.to == next }
  claim leads_on_to(drive, start, next)

  prove every trail: Trail {
    if starts_at(drive, trail, start) and trail.places[trail.places.size - 1] == place {
      leads_on_to(drive, start, next)
    }
  } by {
    ends_where_it_ends(drive, Trail { places: trail.places + [next] })
  }
}

// Shortcuts only lead to targets, so with them in place there's nothing new beyond those targets.
pub proof fn meets_nothing_unseen(
  drive: Drive,
  changed: Drive,
  shortcuts: [Shortcut],
  first: Shortcut,
  trail: Trail,
) {
  require has_no_other_ways(changed, drive, shortcuts)
  require every shortcut in shortcuts { does_no_harm(drive, shortcut) }
  require shortcuts.has(first), starts_at(changed, trail, first.target)
  claim every place in trail.places { changed.places[place].kind is not :unseen }

  prove every i in 0..trail.places.size { drive.places[trail.places[i]].kind is not :unseen } by {
    is_beyond_a_target(drive, changed, shortcuts, first, trail, i)
  }
}

proof fn is_beyond_a_target(
  drive: Drive,
  changed: Drive,
  shortcuts: [Shortcut],
  first: Shortcut,
  trail: Trail,
  i: Int,
) {
  require has_no_other_ways(changed, drive, shortcuts)
  require shortcuts.has(first), starts_at(changed, trail, first.target), 0 <= i < trail.places.size
  claim any shortcut in shortcuts { leads_on_to(drive, shortcut.target, trail.places[i]) }

  place = trail.places[i]
  ends_where_it_ends(drive, Trail { places: [place] })
  if i > 0 and any way in drive.places[trail.places[i - 1]].ways { way.to == place } {
    is_beyond_a_target(drive, changed, shortcuts, first, trail, i - 1)
    prove every shortcut in shortcuts {
      if leads_on_to(drive, shortcut.target, trail.places[i - 1]) {
        leads_on_to(drive, shortcut.target, place)
      }
    } by {
      goes_one_further(drive, shortcut.target, trail.places[i - 1], place)
    }
  }
}
