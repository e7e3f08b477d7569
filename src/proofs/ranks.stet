// Why the shortcuts that a ranking permits are safe together.
part of ranks

spec fn leads_no_higher(drive: Drive, ranks: [Size], id: Int) -> Bool {
  0 <= id < min(drive.places.size, ranks.size)
    and every way in drive.places[id].ways { way.to >= ranks.size or ranks[way.to] <= ranks[id] }
}

pub proof fn permitted_are_safe(drive: Drive, ranking: Ranking, shortcuts: [Shortcut]) {
  require is_ranked(drive, ranking), every shortcut in shortcuts { ranking.permits(shortcut) }
  claim safety.are_safe_together(drive, shortcuts)

  prove every changed: Drive {
    if safety.has_no_other_ways(changed, drive, shortcuts) {
      every shortcut in shortcuts { safety.does_no_harm(changed, shortcut) }
    }
  } by {
    // Each new way leads to a lower rank, so the ranking holds with all of them in place.
    prove is_ranked(changed, ranking)
    prove every shortcut in shortcuts { safety.does_no_harm(changed, shortcut) } by {
      permitted_is_safe(changed, ranking, shortcut)
    }
  }
}

pub proof fn permitted_is_safe(drive: Drive, ranking: Ranking, shortcut: Shortcut) {
  require is_ranked(drive, ranking), ranking.permits(shortcut)
  claim safety.does_no_harm(drive, shortcut)

  prove every trail: safety.Trail {
    if safety.starts_at(drive, trail, shortcut.target) {
      every place in trail.places { ranking.ranks[place] <= ranking.ranks[shortcut.target] }
    }
  }
}

pub proof fn stays_in_sight(drive: Drive, ranking: Ranking, start: PlaceId, trail: safety.Trail) {
  require is_ranked(drive, ranking),
    ranking.is_in_sight(start),
    safety.starts_at(drive, trail, start)
  claim every place in trail.places { drive.places[place].kind is not :unseen }

  prove every place in trail.places { ranking.ranks[place] <= ranking.ranks[start] }
}
