// Why the shortcuts that a ranking permits are safe, and make no loop together.
part of ranks

spec fn leads_no_higher(drive: Drive, ranks: [Int], id: Int) -> Bool {
  0 <= id < min(drive.places.size, ranks.size)
    and every way in drive.places[id].ways { way.to >= ranks.size or ranks[way.to] <= ranks[id] }
}

pub proof fn permitted_make_no_loop(drive: Drive, ranking: Ranking, shortcuts: [Shortcut]) {
  require is_ranked(drive, ranking), every shortcut in shortcuts { ranking.permits(shortcut) }
  claim loops.make_no_loop(drive, shortcuts)

  // The ranks themselves are the heights.
  loops.shown_by(drive, shortcuts, loops.Heights { of: ranking.ranks })
}

pub proof fn permitted_is_safe(drive: Drive, ranking: Ranking, shortcut: Shortcut) {
  require is_ranked(drive, ranking), ranking.permits(shortcut)
  claim safety.does_no_harm(drive, shortcut)

  prove every trail: safety.Trail {
    if safety.starts_at(drive, trail, shortcut.target) {
      every place in trail.places { ranking.ranks[place] <= ranking.ranks[shortcut.target] }
    }
  }
}

pub proof fn stays_in_sight(drive: Drive, ranking: Ranking, start: PlaceId, trail: safety.Trail) {
  require is_ranked(drive, ranking),
    ranking.is_in_sight(start),
    safety.starts_at(drive, trail, start)
  claim every place in trail.places { drive.places[place].kind is not :unseen }

  prove every place in trail.places { ranking.ranks[place] <= ranking.ranks[start] }
}
