// Why the check refuses no safe shortcut: a trail leads to each place that it marks.
part of safety

spec fn leads_on_to(drive: Drive, start: Int, end: Int) -> Bool {
  any trail: Trail {
    starts_at(drive, trail, start) and trail.places[trail.places.size - 1] == end
  }
}

proof fn ends_where_it_ends(drive: Drive, trail: Trail) {
  require trail.places.size > 0, is_trail(drive, trail.places)
  claim leads_on_to(drive, trail.places[0], trail.places[trail.places.size - 1])
}

proof fn goes_one_further(drive: Drive, start: Int, place: Int, next: Int) {
  require leads_on_to(drive, start, place),
    0 <= place < drive.places.size,
    0 <= next < drive.places.size
  require any way in drive.places[place].ways { way.to == next }
  claim leads_on_to(drive, start, next)

  prove every trail: Trail {
    if starts_at(drive, trail, start) and trail.places[trail.places.size - 1] == place {
      leads_on_to(drive, start, next)
    }
  } by {
    ends_where_it_ends(drive, Trail { places: trail.places + [next] })
  }
}
