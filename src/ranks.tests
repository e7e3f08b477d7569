import ./samples { Growth, drive_of, grown, id_of, link, model_reach }

test "the places on a loop share a rank, between those above and below it" {
  var drive = drive_of(["a/b/sheet"])
  link(edit drive, "a/b", "a", is_hidden: each(false, true))
  found = ranking(drive).ranks
  [top, a, b, sheet] = ["", "a", "a/b", "a/b/sheet"].map(path => found[id_of(drive, path)])
    else panic("four paths have four ranks")
  expect top > a and a == b and b > sheet
}

test "in any order, no place leads to a higher rank" (growths: List<Growth>, picks: List<u8>) {
  drive = grown(growths.first_items(25))
  found = ranks_by(drive, picks.map(pick => u32(pick % drive.places.size)))
  for id, rank in found {
    expect model_reach(drive, id).all(beyond => found[beyond] <= rank)
  }
}
