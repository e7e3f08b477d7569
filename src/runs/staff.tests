// Helpers that change the simulated drive as its staff would.
import file_details
import io
import system { FakeDisk }
import unix { FileControl, FileInfo }
import server/scenarios { main_host }

// Something that staff do to the drive. Its paths are from the top.
pub type Change =
  | hard_link(from: Text, at: Text)
  | link(at: Text, to: Text)
  | save(Text)
  | rename(from: Text, to: Text)

// The usual file calls may wait, which `edit_disk` doesn't allow, so this takes the disk out.
pub fn make_change(change: Change) {
  var disk = main_host().edit_disk(own => replace(edit own, FakeDisk.new()))
  with Fs, Disk, FileInfo, FileControl = edit disk {
    match change {
      :hard_link(from, at) => {
        io.remove(on_drive(at))
        file_details.make_hard_link(on_drive(from), on_drive(at))
      }
      :link(at, to) => file_details.make_symlink(system.any_path("/here/drive/{to}"), on_drive(at))
      :save(file) => io.save(on_drive(file), "saved")  // This renames a new file over it.
      :rename(from, to) => io.rename(on_drive(from), on_drive(to))
    }
  }

  main_host().edit_disk(own => swap(edit own, edit disk))
}

fn on_drive(path: Str) -> Path { system.any_path("drive/{path}") }
