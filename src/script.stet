// Writes a plan as a shell script, for whoever may change the drive to read and run.
import shlex
import system
import ./drives { top }
import ./naming
import ./plans { Plan }

// A folder that's moved and left a link behind is gone too. A shortcut would land in its new place,
// which may be ruled out, and where a target that starts with `..` leads elsewhere.
const helpers = """
  gone() \{
    printf '%s is gone, so no shortcut was made\\n' "$1" >&2
    all_there=false
  }

  is_real_folder() \{
    rest=./$1
    while [ -d "$rest" ] && [ ! -L "$rest" ] && [ "$rest" != . ]; do rest=$\{rest%/*}; done
    [ "$rest" = . ]
  }
  """

// It's bytes and not text, because names have to be exactly as they are on the disk.
pub fn bytes(root: Str, plan: Plan) -> List<u8> {
  var script =
    "#!/bin/sh\nset -e\ncd {shlex.quote(root)} || exit 1\n\n{helpers}\n\n{checks(plan)}\n"
  for proposal in plan.proposals {
    target = naming.target_for(root, plan.drive, proposal.shortcut)
    link = drives.join(plan.drive.places[proposal.shortcut.folder].path, proposal.name)

    // Without -T, a second run would put a link inside the folder that the first run's leads to.
    script.add("ln -sT -- {shlex.quote(target)} {shlex.quote(link)}\n")
  }

  system.raw_name_bytes(script)
}

// The lines that name each folder and target that's gone, and then stop the script if any is.
fn checks(plan: Plan) -> Text {
  var lines: List<Text> = ["all_there=true"]
  for proposal in plan.proposals {
    folder = plan.drive.places[proposal.shortcut.folder]
    target = plan.drive.places[proposal.shortcut.target]
    (at, to) = (shlex.quote(folder.path), shlex.quote(target.path))
    if proposal.shortcut.folder != top { lines.push_unique("is_real_folder {at} || gone {at}") }
    lines.push_unique("[ {if target.kind is :folder { "-d" } else { "-f" }} {to} ] || gone {to}")
  }

  "{lines.join("\n")}\n$all_there || exit 1\n"
}
