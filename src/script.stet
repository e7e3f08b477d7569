// Writes a plan as a shell script, for whoever may change the drive to read and run.
import shlex
import system
import ./drives
import ./links
import ./plans { Plan }

// It's bytes and not text, because names have to be exactly as they are on the disk.
pub fn bytes(root: Str, plan: Plan) -> List<u8> {
  var script = "#!/bin/sh\nset -e\ncd {shlex.quote(root)}\n"
  for proposal in plan.proposals {
    target = links.target_for(root, plan.drive, proposal.shortcut)
    link = drives.join(plan.drive.places[proposal.shortcut.folder].path, proposal.name)

    // Without -T, a second run would put a link inside the folder that the first run's leads to.
    script.add("ln -sT -- {shlex.quote(target)} {shlex.quote(link)}\n")
  }

  system.raw_name_bytes(script)
}
