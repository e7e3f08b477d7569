// Works out what the chosen shortcuts save, by surveying the drive again after each one. None of
// the search's own figures are used.
import unicode
import ./drives { Drive, Shortcut }
import ./naming
import ./routes { Prices }
import ./safety
import ./surveys { Survey, Want, effort, survey }

pub data Proposal {
  shortcut: Shortcut,
  name: Text,
  saving: i128,   // how far it lowers the total, once the proposals before it are there
  clutter: i128,  // what it adds to the routes that it makes dearer. `saving` allows for this.
}

pub data Plan {
  proposals: List<Proposal>,
  drive: Drive,  // with the shortcuts in it
  before: Survey,
  after: Survey,
  // For the claims: the drive before each proposal is made, and after the last.
  stages: ProofOnly<List<Drive>>,
}

pub fn plan(
  drive: Drive,
  prices: Prices,
  wants: [Want],
  shortcuts: [Shortcut],
  broken_targets: [Text],
  shows_hidden: Bool,
) -> Plan {
  proved require safety.are_safe_together(drive, shortcuts)
  claim result.proposals.map(proposal => proposal.shortcut) == shortcuts
  claim every proposal in result.proposals { safety.does_no_harm(result.drive, proposal.shortcut) }
  claim every shortcut in shortcuts { has_shortcut(result.drive, shortcut) }
  claim keeps_all_of(result.drive, drive)

  // The last check never costs the user their report. It's for a build that skipped the proofs.
  claim refuse_unsafe never called

  // The drive changes by the shortcuts and their clutter, and by nothing else.
  claim result.stages.size == shortcuts.size + 1
  claim result.stages[0] == drive and result.stages[shortcuts.size] == result.drive
  claim every i, proposal in result.proposals {
    drives.adds_only(result.stages[i], result.stages[i + 1], proposal.shortcut, proposal.name)
  }

  // No shortcut has a name that its folder already held, or another's there, even ignoring case.
  claim have_free_names(drive, result.proposals)

  // The routes take each shortcut to be in view, and its name doesn't hide it.
  claim every proposal in result.proposals { shows_hidden or not proposal.name.starts_with(".") }

  // Each shortcut is credited with just the difference that it makes, after those above it.
  claim every i, proposal in result.proposals {
    is_credited(
      proposal,
      wants,
      survey(result.stages[i], prices, wants),
      survey(result.stages[i + 1], prices, wants),
    )
  }

  // No gain is counted twice.
  claim result.proposals.sum(proposal => proposal.saving)
    == result.before.total - result.after.total
  claim surveys.adds_up(result.before, wants) and surveys.adds_up(result.after, wants)
  claim result.before == survey(drive, prices, wants)
  claim result.after == survey(result.drive, prices, wants)

  before = survey(drive, prices, wants)
  path_names = naming.path_names(drive, shortcuts)
  var changed = drive, after = before, proposals = List<Proposal>()
  spec var stages: List<Drive> = [drive]
  for done, shortcut in shortcuts {
    invariant stages.size == done + 1 and proposals.size == done

    // This and the next spare the prover a long search for why the last check passes.
    invariant every i, proposal in proposals { proposal.shortcut == shortcuts[i] }
    invariant safety.has_no_other_ways(changed, drive, shortcuts)
    invariant stages[0] == drive and stages[done] == changed
    invariant have_free_names(drive, proposals) and holds_names(changed, drive, proposals)
    invariant after == survey(changed, prices, wants)

    name = naming.name_for(changed, shortcut, path_names[done], broken_targets, shows_hidden)
    changed.add_shortcut(shortcut, name)
    next = survey(changed, prices, wants)
    saving = after.total - next.total
    proposals.push(Proposal { shortcut, name, saving, clutter: added_effort(wants, after, next) })
    after = next
    spec stages += [changed]
  }

  // This comes last, because several shortcuts together could make a loop.
  for proposal in proposals {
    if not safety.is_safe(changed, proposal.shortcut) { refuse_unsafe() }
  }

  Plan { proposals, drive: changed, before, after, stages: proof_only(stages) }
}

fn refuse_unsafe() -> never { panic("the search chose an unsafe shortcut") }

// The drive that's checked for loops has lost nothing that the scan found.
spec fn keeps_all_of(changed: Drive, drive: Drive) -> Bool {
  changed.places.size == drive.places.size and every id, place in drive.places {
    changed.places[id].kind == place.kind
      and every way in place.ways { changed.places[id].ways.has(way) }
  }
}

spec fn has_shortcut(drive: Drive, shortcut: Shortcut) -> Bool {
  shortcut.folder < drive.places.size
    and any way in drive.places[shortcut.folder].ways { way.to == shortcut.target }
}

spec fn have_free_names(drive: Drive, proposals: [Proposal]) -> Bool {
  every i, proposal in proposals {
    drive.places.get(proposal.shortcut.folder) is some(folder)
      and naming.is_new_to(folder.names, proposal.name)
      and every j in 0..i {
        proposals[j].shortcut.folder != proposal.shortcut.folder
          or unicode.name_key(proposals[j].name) != unicode.name_key(proposal.name)
      }
  }
}

// `changed` has all of the drive's names, and those of the proposals.
spec fn holds_names(changed: Drive, drive: Drive, proposals: [Proposal]) -> Bool {
  changed.places.size == drive.places.size
    and (every id, place in drive.places {
      every name in place.names { changed.places[id].names.has(name) }
    })
    and every proposal in proposals {
      changed.places.get(proposal.shortcut.folder) is some(folder)
        and folder.names.has(proposal.name)
    }
}

spec fn is_credited(proposal: Proposal, wants: [Want], before: Survey, after: Survey) -> Bool {
  proposal.saving == before.total - after.total and proposal.clutter == rises(wants, before, after)
}

// What the routes that became dearer add to the total.
spec fn rises(wants: [Want], before: Survey, after: Survey) -> Int {
  want = wants.last() else return 0
  was = before.routes.get(wants.size - 1)?.cost else 0
  now = after.routes.get(wants.size - 1)?.cost else 0
  rises(wants[..wants.size - 1], before, after) + max(now - was, 0) * want.frequency
}

fn added_effort(wants: [Want], before: Survey, after: Survey) -> i128 {
  claim result == rises(wants, before, after)

  var added: i128 = 0
  for position, want in wants {
    rise = after.routes[position].cost - before.routes[position].cost
    if rise > 0 { added += effort(rise, want.frequency) }
  }

  added
}
