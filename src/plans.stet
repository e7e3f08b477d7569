// Works out what the chosen shortcuts save, by surveying the drive again after each one. None of
// the search's own figures are used.
import ./drives { Drive, Shortcut }
import ./links
import ./routes { Prices }
import ./safety
import ./surveys { Survey, Want, effort, survey }

pub data Proposal {
  shortcut: Shortcut,
  name: Text,
  saving: i128,   // how far it lowers the total, once the proposals before it are there
  clutter: i128,  // what it adds to the routes that it makes dearer. `saving` allows for this.
}

pub data Plan {
  proposals: List<Proposal>,
  drive: Drive,  // with the shortcuts in it
  before: Survey,
  after: Survey,
}

// Panics if the search chose a shortcut that's unsafe.
pub fn plan(
  drive: Drive,
  prices: Prices,
  wants: [Want],
  shortcuts: [Shortcut],
  broken_targets: [Text],
) -> Plan {
  claim result.proposals.map(proposal => proposal.shortcut) == shortcuts
  claim every proposal in result.proposals { safety.does_no_harm(result.drive, proposal.shortcut) }
  claim every shortcut in shortcuts { has_shortcut(result.drive, shortcut) }
  claim keeps_all_of(result.drive, drive)

  // No gain is counted twice.
  claim result.proposals.sum(proposal => proposal.saving)
    == result.before.total - result.after.total
  claim surveys.adds_up(result.before, wants) and surveys.adds_up(result.after, wants)
  claim result.before == survey(drive, prices, wants)
  claim result.after == survey(result.drive, prices, wants)

  before = survey(drive, prices, wants)
  var changed = drive, after = before, proposals = List<Proposal>()
  for shortcut in shortcuts {
    name = links.name_for(changed, shortcut, broken_targets)
    changed.add_shortcut(shortcut, name)
    next = survey(changed, prices, wants)
    saving = after.total - next.total
    proposals.push(Proposal { shortcut, name, saving, clutter: added_effort(wants, after, next) })
    after = next
  }

  // This comes last, because several shortcuts together could make a loop.
  for proposal in proposals {
    if not safety.is_safe(changed, proposal.shortcut) {
      panic("the search chose an unsafe shortcut")
    }
  }

  Plan { proposals, drive: changed, before, after }
}

// The drive that's checked for loops has lost nothing that the scan found.
spec fn keeps_all_of(changed: Drive, drive: Drive) -> Bool {
  changed.places.size == drive.places.size and every id, place in drive.places {
    changed.places[id].kind == place.kind
      and every way in place.ways { changed.places[id].ways.has(way) }
  }
}

spec fn has_shortcut(drive: Drive, shortcut: Shortcut) -> Bool {
  shortcut.folder < drive.places.size
    and any way in drive.places[shortcut.folder].ways { way.to == shortcut.target }
}

fn added_effort(wants: [Want], before: Survey, after: Survey) -> i128 {
  var added: i128 = 0
  for position, want in wants {
    rise = after.routes[position].cost - before.routes[position].cost
    if rise > 0 { added += effort(rise, want.frequency) }
  }

  added
}
