// The rules about how a claim may change, which `State.rules` holds every mutation to. They're
// written apart from the mutations and from access.stet, so that a slip there isn't here too.
import ../share/terms { Terms }
import ./claim_file { ClaimFile }
import ./ledger { Settlement }
import ./roles { Role }

// Who is making a change, and what they are to the claim.
pub data Actor { id: Text, rank: Int, is_holder: Bool }

fn Actor.is_manager(self) -> Bool { @rank == Role.manager.rank() and not @is_holder }
fn Actor.is_adjuster(self) -> Bool { @rank == Role.adjuster.rank() and not @is_holder }

pub fn opens_blank(file: ClaimFile, actor: Actor, current: Terms) -> Bool {
  actor.is_holder
    and file.open_items.size == 0
    and file.ledger.settlements.is_empty()
    and file.ledger.terms == current
}

pub fn only_holder_lists(was: ClaimFile, now: ClaimFile, actor: Actor) -> Bool {
  if actor.is_holder { return true }
  now.loss == was.loss
    and now.open_items.all((id, item) => {
      was.open_items.get(id) is some(earlier)
        and earlier.listed == item.listed
        and earlier.sent_at == item.sent_at
    })
    and was.open_items.all(
      (id, _) => now.open_items.has(id) or new_settlement(was, now)?.items.has(id) == true
    )
}

fn new_settlement(was: ClaimFile, now: ClaimFile) -> read Settlement? {
  from now

  now.ledger.settlements.get(was.ledger.settlements.size)
}

// Nobody else can give a ruling, or change or remove an item that has one.
pub fn only_adjuster_rules(was: ClaimFile, now: ClaimFile, actor: Actor) -> Bool {
  if actor.is_adjuster() { return true }
  now.open_items.all((id, item) => item.ruling is none or was.open_items.get(id) == item)
    and was.open_items.all((id, item) => item.ruling is none or now.open_items.get(id) == item)
}

pub fn keeps_terms(was: ClaimFile, now: ClaimFile, actor: Actor, current: Terms) -> Bool {
  now.ledger.terms == was.ledger.terms
    or (actor.is_manager() and now.ledger.settlements.is_empty() and now.ledger.terms == current)
}
