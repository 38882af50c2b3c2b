// The way out of a settlement that's stuck: a party asks for help, and a librarian may cancel it.
import calls { Seen }
import server/backend { Staff, Tx }
import ./access
import ./account
import ./settlement { Outcome, Reason, Referral, Settlement }
import ./settling
import ./state { State }

// This opens the settlement to librarians, though not its messages.
export mutation ask(edit db: State, edit tx: Tx, id: Text, reason: Reason) {
  (saved, seat) = access.settlement_to(db, tx, id, :ask_for_help)
  referral = Referral { by: seat, reason, at: tx.now }
  settling.save(edit db, edit tx, id, Settlement { ..saved, referral })
}

pub data Request {
  key id: Text,
  title: Text,
  asker: Text,
  other: Text,
  reason: Text,
  at: Moment,
  is_partial: Bool,
}

// The requests that this librarian may decide, oldest first.
export query waiting(staff: Staff, db: State) -> List<Request> {
  access.referred_settlements(db, staff).map(((id, saved)) => {
    Referral { by, reason, at } = saved.referral else panic("help was asked for")
    Request {
      id,
      title: db.citation(saved.terms).title,
      asker: account.name_of(db, saved.terms.party(by).id),
      other: account.name_of(db, saved.terms.party(by.other()).id),
      reason,
      at,
      is_partial: saved.terms.is_partial(),
    }
  })
}

// What a librarian decides on. A later move may have mended whatever they were asked about, and
// the buyer's confirmation changes what canceling does.
pub data Standing { moved_at: Moment, have_volumes_come: Bool }

export mutation cancel(
  _: Staff,
  edit db: State,
  edit tx: Tx,
  id: Text,
  seen: Seen<Standing>,
  reason: Reason,
) {
  saved = access.settlement_to_cancel(db, tx, id)
  have_volumes_come = saved.volumes_came_at is not none
  seen.check_unchanged(Standing { moved_at: saved.moved_at(), have_volumes_come })
  outcome: Outcome = if have_volumes_come { :canceled_delivered(reason) } else { :canceled(reason) }
  settling.end(edit db, edit tx, id, saved, outcome)
}
