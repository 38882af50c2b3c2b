// Who may see and do what. Queries and mutations get their rows from these functions, and don't
// test the user themselves.

import calls
import server/backend { Staff, Tx, User }
import server/private_rows
import ../share/seat { Seat }
import ./holding { Listing }
import ./roles { Role }
import ./settlement { Settlement }
import ./state { Message, State }
import ./turns { Move }
import ./work { Work }

// Every member may read the catalog. An export that changes it takes `Staff`.
pub fn work(db: State, id: Str) -> Work {
  db.works.get(id) else fail calls.not_found("That work isn't in the catalog.")
}

// The entry says what's being bought and sold, so neither party may change it.
pub fn work_to_change(db: State, tx: Tx, id: Str) -> Work {
  if db.is_settling(tx.user_id, id) {
    fail calls.forbidden("You're settling this work, so another librarian has to change it.")
  }

  work(db, id)
}

// Every member may read a holding, but only its owner may change it. The listing is blank if they
// have none yet.
pub fn listing_to_change(db: State, user_id: Str, work_id: Str) -> Listing {
  saved = db.holdings.get((work_id, user_id)) else return Listing {}
  if saved.settlement_id is not none {
    fail calls.forbidden("These volumes are in a settlement, and can't be changed until it ends.")
  }

  saved.listing
}

// Who is looking at a settlement, and their role's rank. Only this file can make one, and only from
// what the server knows of the caller, so an export can't look as someone else.
pub check Viewer { pub readonly id: Text, rank: Int }

pub fn viewer(user: User) -> Viewer {
  claim result.id == user.id and result.rank == user.role

  Viewer { id: user.id, rank: user.role }
}

pub fn actor(tx: Tx) -> Viewer {
  claim result.id == tx.user_id and result.rank == tx.role

  Viewer { id: tx.user_id, rank: tx.role }
}

// A mail has no caller. This takes anyone's id, so main.stet keeps it to the job that sends mail.
pub fn recipient(member_id: Str) -> Viewer {
  claim result.id == member_id and result.rank == Role.scholar.rank()

  Viewer { id: member_id, rank: Role.scholar.rank() }
}

// Returns none unless this viewer may see the settlement.
pub fn visible_settlement(db: State, who: Viewer, id: Str) -> Settlement? {
  claim if result is some(saved) {
    who.id == saved.terms.namer.id
      or who.id == saved.terms.chooser.id
      or (who.rank > Role.scholar.rank() and saved.referral is not none)
  }

  stored = try db.settlements.get(id)
  saved = try stored.read(private_rows.read_as(stored.owner))
  is_party = saved.terms.seat_of(who.id) is not none
  is_asked = who.rank >= Role.librarian.rank() and saved.referral is not none
  if is_party or is_asked { saved } else { none }
}

pub fn settlement(db: State, user: User, id: Str) -> Settlement {
  visible_settlement(db, viewer(user), id) else fail calls.not_found()
}

// Those that this viewer is a party to, with their ids, oldest first.
pub fn own_settlements(db: State, who: Viewer) -> List<(Text, Settlement)> {
  claim every id: Text {
    if db.on_record(id)?.terms.seat_of(who.id) is not none {
      any own in result { own.0 == id }
    }
  }

  ids = db.settlements.all_with_key(it => it.party, who.id).keys()
  ids.map(id => (copy id, visible_settlement(db, who, id) else panic("a party may see it")))
}

// Returns the settlement and the caller's seat, if they may make this move now.
pub fn settlement_to(db: State, tx: Tx, id: Str, move: Move) -> (Settlement, Seat) {
  saved = visible_settlement(db, actor(tx), id) else fail calls.not_found()
  seat = saved.terms.seat_of(tx.user_id) else {
    // Only a librarian who was asked for help gets this far, and they can see the confirmation.
    if move is :take_back {
      fail calls.forbidden("Only the person who confirmed can take it back.")
    }

    fail calls.not_found()
  }

  if turns.refusal(saved, seat, move, tx.now) is some(reason) { fail calls.forbidden(reason) }
  (saved, seat)
}

// Those that are waiting for a librarian, apart from this one's own.
pub fn referred_settlements(db: State, staff: Staff) -> List<(Text, Settlement)> {
  claim every id: Text {
    if db.on_record(id) is some(saved)
        and saved.referral is not none
        and saved.ending is none
        and saved.terms.seat_of(User.of_staff(staff).id) is none {
      any referred in result { referred.0 == id }
    }
  }

  who = viewer(User.of_staff(staff))
  db.settlements.all_by(it => it.referred).keys().filter_map(id => {
    saved = visible_settlement(db, who, id) else panic("a librarian may see it once they're asked")
    if saved.terms.seat_of(who.id) is none { (copy id, saved) } else { none }
  })
}

pub fn settlement_to_cancel(db: State, tx: Tx, id: Str) -> Settlement {
  saved = visible_settlement(db, actor(tx), id) else fail calls.not_found()
  if saved.terms.seat_of(tx.user_id) is not none {
    fail calls.forbidden("This is your own settlement, so another librarian has to decide.")
  }

  if saved.ending is not none {
    fail calls.forbidden("This has ended, so there's nothing to cancel.")
  }

  saved
}

// A librarian could otherwise keep their partner from answering, or from asking for help.
pub fn check_may_disable(db: State, tx: Tx, member_id: Str) {
  if db.are_partners(tx.user_id, member_id) {
    fail calls.forbidden("You're in a settlement with them, so another librarian has to decide.")
  }
}

// A settlement's messages are for its two parties alone, whoever else may see the settlement.
pub fn messages(db: State, who: Viewer, id: Str) -> List<Message> {
  claim succeeds
    == (db.on_record(id) is some(saved)
      and (who.id == saved.terms.namer.id or who.id == saved.terms.chooser.id))

  claim if succeeds {
    every message in result {
      any key: (Text, Text) { key.0 == id and db.message_on_record(key) == message }
    }
  }

  claim if succeeds {
    every message_id: Text {
      if db.message_on_record((id, message_id)) is some(message) { result.has(message) }
    }
  }

  seat = visible_settlement(db, who, id)?.terms.seat_of(who.id)
  if seat is none { fail calls.not_found() }
  reader = private_rows.read_as(id)
  db.messages.all().under(id).values().map(stored => {
    copy (stored.read(reader) else panic("a message's owner is its settlement"))
  })
}
