// Proves that the queries show a settlement and its messages only to those who may see them.
// Nothing calls this code. Each function calls an export as the page would, and claims to return
// true. None asks access.stet who may see what, so that one slip can't be in both.
import server/backend { Now, Staff, User }
import ../share/line
import ./access { Viewer }
import ./messages { ShownMessage }
import ./referrals
import ./settlement { Settlement }
import ./settlements
import ./state { Message, State }
import ./work { Citation }

type Outcome<T, E> = replied(T) | refused(E)

fn outcome<T, E>(query: fn() -> T fails E) -> Outcome<T, E> {
  :replied(query() catch refusal { return :refused(refusal) })
}

spec fn is_party(user_id: Str, saved: Settlement?) -> Bool {
  saved is some(it) and (user_id == it.terms.namer.id or user_id == it.terms.chooser.id)
}

// A scholar's rank is 0, and a librarian's or an admin's is higher.
spec fn may_see(user: User, saved: Settlement?) -> Bool {
  is_party(user.id, saved) or (user.role > 0 and saved?.referral is not none)
}

// Anyone else gets just the refusal that they would from a server that had no rows at all.
pub fn hides_settlement(db: State, user: User, now: Now, id: Text) -> ProofOnly<Bool>
    fails nothing {
  claim result

  reply = outcome(() => settlements.one(user, db, now, id))
  for_nothing = outcome(() => settlements.one(user, State {}, now, id))
  proof_only(may_see(user, db.on_record(id)) or identical(reply, for_nothing))
}

// Those who may see it are shown the price and the deal that are on record, and all else that the
// page works out a total from.
pub fn shows_settlement(db: State, user: User, now: Now, id: Text) -> ProofOnly<Bool>
    fails nothing {
  claim result

  spec saved = db.on_record(id)
  shown = settlements.one(user, db, now, id) catch _ {
    return proof_only(not (db.is_valid() and may_see(user, saved)))
  }

  proof_only(
    saved is some(it)
      and shown.offer == it.offer
      and shown.deal == it.deal
      and shown.shares_addresses == it.terms.shares_addresses
      and shown.currency == it.terms.currency
      and shown.agreed_count == it.terms.volume_count
      and shown.namer.listing == it.terms.namer.listing
      and shown.chooser.listing == it.terms.chooser.listing
      and (shown.seat == :namer) == (user.id == it.terms.namer.id)
      and (shown.seat == :chooser) == (user.id == it.terms.chooser.id)
  )
}

// They're all sent each confirmation, whether it stands or was taken back.
pub fn shows_confirmations(db: State, user: User, now: Now, id: Text) -> ProofOnly<Bool>
    fails nothing {
  claim result

  shown = settlements.one(user, db, now, id) catch _ { return proof_only(true) }
  proof_only(
    db.on_record(id) is some(saved)
      and shown.volumes_confirmed_at == saved.volumes_came_at
      and shown.payment_confirmed_at == saved.payment_came_at
      and shown.volumes_retraction == saved.volumes_retraction
      and shown.payment_retraction == saved.payment_retraction
  )
}

// Each party is shown the other's saved address. Nobody else is, and nobody before both agree.
pub fn shows_address(db: State, user: User, now: Now, id: Text) -> ProofOnly<Bool> fails nothing {
  claim result

  shown = settlements.one(user, db, now, id) catch _ { return proof_only(true) }
  proof_only(
    db.on_record(id) is some(saved)
      and if saved.agreed_at is none or not saved.terms.shares_addresses {
        shown.partner_address is none
      } else if user.id == saved.terms.namer.id {
        shown.partner_address == saved.addresses?.chooser
      } else if user.id == saved.terms.chooser.id {
        shown.partner_address == saved.addresses?.namer
      } else {
        shown.partner_address is none
      }
  )
}

// The same refusal goes to anyone but a party, whatever their role.
pub fn hides_messages(db: State, user: User, id: Text) -> ProofOnly<Bool> fails nothing {
  claim result

  reply = outcome(() => messages.list(user, db, id))
  for_nothing = outcome(() => messages.list(user, State {}, id))
  proof_only(
    if is_party(user.id, db.on_record(id)) {
      reply is :replied(_)
    } else {
      identical(reply, for_nothing)
    }
  )
}

// A party is shown all of that settlement's messages, and none from any other.
pub fn shows_messages(db: State, user: User, id: Text) -> ProofOnly<Bool> fails nothing {
  claim result

  listed = messages.list(user, db, id) catch _ { return proof_only(true) }
  proof_only(
    (every shown in listed {
      any message_id: Text {
        is_shown_as(db.message_on_record((id, message_id)), user, shown)
      }
    })
      and every message_id: Text {
        saved = db.message_on_record((id, message_id))
        saved is none or any shown in listed { is_shown_as(saved, user, shown) }
      }
  )
}

spec fn is_shown_as(saved: Message?, user: User, shown: ShownMessage) -> Bool {
  saved is some(message)
    and shown.text == message.text
    and shown.is_own == (message.author_id == user.id)
}

pub fn lists_only_own(db: State, user: User, now: Now) -> ProofOnly<Bool> fails nothing {
  claim result

  listed = settlements.mine(user, db, now) catch _ { return proof_only(true) }
  proof_only(every summary in listed { is_party(user.id, db.on_record(summary.id)) })
}

// Nobody misses their turn because a settlement isn't in their list.
pub fn lists_all_own(db: State, user: User, now: Now, id: Text) -> ProofOnly<Bool> fails nothing {
  claim result

  listed = settlements.mine(user, db, now) catch _ { return proof_only(false) }
  proof_only(not is_party(user.id, db.on_record(id)) or any summary in listed { summary.id == id })
}

pub fn lists_only_referred(db: State, staff: Staff) -> ProofOnly<Bool> fails nothing {
  claim result

  listed = referrals.waiting(staff, db) catch _ { return proof_only(true) }
  proof_only(every request in listed { db.on_record(request.id)?.referral is not none })
}

// Each request is shown to every librarian who could decide it.
pub fn lists_all_referred(db: State, staff: Staff, id: Text) -> ProofOnly<Bool> fails nothing {
  claim result

  spec is_waiting = db.on_record(id) is some(saved)
    and saved.referral is not none
    and saved.ending is none
    and not is_party(User.of_staff(staff).id, saved)
  listed = referrals.waiting(staff, db) catch _ { return proof_only(not db.is_valid()) }
  proof_only(not is_waiting or any request in listed { request.id == id })
}

// ## The title and edition that were agreed

// They're the catalog's only if the invitation saved none.
spec fn agreed_citation(db: State, id: Text) -> Citation? {
  terms = try db.on_record(id)?.terms
  if terms.citation is not none { terms.citation } else { db.works.row(terms.work_id)?.citation() }
}

pub fn shows_agreed_citation(db: State, user: User, now: Now, id: Text) -> ProofOnly<Bool>
    fails nothing {
  claim result

  shown = settlements.one(user, db, now, id) catch _ { return proof_only(true) }
  proof_only(agreed_citation(db, id) == shown.citation)
}

spec fn is_agreed_title(db: State, id: Text, title: Str) -> Bool {
  agreed_citation(db, id) is some(agreed) and title == line.flatten(agreed.title)
}

pub fn lists_agreed_titles(db: State, user: User, now: Now) -> ProofOnly<Bool> fails nothing {
  claim result

  listed = settlements.mine(user, db, now) catch _ { return proof_only(true) }
  proof_only(every summary in listed { is_agreed_title(db, summary.id, summary.title) })
}

// A mail is written from this summary.
pub fn mails_agreed_title(db: State, who: Viewer, id: Text, now: Moment) -> ProofOnly<Bool>
    fails nothing {
  claim result

  summary = settlements.summary_for(db, who, id, now) else return proof_only(true)
  proof_only(is_agreed_title(db, id, summary.title))
}

pub fn refers_agreed_titles(db: State, staff: Staff) -> ProofOnly<Bool> fails nothing {
  claim result

  listed = referrals.waiting(staff, db) catch _ { return proof_only(true) }
  proof_only(every request in listed { agreed_citation(db, request.id)?.title == request.title })
}

// ## The gaps

spec fn is_gap(saved: Settlement, volume: Int) -> Bool {
  1 <= volume <= saved.terms.volume_count
    and not saved.terms.namer.listing.volumes.has(volume)
    and not saved.terms.chooser.listing.volumes.has(volume)
}

// They come from the invitation alone, at every stage and whatever the catalog or a shelf is now.
// Only a party is shown finishers, and just until there's a direction or an ending.
pub fn shows_gaps(db: State, user: User, now: Now, id: Text) -> ProofOnly<Bool> fails nothing {
  claim result

  shown = settlements.one(user, db, now, id) catch _ { return proof_only(true) }
  proof_only(
    db.on_record(id) is some(saved)
      and shown.gaps == saved.terms.gaps()
      and (every volume: Int { shown.gaps.has(volume) == is_gap(saved, volume) })
      and (shown.finishers is not none)
        == (is_party(user.id, saved)
          and not shown.gaps.is_empty()
          and saved.deal is none
          and saved.ending is none)
  )
}

spec fn is_marked_rightly(db: State, id: Text, is_partial: Bool) -> Bool {
  db.on_record(id) is some(saved) and is_partial == saved.terms.is_partial()
}

pub fn marks_own(db: State, user: User, now: Now) -> ProofOnly<Bool> fails nothing {
  claim result

  listed = settlements.mine(user, db, now) catch _ { return proof_only(true) }
  proof_only(every summary in listed { is_marked_rightly(db, summary.id, summary.is_partial) })
}

pub fn marks_mail(db: State, who: Viewer, id: Text, now: Moment) -> ProofOnly<Bool> fails nothing {
  claim result

  summary = settlements.summary_for(db, who, id, now) else return proof_only(true)
  proof_only(is_marked_rightly(db, id, summary.is_partial))
}

pub fn marks_requests(db: State, staff: Staff) -> ProofOnly<Bool> fails nothing {
  claim result

  listed = referrals.waiting(staff, db) catch _ { return proof_only(true) }
  proof_only(every request in listed { is_marked_rightly(db, request.id, request.is_partial) })
}
