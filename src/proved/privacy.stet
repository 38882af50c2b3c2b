// Proves that a settlement and its messages are sent to all who may see them, and to nobody else.
import server/backend { Now, Staff, User }
import ../messages { ShownMessage }
import ../referrals
import ../settlements
import ../state { Message, State }
import ./definitions { is_party, may_see }

type Outcome<T, E> = replied(T) | refused(E)

fn outcome<T, E>(query: fn() -> T fails E) -> Outcome<T, E> {
  :replied(query() catch refusal { return :refused(refusal) })
}

// Whoever may not see it gets just the refusal that they would from a server that had no rows.
pub fn hides_settlement(db: State, user: User, now: Now, id: Text) -> ProofOnly<Bool>
    fails nothing {
  claim result

  reply = outcome(() => settlements.one(user, db, now, id))
  for_nothing = outcome(() => settlements.one(user, State {}, now, id))
  proof_only(may_see(user, db.on_record(id)) or identical(reply, for_nothing))
}

// ## Messages

// That same refusal goes to anyone but a party, whatever their role.
pub fn hides_messages(db: State, user: User, id: Text) -> ProofOnly<Bool> fails nothing {
  claim result

  reply = outcome(() => messages.list(user, db, id))
  for_nothing = outcome(() => messages.list(user, State {}, id))
  proof_only(
    if is_party(user.id, db.on_record(id)) {
      reply is :replied(_)
    } else {
      identical(reply, for_nothing)
    }
  )
}

// A party is shown all of that settlement's messages, and none from any other.
pub fn shows_messages(db: State, user: User, id: Text) -> ProofOnly<Bool> fails nothing {
  claim result

  listed = messages.list(user, db, id) catch _ { return proof_only(true) }
  proof_only(
    (every shown in listed {
      any message_id: Text {
        is_shown_as(db.message_on_record((id, message_id)), user, shown)
      }
    })
      and every message_id: Text {
        saved = db.message_on_record((id, message_id))
        saved is none or any shown in listed { is_shown_as(saved, user, shown) }
      }
  )
}

spec fn is_shown_as(saved: Message?, user: User, shown: ShownMessage) -> Bool {
  saved is some(message)
    and shown.text == message.text
    and shown.is_own == (message.author_id == user.id)
}

// ## Which settlements a list has

pub fn lists_only_own(db: State, user: User, now: Now) -> ProofOnly<Bool> fails nothing {
  claim result

  listed = settlements.mine(user, db, now) catch _ { return proof_only(true) }
  proof_only(every summary in listed { is_party(user.id, db.on_record(summary.id)) })
}

// Nobody misses their turn because a settlement isn't in their list.
pub fn lists_all_own(db: State, user: User, now: Now, id: Text) -> ProofOnly<Bool> fails nothing {
  claim result

  listed = settlements.mine(user, db, now) catch _ { return proof_only(false) }
  proof_only(not is_party(user.id, db.on_record(id)) or any summary in listed { summary.id == id })
}

pub fn lists_only_referred(db: State, staff: Staff) -> ProofOnly<Bool> fails nothing {
  claim result

  listed = referrals.waiting(staff, db) catch _ { return proof_only(true) }
  proof_only(every request in listed { db.on_record(request.id)?.referral is not none })
}

// Each request is shown to every librarian who could decide it.
pub fn lists_all_referred(db: State, staff: Staff, id: Text) -> ProofOnly<Bool> fails nothing {
  claim result

  spec is_waiting = db.on_record(id) is some(saved)
    and saved.referral is not none
    and saved.ending is none
    and not is_party(User.of_staff(staff).id, saved)
  listed = referrals.waiting(staff, db) catch _ { return proof_only(not db.is_valid()) }
  proof_only(not is_waiting or any request in listed { request.id == id })
}
