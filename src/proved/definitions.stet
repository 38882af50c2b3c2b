// The proofs in this folder are about the calls that the page makes, and nothing calls their code.
// Each function makes a call as the page would, and claims to return true. Each file answers one
// question:
// - privacy.stet: who is sent a settlement or its messages at all?
// - screen.stet: what is a settlement's screen sent?
// - summaries.stet: what do the lists and the mail say of a settlement?
// - promises.stet: what does a mutation save, and when does it go through?
//
// This file has the definitions that they share. They go by the saved rows, and not by access.stet,
// turns.stet or obstacles.stet, so that one slip can't be in both the code and its proof.
import server/backend { User }
import ../../share/seat { Seat }
import ../settlement { Retraction, Settlement }
import ../state { State }
import ../work { Citation }

pub spec fn is_party(user_id: Str, saved: Settlement?) -> Bool {
  saved is some(it) and (user_id == it.terms.namer.id or user_id == it.terms.chooser.id)
}

// A scholar's rank is 0, and a librarian's or an admin's is higher.
pub spec fn may_see(user: User, saved: Settlement?) -> Bool {
  is_party(user.id, saved) or (user.role > 0 and saved?.referral is not none)
}

// The title and edition that were agreed. They're the catalog's only if the invitation saved none.
pub spec fn agreed_citation(db: State, id: Text) -> Citation? {
  terms = try db.on_record(id)?.terms
  if terms.citation is not none { terms.citation } else { db.works.row(terms.work_id)?.citation() }
}

// Whether it's under way, and the other party is marked as disabled.
pub spec fn is_left_alone(db: State, saved: Settlement, seat: Seat) -> Bool {
  saved.is_under_way() and db.departures.row(saved.terms.party(seat.other()).id) is not none
}

// What the settlement becomes if this user takes back their confirmation, or none if they may not.
pub spec fn taken_back(saved: Settlement?, user_id: Str, at: Moment) -> Settlement? {
  was = try saved
  deal = try was.deal
  if was.ending is not none { return none }
  if user_id == was.terms.party(deal.buyer).id {
    confirmed_at = try was.volumes_came_at
    if was.volumes_retraction is not none or at >= confirmed_at + 48h { return none }
    Settlement { ..was, volumes_came_at: none, volumes_retraction: Retraction { confirmed_at, at } }
  } else if user_id == was.terms.party(deal.buyer.other()).id {
    confirmed_at = try was.payment_came_at
    if was.payment_retraction is not none or at >= confirmed_at + 48h { return none }
    Settlement { ..was, payment_came_at: none, payment_retraction: Retraction { confirmed_at, at } }
  } else {
    none
  }
}
