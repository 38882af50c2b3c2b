// Finds what's holding up an invitation or a settlement.
import ../share/seat { Seat }
import ./settlement { Settlement, Terms }
import ./state { State }
import ./turns { Obstacle }

// `seat` is that of whoever is looking. A librarian has none, and so has no partner to lose.
pub fn find(db: State, saved: Settlement, seat: Seat?) -> Obstacle? {
  match saved.stage() {
    :invited => to_accepting(db, saved.terms)
    :ended => none
    else => if has_left(db, saved.terms, (try seat).other()) { :partner_left } else { none }
  }
}

pub fn to_accepting(db: State, terms: Terms) -> Obstacle? {
  if Seat.all.any(seat => has_left(db, terms, seat)) { return :partner_left }
  if objector(db, terms) is some(by) { return :complete_sets_only(by) }
  if db.can_begin(terms) { return none }
  is_busy =
    Seat.all.any(seat => db.holdings.get(terms.holding_key(seat))?.settlement_id is not none)
  if is_busy { return :in_another_settlement }
  if db.is_revised(terms) { :entry_changed } else { :holding_changed }
}

fn has_left(db: State, terms: Terms, seat: Seat) -> Bool { db.departures.has(terms.party(seat).id) }

// The party who wants complete sets only, if these terms leave gaps. If both do, it's the one who
// is invited, since the next move is theirs.
pub fn objector(db: State, terms: Terms) -> Seat? {
  if not terms.is_partial() { return none }
  if db.complete_sets_only.has(terms.party(terms.inviter.other()).id) {
    return terms.inviter.other()
  }

  if db.complete_sets_only.has(terms.party(terms.inviter).id) { terms.inviter } else { none }
}
