// What the page shows of settlements.
import fields
import server/backend { Now, User }
import ../share/line { Line }
import ../share/sale { Currency, Money }
import ../share/seat { Seat }
import ./access { Viewer }
import ./account
import ./catalog { ShownWork }
import ./finishers { Finishers, Pool }
import ./holding { Listing }
import ./mail_limit
import ./obstacles
import ./settlement { Deal, Ending, Offer, Party, Referral, Retraction, Settlement, Stage }
import ./state { State }
import ./status
import ./turns { Finality, Move, Obstacle }
import ./work { Citation }

// One party's view of a settlement, for their lists and for the mail that they're sent.
// `is_live` is false once it has ended, and while it's an invitation that can't be accepted.
//
// Only notices.stet reads `advice`, `is_unaccepted` and `has_partner_left`. The page is still sent
// them, since every open tab would have to reload if they went.
pub data Summary {
  key id: Text,
  work_id: Text,
  title: Line,
  partner_id: Text,
  partner: Line,
  status: Text,
  advice: Text?,
  is_turn: Bool,
  is_live: Bool,
  is_unaccepted: Bool,
  is_under_way: Bool,
  has_partner_left: Bool,
  is_completed: Bool,
  is_partial: Bool,
  currency: Currency,
  total: Money?,
  moved_at: Moment,
}

pub Summary is fields.Fields

export query mine(user: User, db: State, now: Now) -> List<Summary> {
  access.own_settlements(db, access.viewer(user)).map(((id, saved)) => {
    summary(db, id, saved, saved.terms.seat_of(user.id) else panic("it's their own"), now)
  })
}

// Returns none unless they're a party to it.
pub fn summary_for(db: State, who: Viewer, id: Str, now: Moment) -> Summary? {
  saved = try access.visible_settlement(db, who, id)
  summary(db, id, saved, try saved.terms.seat_of(who.id), now)
}

fn summary(db: State, id: Str, saved: Settlement, seat: Seat, now: Moment) -> Summary {
  (terms, obstacle) = (saved.terms, obstacles.find(db, saved, seat))
  partner_id = terms.party(seat.other()).id
  moves = turns.allowed(saved, seat, now, obstacle)
  (obstacle_to_accepting, has_partner_left) = as_sent(saved, obstacle)
  Summary {
    id,
    work_id: terms.work_id,
    title: line.flatten(db.citation(terms).title),
    partner_id,
    partner: account.name_of(db, partner_id),
    status: status.describe(saved, seat, moves, obstacle),
    advice: status.advice(saved),
    is_turn: turns.is_turn(moves),
    is_live: saved.ending is none and obstacle_to_accepting is none,
    is_unaccepted: mail_limit.covers(saved, seat),
    is_under_way: saved.is_under_way(),
    has_partner_left,
    is_completed: saved.ending?.outcome == :completed,
    is_partial: terms.is_partial(),
    currency: terms.currency,
    total: saved.deal?.sale.total,
    moved_at: saved.moved_at(),
  }
}

// Open tabs expect an obstacle in two fields: `obstacle` for an invitation, and `has_partner_left`
// for a settlement that's under way. So the second is false for every invitation.
fn as_sent(saved: Settlement, obstacle: Obstacle?) -> (Obstacle?, Bool) {
  if saved.is_under_way() { (none, obstacle == :partner_left) } else { (obstacle, false) }
}

pub data ShownParty { name: Line, listing: Listing }

// `citation`, `agreed_count` and `gaps` are what was agreed, and `cataloged` is the work as it is
// now. `seat` is the user's own. A librarian who was asked for help has none, and no partner.
// There's a `take_back_by` only while the user can take back their confirmation, and `finality` is
// about one that they have yet to make. For `obstacle` and `has_partner_left`, see `as_sent`.
//
// A tab that's open on an earlier release reloads only if a name that it expects has gone. So when
// such a tab would mislead its user, a release renames a field here, and never uses the old name
// again. upgrade.tests has those names.
pub data ShownSettlement {
  id: Text,
  cataloged: ShownWork,
  citation: Citation,
  agreed_count: Int,
  gaps: List<Int>,
  finishers: Finishers?,
  currency: Currency,
  namer: ShownParty,
  chooser: ShownParty,
  inviter: Seat,
  seat: Seat?,
  shares_addresses: Bool,
  partner_address: Text?,
  stage: Stage,
  obstacle: Obstacle?,
  has_partner_left: Bool,
  moves: List<Move>,
  invited_at: Moment,
  agreed_at: Moment?,
  offer: Offer?,
  choose_by: Moment?,
  deal: Deal?,
  volumes_confirmed_at: Moment?,
  payment_confirmed_at: Moment?,
  volumes_retraction: Retraction?,
  payment_retraction: Retraction?,
  take_back_by: Moment?,
  finality: Finality?,
  needs_description: Bool,
  referral: Referral?,
  ending: Ending?,
  moved_at: Moment,
}

export query one(user: User, db: State, now: Now, id: Text) -> ShownSettlement {
  saved = access.settlement(db, user, id)
  (terms, seat) = (saved.terms, saved.terms.seat_of(user.id))
  obstacle = obstacles.find(db, saved, seat)
  moves = seat.map(own => turns.allowed(saved, own, now, obstacle)) else []
  (obstacle_to_accepting, has_partner_left) = as_sent(saved, obstacle)
  ShownSettlement {
    id,
    cataloged: catalog.shown(db, terms.work_id),
    citation: db.citation(terms),
    agreed_count: terms.volume_count,
    gaps: terms.gaps(),
    finishers: if seat is none { none } else { current_finishers(db, saved) },
    currency: terms.currency,
    namer: shown_party(db, terms.namer),
    chooser: shown_party(db, terms.chooser),
    inviter: terms.inviter,
    seat,
    shares_addresses: terms.shares_addresses,
    partner_address: partner_address(saved, seat),
    stage: saved.stage(),
    obstacle: obstacle_to_accepting,
    has_partner_left,
    moves,
    invited_at: saved.invited_at,
    agreed_at: saved.agreed_at,
    offer: saved.offer,
    choose_by: saved.offer.map(offer => offer.answer_by()),
    deal: saved.deal,
    volumes_confirmed_at: saved.volumes_came_at,
    payment_confirmed_at: saved.payment_came_at,
    volumes_retraction: saved.volumes_retraction,
    payment_retraction: saved.payment_retraction,
    take_back_by: if moves.has(:take_back) and seat is some(own) {
      saved.confirmation(own).take_back_by()
    } else {
      none
    },
    finality: if seat is some(own) { turns.finality(saved, own) } else { none },
    needs_description: seat is some(own) and needs_description(db, saved, own),
    referral: saved.referral,
    ending: saved.ending,
    moved_at: saved.moved_at(),
  }
}

// They're shown for as long as they could sway someone's decision.
fn current_finishers(db: State, saved: Settlement) -> Finishers? {
  terms = saved.terms
  if saved.deal is not none or saved.ending is not none or not terms.is_partial() { return none }
  Pool(db, terms.work_id).finishers(terms.namer, terms.chooser)
}

// Whether this party bought, and has a shelf with no Condition, though one of the two had one.
fn needs_description(db: State, saved: Settlement, seat: Seat) -> Bool {
  terms = saved.terms
  saved.has_moved_shelves()
    and saved.is_buyer(seat)
    and Seat.all.any(either => not terms.party(either).listing.condition.is_blank())
    and db.holdings.get(terms.holding_key(seat)) is some(holding)
    and holding.listing.condition.is_blank()
}

fn partner_address(saved: Settlement, seat: Seat?) -> Text? {
  (try saved.addresses).of((try seat).other())
}

fn shown_party(db: State, party: Party) -> ShownParty {
  ShownParty { name: account.name_of(db, party.id), listing: party.listing }
}
