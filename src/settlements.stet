// What the page shows of settlements.
import server/backend { Now, User }
import ../share/sale { Currency }
import ../share/seat { Seat }
import ./access
import ./account
import ./catalog { ShownWork }
import ./holding { Listing }
import ./invitations
import ./settlement { Deal, Ending, Offer, Party, Stage }
import ./state { State }
import ./turns { Move, Obstacle }

pub data ShownParty { name: Text, listing: Listing }

// `volume_count` is what the work had at the time, and `seat` is the user's own.
pub data ShownSettlement {
  id: Text,
  work: ShownWork,
  volume_count: Int,
  currency: Currency,
  namer: ShownParty,
  chooser: ShownParty,
  inviter: Seat,
  seat: Seat?,
  stage: Stage,
  obstacle: Obstacle?,
  moves: List<Move>,
  invited_at: Moment,
  agreed_at: Moment?,
  offer: Offer?,
  answer_by: Moment?,
  deal: Deal?,
  volumes_came_at: Moment?,
  payment_came_at: Moment?,
  ending: Ending?,
}

export query one(user: User, db: State, now: Now, id: Text) -> ShownSettlement {
  saved = access.settlement(db, user, id)
  (terms, seat) = (saved.terms, saved.terms.seat_of(user.id))
  obstacle = invitations.obstacle(db, saved)
  ShownSettlement {
    id,
    work: catalog.shown(db, terms.work_id),
    volume_count: terms.volume_count,
    currency: terms.currency,
    namer: shown_party(db, terms.namer),
    chooser: shown_party(db, terms.chooser),
    inviter: terms.inviter,
    seat,
    stage: saved.stage(),
    obstacle,
    moves: seat.map(own => turns.allowed(saved, own, now, obstacle)) else [],
    invited_at: saved.invited_at,
    agreed_at: saved.agreed_at,
    offer: saved.offer,
    answer_by: saved.offer.map(offer => offer.answer_by()),
    deal: saved.deal,
    volumes_came_at: saved.volumes_came_at,
    payment_came_at: saved.payment_came_at,
    ending: saved.ending,
  }
}

fn shown_party(db: State, party: Party) -> ShownParty {
  ShownParty { name: account.name_of(db, party.id), listing: party.listing }
}
