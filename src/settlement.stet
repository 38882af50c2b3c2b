// A settlement as it's saved. It starts as an invitation, and each later step fills in one field.
// Only taking back a confirmation empties one, and that keeps its time in another.
import ../share/sale { Currency, Price, Sale }
import ../share/seat { Seat }
import ../share/volumes
import ./holding { Condition, Holding, HoldingKey, Listing }
import ./work { Citation, VolumeCount }

// `listing` is their holding as it was when the invitation was sent.
pub data Party { id: Text, listing: Listing }

// All that the two agree to. `citation` is the work's when the invitation was sent. One that an
// older release sent has none, and doesn't share addresses, since nobody was told that it would.
pub data Terms {
  work_id: Text,
  volume_count: VolumeCount,
  currency: Currency,
  namer: Party,
  chooser: Party,
  inviter: Seat,
  citation: Citation? = none,
  shares_addresses: Bool = false,
} where namer.id != chooser.id

pub fn Terms.party(self, seat: Seat) -> read Party {
  claim (result.id == @namer.id) == (seat is :namer)

  if seat is :namer { @namer } else { @chooser }
}

pub fn Terms.holding_key(self, seat: Seat) -> HoldingKey { (@work_id, @party(seat).id) }

// The volumes that the buyer will still lack, whoever that is.
pub fn Terms.gaps(self) -> List<Int> {
  volumes.gaps(@volume_count, @namer.listing.volumes, @chooser.listing.volumes)
}

pub fn Terms.is_partial(self) -> Bool {
  claim result == any volume in 1..=@volume_count {
    not @namer.listing.volumes.has(volume) and not @chooser.listing.volumes.has(volume)
  }

  not @gaps().is_empty()
}

pub fn Terms.seat_of(self, user_id: Str) -> Seat? {
  claim (result == :namer) == (user_id == @namer.id)
  claim (result == :chooser) == (user_id == @chooser.id)

  if user_id == @namer.id { :namer } else if user_id == @chooser.id { :chooser } else { none }
}

// The parties' email addresses. They're saved only at the acceptance, so no query on the State can
// give one away before then.
pub data Addresses { namer: Text, chooser: Text }

pub fn Addresses.of(self, seat: Seat) -> Text {
  if seat is :namer { @namer } else { @chooser }
}

// What the chooser does.
pub type Direction = buy | sell

pub data Offer { price: Price, at: Moment }
pub data Deal { buyer: Seat, sale: Sale, at: Moment }

pub type Reason = Text
  where not it.is_blank() and it.char_count() <= 1_000, "Say why, in up to 1,000 characters."

// A party's request for a librarian's help.
pub data Referral { by: Seat, reason: Reason, at: Moment }

// A confirmation that was taken back.
pub data Retraction { confirmed_at: Moment, at: Moment }

// A librarian's cancellation is `canceled_delivered` if it moved the shelves. The confirmations
// can't tell that, since older releases left the shelves whatever the buyer had confirmed.
pub type Outcome =
  | completed
  | declined
  | withdrawn
  | called_off(by: Seat)
  | unanswered
  | canceled(reason: Reason)
  | canceled_delivered(reason: Reason)

pub data Ending { outcome: Outcome, at: Moment }

// `volumes_came_at` and `payment_came_at` are each a confirmation's `confirmed_at`, and keep those
// names only because they're saved. To get a party's own, call `confirmation`.
pub data Settlement {
  terms: Terms,
  invited_at: Moment,
  agreed_at: Moment? = none,
  offer: Offer? = none,
  deal: Deal? = none,
  volumes_came_at: Moment? = none,
  payment_came_at: Moment? = none,
  referral: Referral? = none,
  ending: Ending? = none,
  addresses: Addresses? = none,
  volumes_retraction: Retraction? = none,
  payment_retraction: Retraction? = none,
}
  // The steps come in order.
  where (offer is none or agreed_at is not none)
    and (deal is none or offer is not none)
    and (deal is not none or (volumes_came_at is none and payment_came_at is none))
    and (deal is not none or (volumes_retraction is none and payment_retraction is none))
    and (addresses is none or (agreed_at is not none and terms.shares_addresses))

pub type Stage = invited | pricing | choosing | handover | ended

pub fn Settlement.stage(self) -> Stage {
  if @ending is not none { return :ended }
  if @deal is not none { return :handover }
  if @offer is not none { return :choosing }
  if @agreed_at is not none { :pricing } else { :invited }
}

// Whether it has the two holdings to itself.
pub fn Settlement.is_under_way(self) -> Bool { @agreed_at is not none and @ending is none }

pub fn Settlement.ended(self, outcome: Outcome, at: Moment) -> Settlement {
  Settlement { ..self, ending: Ending { outcome, at } }
}

// Whether it ended with the volumes that were sold on the buyer's shelf.
pub fn Settlement.has_moved_shelves(self) -> Bool {
  @ending?.outcome is some(:completed | :canceled_delivered(_))
}

// When its latest step was taken.
pub fn Settlement.moved_at(self) -> Moment {
  times = [
    @agreed_at,
    @offer?.at,
    @deal?.at,
    @volumes_came_at,
    @payment_came_at,
    @volumes_retraction?.at,
    @payment_retraction?.at,
    @referral?.at,
    @ending?.at,
  ]
  times.filter_map(at => at).max() else @invited_at
}

const days_to_choose = 14

// From this time on, the namer needn't wait for an answer.
pub fn Offer.answer_by(self) -> Moment { @at + 24h * days_to_choose }

pub fn Settlement.is_buyer(self, seat: Seat) -> Bool { @deal?.buyer == seat }

// A party's word that they've received their side of the sale, which is the volumes for the buyer
// and the payment for the seller. There's a `confirmed_at` only while it stands.
pub data Confirmation { confirmed_at: Moment?, retraction: Retraction? }

pub fn Confirmation.stands(self) -> Bool { @confirmed_at is not none }

const hours_to_take_back = 48

// From this time on, it's too late to take it back.
pub fn Confirmation.take_back_by(self) -> Moment? {
  @confirmed_at.map(at => at + 1h * hours_to_take_back)
}

pub fn Settlement.confirmation(self, seat: Seat) -> Confirmation {
  if @is_buyer(seat) {
    Confirmation { confirmed_at: @volumes_came_at, retraction: @volumes_retraction }
  } else {
    Confirmation { confirmed_at: @payment_came_at, retraction: @payment_retraction }
  }
}

pub fn Settlement.with_confirmation(self, seat: Seat, own: Confirmation) -> Settlement {
  if @is_buyer(seat) {
    Settlement { ..self, volumes_came_at: own.confirmed_at, volumes_retraction: own.retraction }
  } else {
    Settlement { ..self, payment_came_at: own.confirmed_at, payment_retraction: own.retraction }
  }
}

pub fn Terms.deal(self, price: Price, direction: Direction, at: Moment) -> Deal {
  claim (result.buyer == :chooser) == (direction == :buy)

  buyer: Seat = if direction is :buy { :chooser } else { :namer }
  (bought_by, sold_by) = (@party(buyer).listing, @party(buyer.other()).listing)
  Deal { buyer, sale: Sale(@volume_count, bought_by.volumes, sold_by.volumes, price), at }
}

// The volumes that this party has once the sale is complete.
pub fn Terms.volumes_after(self, deal: Deal, seat: Seat) -> List<Int> {
  owned = @party(seat).listing.volumes
  if seat == deal.buyer {
    deal.sale.buyer_ends_with(@volume_count, owned)
  } else {
    deal.sale.seller_ends_with(owned)
  }
}

// What this party's holding becomes when the settlement ends. It's none if they've sold all of it.
pub fn Settlement.holding_after(self, seat: Seat) -> Holding? {
  spec had = @terms.party(seat).listing.volumes
  spec has = result?.listing.volumes else []
  claim result?.settlement_id is none
  claim every volume in 1..=@terms.volume_count {
    if @deal is some(deal) and @has_moved_shelves() and deal.sale.volumes.has(volume) {
      has.has(volume) == (seat == deal.buyer)
    } else {
      has.has(volume) == had.has(volume)
    }
  }

  listing = @terms.party(seat).listing
  if @deal is some(deal) and @has_moved_shelves() {
    owned = @terms.volumes_after(deal, seat)
    if owned.is_empty() { return none }

    // What the buyer said of their own volumes may be untrue of those that they've bought.
    condition: Condition = if seat == deal.buyer { "" } else { listing.condition }
    return Holding { listing: Listing { ..listing, volumes: owned, condition } }
  }

  Holding { listing }
}
