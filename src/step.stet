// What has to be true of any change to a settlement, whichever code makes it. rules.stet applies
// each of these. They don't call turns.stet or `Settlement.confirmation`, so that one slip can't be
// in both the code and its check.
import ../share/sale { Sale }
import ./settlement { Retraction, Settlement }

// One settlement before and after a change, with who made that change and when.
pub data Step { was: Settlement, is_now: Settlement, user_id: Text, is_librarian: Bool, at: Moment }

// What's been recorded stays as it is.
fn is_kept<T: Equal>(was: T?, is_now: T?) -> Bool { was is none or is_now == was }

pub fn Step.keeps_price(self) -> Bool { is_kept(@was.offer, @is_now.offer) }

pub fn Step.keeps_history(self) -> Bool {
  if @was.ending is not none { return @is_now == @was }
  @is_now.terms == @was.terms
    and @is_now.invited_at == @was.invited_at
    and is_kept(@was.agreed_at, @is_now.agreed_at)
    and is_kept(@was.addresses, @is_now.addresses)
    and is_kept(@was.deal, @is_now.deal)
    and is_kept(@was.referral, @is_now.referral)
    and is_kept(@was.volumes_retraction, @is_now.volumes_retraction)
    and is_kept(@was.payment_retraction, @is_now.payment_retraction)
    and (is_kept(@was.volumes_came_at, @is_now.volumes_came_at)
      or (@takes_back_volumes()
        and @is_now.volumes_retraction?.confirmed_at == @was.volumes_came_at))
    and (is_kept(@was.payment_came_at, @is_now.payment_came_at)
      or (@takes_back_payment()
        and @is_now.payment_retraction?.confirmed_at == @was.payment_came_at))
}

// Each is true at most once in a settlement, since a retraction stays on record.
fn Step.takes_back_volumes(self) -> Bool {
  @was.volumes_retraction is none and @is_now.volumes_retraction is not none
}

fn Step.takes_back_payment(self) -> Bool {
  @was.payment_retraction is none and @is_now.payment_retraction is not none
}

fn Step.is_by_invitee(self) -> Bool { @user_id == @was.terms.party(@was.terms.inviter.other()).id }

pub fn Step.is_accepting(self) -> Bool { @was.agreed_at is none and @is_now.agreed_at is not none }

pub fn Step.accepts_fairly(self) -> Bool { not @is_accepting() or @is_by_invitee() }

pub fn Step.prices_fairly(self) -> Bool {
  if @was.offer is not none { return true }
  offer = @is_now.offer else return true
  @user_id == @was.terms.namer.id and @was.agreed_at is not none and offer.at == @at
}

pub fn Step.chooses_fairly(self) -> Bool {
  if @was.deal is not none or @is_now.deal is none { return true }
  @user_id == @was.terms.chooser.id and @was.offer is not none
}

pub fn Step.charges_rightly(self) -> Bool {
  if @was.deal is not none { return true }
  deal = @is_now.deal else return true
  offer = @is_now.offer else return false
  terms = @was.terms
  (buyer, seller) = (terms.party(deal.buyer), terms.party(deal.buyer.other()))
  deal.sale == Sale(terms.volume_count, buyer.listing.volumes, seller.listing.volumes, offer.price)
}

pub fn Step.confirms_fairly(self) -> Bool {
  deal = @is_now.deal else return true
  (buyer, seller) = (@was.terms.party(deal.buyer), @was.terms.party(deal.buyer.other()))
  (@is_now.volumes_came_at == @was.volumes_came_at or @user_id == buyer.id)
    and (@is_now.payment_came_at == @was.payment_came_at or @user_id == seller.id)
}

// The code goes by `Confirmation.take_back_by`, so this mustn't.
const two_days = 48h

pub fn Step.takes_back_fairly(self) -> Bool {
  if not @takes_back_volumes() and not @takes_back_payment() { return true }
  deal = @was.deal else return false
  (seat, standing, retraction) = if @takes_back_volumes() {
    (deal.buyer, @was.volumes_came_at, @is_now.volumes_retraction)
  } else {
    (deal.buyer.other(), @was.payment_came_at, @is_now.payment_retraction)
  }

  confirmed_at = standing else return false
  @user_id == @was.terms.party(seat).id
    and @at < confirmed_at + two_days
    and retraction == Retraction { confirmed_at, at: @at }
}

pub fn Step.takes_back_nothing_else(self) -> Bool {
  if @takes_back_volumes() {
    @is_now == Settlement {
      ..@was,
      volumes_came_at: none,
      volumes_retraction: @is_now.volumes_retraction,
    }
  } else if @takes_back_payment() {
    @is_now == Settlement {
      ..@was,
      payment_came_at: none,
      payment_retraction: @is_now.payment_retraction,
    }
  } else {
    true
  }
}

pub fn Step.refers_fairly(self) -> Bool {
  if @was.referral is not none { return true }
  referral = @is_now.referral else return true
  @user_id == @was.terms.party(referral.by).id
}

// Until there's a price either of them can leave, so no librarian has any need to see it.
pub fn Step.refers_after_price(self) -> Bool {
  @was.referral is not none or @is_now.referral is none or @was.offer is not none
}

// Neither has a move left once both have confirmed, so their holdings would be stuck.
pub fn Step.completes_once_both_confirm(self) -> Bool {
  if @is_now.volumes_came_at is none or @is_now.payment_came_at is none { return true }
  is_second = @was.volumes_came_at is none or @was.payment_came_at is none
  not is_second or @is_now.ending?.outcome == :completed
}

// The code goes by `Offer.answer_by`, so this mustn't.
const fourteen_days = 336h

pub fn Step.ends_fairly(self) -> Bool {
  if @was.ending is not none { return true }
  ending = @is_now.ending else return true
  (terms, is_invitation) = (@was.terms, @is_now.agreed_at is none)
  may_cancel = @is_librarian and @was.referral is not none and terms.seat_of(@user_id) is none
  match ending.outcome {
    :completed => @is_now.volumes_came_at is not none and @is_now.payment_came_at is not none
    :declined => is_invitation and @is_by_invitee()
    :withdrawn => is_invitation and @user_id == terms.party(terms.inviter).id
    :called_off(by) => @is_now.offer is none and @user_id == terms.party(by).id
    :canceled(_) => may_cancel and @is_now.volumes_came_at is none
    :canceled_delivered(_) => may_cancel and @is_now.volumes_came_at is not none
    :unanswered => @is_now.deal is none
      and @user_id == terms.namer.id
      and @was.offer is some(offer)
      and @at >= offer.at + fourteen_days
  }
}
