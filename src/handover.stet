// What must never happen to two people's saved holdings when their settlement ends, and the proof
// that it doesn't.
part of state

// This goes by the catalog and the saved holdings, and not by the shelves in the terms or the
// volumes in the sale, which the code goes by. Only the gaps are from the terms, since those are
// what both were shown. However it ends, the shelves follow the buyer's word on whether the volumes
// came. The catalog may have more or fewer volumes by then than the set they agreed on.
fn harms_nobody(before: State, after: State, ended: Settlement) -> Bool {
  buyer = ended.deal?.buyer else :namer  // With no sale, either will do.
  (buyer_key, seller_key) = (ended.terms.holding_key(buyer), ended.terms.holding_key(buyer.other()))
  (buyer_had, seller_had) = (before.shelf(buyer_key), before.shelf(seller_key))
  (buyer_has, seller_has) = (after.shelf(buyer_key), after.shelf(seller_key))
  if ended.volumes_came_at is none { return buyer_has == buyer_had and seller_has == seller_had }

  work = before.works.get(ended.terms.work_id) else return false
  gaps = ended.terms.gaps()
  lacks_just_gaps = every volume in 1..=ended.terms.volume_count {
    buyer_has.has(volume) != gaps.has(volume)
  }

  lacks_just_gaps and every volume in 1..=work.volume_count {
    // The buyer has a copy just if either of them had, and the seller just if there were two.
    buyer_has.has(volume) == (buyer_had.has(volume) or seller_had.has(volume))
      and seller_has.has(volume) == (buyer_had.has(volume) and seller_had.has(volume))
  }
}

fn State.shelf(self, key: HoldingKey) -> List<Int> { @holdings.get(key)?.listing.volumes else [] }

// An owner's words stay as they wrote them, except that their Condition goes if the shelf has
// gained a volume, since they never said it of that one. This goes by the saved holdings too.
fn keeps_words_true(before: State, after: State, key: HoldingKey) -> Bool {
  had = before.holdings.get(key)?.listing else return false
  has = after.holdings.get(key)?.listing else return true
  has_gained = has.volumes.any(volume => not had.volumes.has(volume))
  has.place == had.place
    and if has_gained { has.condition == "" } else { has.condition == had.condition }
}

// Each settlement that this change ends gives back its holdings, by the terms and the deal that it
// already had, and moves the volumes just if the buyer has confirmed them.
spec fn releases_as_agreed(before: State, after: State) -> Bool {
  every id: Text {
    if before.settlement(id) is some(was)
        and after.settlement(id) is some(ended)
        and was.is_under_way()
        and not ended.is_under_way() {
      ended.terms == was.terms
        and ended.deal == was.deal
        and ended.has_moved_shelves() == (ended.volumes_came_at is not none)
        and after.has_released(ended)
    }
  }
}

// `State.rules` has both of these requirements proved of every change.
pub proof fn no_ending_harms_anyone(before: State, after: State, id: Text) {
  require before.is_valid()
  require releases_as_agreed(before, after)
  claim if before.settlement(id) is some(was)
      and after.settlement(id) is some(ended)
      and was.is_under_way()
      and not ended.is_under_way() {
    harms_nobody(before, after, ended)
  }
}

pub proof fn no_ending_misdescribes_a_shelf(before: State, after: State, id: Text, seat: Seat) {
  require before.is_valid()
  require releases_as_agreed(before, after)
  claim if before.settlement(id) is some(was)
      and after.settlement(id) is some(ended)
      and was.is_under_way()
      and not ended.is_under_way() {
    keeps_words_true(before, after, ended.terms.holding_key(seat))
  }
}

// While a settlement is under way, each saved holding has a volume that the other lacks. Once it
// has a direction, the buyer owes the price once for each such volume of the seller's, and for no
// other.
pub proof fn nobody_pays_for_nothing(db: State, id: Text, saved: Settlement, buyer: Seat) {
  require db.is_valid() and db.settlement(id) == saved and saved.is_under_way()

  spec buyer_has = db.shelf(saved.terms.holding_key(buyer))
  spec seller_has = db.shelf(saved.terms.holding_key(buyer.other()))
  claim any volume in seller_has { not buyer_has.has(volume) }
  claim if saved.deal is some(deal) and deal.buyer == buyer {
    saved.offer is some(offer)
      and deal.sale.total.units == offer.price.units * deal.sale.volumes.size
      and (every i in 1..deal.sale.volumes.size { deal.sale.volumes[i - 1] < deal.sale.volumes[i] })
      and every volume: Int {
        deal.sale.volumes.has(volume) == (seller_has.has(volume) and not buyer_has.has(volume))
      }
  }

  row_is_valid(db, id)
}
