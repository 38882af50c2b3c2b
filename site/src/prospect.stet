// What one direction of the deal would mean for the user.
import ../../share/sale { Price, Sale }
import ../../share/seat { Seat }
import ../../share/volumes
import ../../src/settlements { ShownSettlement }
import ./shelf { Shelf }
import ./wording { is_partial, is_recounted, money, near_seat, party, partner_name }

pub fn sale_to(shown: ShownSettlement, buyer: Seat, price: Price) -> Sale {
  (bought_by, sold_by) = (party(shown, buyer).listing, party(shown, buyer.other()).listing)
  Sale(shown.agreed_count, bought_by.volumes, sold_by.volumes, price)
}

// Draws the user's own shelf as the sale would leave it. With no price yet, there's no total.
pub view Prospect(
  shown: ShownSettlement,
  title: Str,
  buyer: Seat,
  price: Price?,
  children: view(),
) {
  live is_buying = buyer == near_seat(shown)
  live owned = party(shown, near_seat(shown)).listing.volumes
  live deal = sale_to(shown, buyer, price else 1)
  live kept = if @is_buying { @owned } else { @deal.seller_ends_with(@owned) }
  live sold = volumes.describe(@deal.volumes)

  <div class="prospect" class.buying={@is_buying} class.selling={not @is_buying}>
    <h3 class="eyebrow">{title}</h3>
    <p class="total">
      if @is_buying { "You pay " } else { "You receive " }
      if price is none { "…" } else { "{money(@deal.total, shown.currency)}" }
    </p>
    <p class="sum muted">
      "{@deal.volumes.size.with_noun("volume", "volumes")} × "
      if price is some(each_volume) { "{money(each_volume, shown.currency)}" } else { "the price" }
    </p>
    <Shelf
      count={shown.agreed_count}
      owned={@kept}
      bought={if @is_buying { @deal.volumes } else { [] }}
      scale={if shown.agreed_count > 16 { :small } else { :medium }}
    />
    <p class="result">
      if @is_buying and is_partial(shown) {
        "You get {@sold} from {partner_name(shown)}, and still lack {volumes.describe(shown.gaps)}."
      } else if @is_buying and is_recounted(shown) {
        "You get {@sold} from {partner_name(shown)}, which gives you all {shown.agreed_count} that you agreed on."
      } else if @is_buying {
        "You get {@sold} from {partner_name(shown)}, which completes your set."
      } else {
        "You send {@sold} to {partner_name(shown)}, and keep {volumes.describe(@kept)}."
      }
    </p>
    children()
  </div>
}
