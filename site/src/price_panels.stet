// The heart of a settlement: one names a price without knowing their side, and the other chooses.
import calls
import locale
import widgets/dialog
import ../../share/sale { Price }
import ../../share/seat { Seat }
import ../../share/volumes
import ../../src/moves
import ../../src/settlement { Direction }
import ../../src/settlements { ShownSettlement }
import ./prospect { Prospect, sale_to }
import ./wording { is_partial, money, partner_name }

pub view PricingPanel(shown: ShownSettlement) {
  if shown.moves.has(:name_price) {
    <PriceForm shown={shown}/>
  } else {
    <h2>"Waiting for {partner_name(shown)} to name a price"</h2>
    <p>"They won't know whether you'll buy or sell. You'll choose once you've seen it."</p>
    <ChooserProspects shown={shown} price={none}/>
  }
  <div><button class="link" on.click={await call_off(shown.id)}>"Call it off"</button></div>
}

fn call_off(id: Str) {
  detail = "Both shelves will be free again."
  if await dialog.confirm(
    "Call this settlement off?",
    detail,
    accept: "Yes, call it off",
    decline: "Go on with it",
  ) {
    await Server.moves.call_off(id)
  }
}

view PriceForm(shown: ShownSettlement) {
  var typed = ""
  live proposed = sale.read_price(@typed)

  <h2>"Name a price per volume"</h2>
  <p>
    "{partner_name(shown)} will then choose to buy or to sell at it. Name one that you'd be content with either way."
  </p>
  <form
    class="row price"
    on.submit={
      price =
        @proposed else fail calls.invalid("Enter a price from 0.01 to 100,000, such as 42.50.")
      await name_price(shown, price)
    }
  >
    <div class="input">
      <span>{shown.currency.code}</span>
      <input
        aria-label="Price per volume"
        inputmode="decimal"
        placeholder="0.00"
        value={edit @typed}
      />
    </div>
    <button class="primary">"Name this price"</button>
  </form>
  <NamerProspects shown={shown} price={@proposed}/>
}

fn name_price(shown: ShownSettlement, price: Price) {
  paid = money(sale_to(shown, :namer, price).total, shown.currency)
  received = money(sale_to(shown, :chooser, price).total, shown.currency)
  detail = "You'll either receive {received} or pay {paid}. You can't change the price or back out."
  if await dialog.confirm(
    "Name {money(price, shown.currency)} a volume?",
    with_gaps(shown, detail),
    accept: "Name it",
  ) {
    await Server.moves.name_price(shown.id, price)
  }
}

// A question covers the screen, so it has to give the gaps itself.
fn with_gaps(shown: ShownSettlement, detail: Str) -> Text {
  if not is_partial(shown) { return detail }
  "The buyer will still lack {volumes.describe(shown.gaps)}. {detail}"
}

pub view ChoosingPanel(shown: ShownSettlement) {
  offer = shown.offer else return
  price = money(offer.price, shown.currency)
  deadline = locale.date_time(shown.choose_by else return)

  if shown.seat is none {
    <h2>
      "{shown.namer.name} has named {price} a volume, and {shown.chooser.name} has yet to choose"
    </h2>
    <p class="muted deadline">"{shown.namer.name} may close the settlement from {deadline}."</p>
  } else if shown.moves.has(:choose) {
    <h2>"{partner_name(shown)} has named {price} a volume. Will you buy or sell?"</h2>
    <ChooserProspects shown={shown} price={offer.price}/>
    <p class="muted deadline">
      "If you haven't chosen by {deadline}, they may close the settlement."
    </p>
  } else {
    <h2>"You've named {price} a volume. Waiting for {partner_name(shown)} to choose"</h2>
    <NamerProspects shown={shown} price={offer.price}/>
    if shown.moves.has(:close_unanswered) {
      <div class="row">
        <button on.click={await Server.moves.close_unanswered(shown.id)}>
          "Close it unanswered"
        </button>
        <p class="muted deadline">
          "Their answer was due by {deadline}. Closing frees both shelves."
        </p>
      </div>
    } else {
      <p class="muted deadline">
        "If they haven't chosen by {deadline}, you may close the settlement."
      </p>
    }
  }
}

view NamerProspects(shown: ShownSettlement, price: Price?) {
  <div class="prospects">
    <Prospect shown={shown} title="If {partner_name(shown)} buys" buyer={:chooser} price={price}/>
    <Prospect shown={shown} title="If {partner_name(shown)} sells" buyer={:namer} price={price}/>
  </div>
}

view ChooserProspects(shown: ShownSettlement, price: Price?) {
  <div class="prospects">
    <Prospect shown={shown} title="If you buy" buyer={:chooser} price={price}>
      if price is some(named) {
        <button class="primary" on.click={await choose(shown, :buy, named)}>"Buy theirs"</button>
      }
    </Prospect>
    <Prospect shown={shown} title="If you sell" buyer={:namer} price={price}>
      if price is some(named) {
        <button class="primary" on.click={await choose(shown, :sell, named)}>"Sell mine"</button>
      }
    </Prospect>
  </div>
}

fn choose(shown: ShownSettlement, direction: Direction, price: Price) {
  (verb, buyer) = if direction is :buy { ("Buy", Seat.chooser) } else { ("Sell", Seat.namer) }
  deal = sale_to(shown, buyer, price)
  question = "{verb} {volumes.describe(deal.volumes)} for {money(deal.total, shown.currency)}?"
  detail = with_gaps(shown, "This binds you both, and can't be changed.")
  if await dialog.confirm(question, detail, accept: verb) {
    await Server.moves.choose(shown.id, direction)
  }
}
