// A settlement after the choice: the exchange of books and money, and how it all ended.
import icons { Drawing, Icon }
import locale
import widgets/dialog
import ../../share/seat { Seat }
import ../../share/volumes
import ../../src/moves
import ../../src/settlement { Deal }
import ../../src/settlements { ShownSettlement }
import ./history { how_it_ended }
import ./shelf { Shelf }
import ./wording { cloth_of, is_partial, is_recounted, money, object, partner_name, party, subject }

pub view HandoverPanel(shown: ShownSettlement) {
  deal = shown.deal else return

  <h2>{headline(shown, deal)}</h2>
  <BuyersShelf shown={shown} deal={deal}/>
  <ul class="list exchange">
    <ExchangeRow
      shown={shown}
      icon={icons.package}
      title="The books: {volumes.describe(deal.sale.volumes)}"
      recipient={deal.buyer}
      is_confirmed={shown.volumes_confirmed_at is not none}
      label="The volumes have come"
      question="Have all the volumes come?"
      on.confirm={await Server.moves.confirm_volumes(shown.id)}
    />
    <ExchangeRow
      shown={shown}
      icon={icons.banknote}
      title="The payment: {money(deal.sale.total, shown.currency)}"
      recipient={deal.buyer.other()}
      is_confirmed={shown.payment_confirmed_at is not none}
      label="The payment has come"
      question="Has the whole payment come?"
      on.confirm={await Server.moves.confirm_payment(shown.id)}
    />
  </ul>
  <p class="muted">
    "Postage and payment are arranged between the two owners. Both shelves are brought up to date once each has confirmed."
  </p>
}

// One side of the sale. `label` and `question` are for the button by which its recipient confirms.
view ExchangeRow(
  shown: ShownSettlement,
  icon: Drawing,
  title: Str,
  recipient: Seat,
  is_confirmed: Bool,
  label: Str,
  question: Str,
  on.confirm,
) {
  <li>
    <Icon name={icon}/>
    <div>
      <strong>{title}</strong>
      <small>"From {object(shown, recipient.other())} to {object(shown, recipient)}"</small>
    </div>
    <span class="badge" class.success={is_confirmed}>
      if is_confirmed { "Received" } else { "Not received yet" }
    </span>
    if shown.seat == recipient {
      if shown.moves.has(:confirm_volumes) or shown.moves.has(:confirm_payment) {
        <ConfirmButton
          key={shown.finality}
          shown={shown}
          label={label}
          question={question}
          on.confirm={await on.confirm()}
        />
      }
      <TakeBack shown={shown}/>
    }
  </li>
}

// Its key closes an open question if the partner's move makes that untrue.
view ConfirmButton(shown: ShownSettlement, label: Str, question: Str, on.confirm) {
  <button
    class="primary"
    on.click={
      if await dialog.confirm(question, caution(shown), accept: "Yes", decline: "Not yet") {
        await on.confirm()
      }
    }
  >
    {label}
  </button>
}

fn caution(shown: ShownSettlement) -> Text {
  match shown.finality {
    some(:has_taken_back) => "You can't take this back, since you've already done so once."
    some(:completes_sale) => "You can't take this back, since it completes the sale."
    none => "You can take this back within 48 hours, unless {partner_name(shown)} has confirmed too or a librarian has canceled by then."
  }
}

view TakeBack(shown: ShownSettlement) {
  deadline = shown.take_back_by else return

  <div class="row take-back">
    <button on.click={await take_back(shown)}>"Take back my confirmation"</button>
    <p class="muted deadline">
      "You can do this until {locale.date_time(deadline, :full)}, unless the settlement ends first."
    </p>
  </div>
}

fn take_back(shown: ShownSettlement) {
  detail = "It will be your turn again, and {partner_name(shown)} will be told. You can do this only once in this settlement."
  if await dialog.confirm(
    "Take back your confirmation?",
    detail,
    accept: "Take it back",
    decline: "Let it stand",
  ) {
    await Server.moves.take_back(shown.id)
  }
}

pub view EndedPanel(shown: ShownSettlement) {
  ending = shown.ending else return

  if ending.outcome is :completed and shown.deal is some(deal) {
    if not (is_partial(shown) or is_recounted(shown)) {
      <p class="eyebrow">"One more complete set"</p>
    }
    <h2>{headline(shown, deal)}</h2>
    <BuyersShelf shown={shown} deal={deal}/>
  } else {
    <h2>{how_it_ended(shown, ending.outcome)}</h2>
    if ending.outcome is :canceled(reason) | :canceled_delivered(reason) {
      <p class="written">{reason}</p>
      <Aftermath shown={shown} moved_shelves={ending.outcome is :canceled_delivered(_)}/>
    } else {
      <p class="muted">"Both shelves were left as they were listed."</p>
    }
  }
  if shown.needs_description {
    <p class="alert undescribed">
      <span>
        "Your shelf has gained volumes, and has no Condition. Please "
        <a href="/works/{shown.cataloged.id}">"describe your shelf again"</a>
        ". The old descriptions are below."
      </span>
    </p>
  }
}

// What a cancellation did to the shelves.
view Aftermath(shown: ShownSettlement, moved_shelves: Bool) {
  <p class="aftermath">
    if moved_shelves and shown.deal is some(deal) {
      "{subject(shown, deal.buyer)} had received {volumes.describe(deal.sale.volumes)}, so both shelves were changed as in the sale."
    } else {
      "Both shelves were left as they were listed."
    }
    if shown.seat is not none {
      " If the books are elsewhere, "
      <a href="/works/{shown.cataloged.id}">"correct your own shelf"</a>
      "."
    }
  </p>
}

fn headline(shown: ShownSettlement, deal: Deal) -> Text {
  (count, total) =
    (deal.sale.volumes.size.with_noun("volume", "volumes"), money(deal.sale.total, shown.currency))
  if shown.seat == deal.buyer.other() {
    return "You sold {count} to {object(shown, deal.buyer)} for {total}"
  }

  "{subject(shown, deal.buyer)} bought {count} from {object(shown, deal.buyer.other())} for {total}"
}

view BuyersShelf(shown: ShownSettlement, deal: Deal) {
  <Shelf
    count={shown.agreed_count}
    owned={party(shown, deal.buyer).listing.volumes}
    bought={deal.sale.volumes}
    cloth={cloth_of(shown, deal.buyer)}
    scale={:large}
    headwords={shown.cataloged.headwords}
  />
}
