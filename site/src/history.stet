// The record of a settlement, in the order that things happened.
import locale
import ../../share/volumes
import ../../src/settlement { Outcome }
import ../../src/settlements { ShownSettlement }
import ./wording { money, subject }

data Event { text: Text, at: Moment }

pub view History(shown: ShownSettlement) {
  <section class="stack">
    <h2>"Record"</h2>
    <ol class="list record">
      for i, event in events(shown) key i {
        <li><div><span>{event.text}</span><small>{locale.date_time(event.at)}</small></div></li>
      }
    </ol>
  </section>
}

fn events(shown: ShownSettlement) -> List<Event> {
  var found = List<Event>()
  add(edit found, shown.invited_at, "{subject(shown, shown.inviter)} sent the invitation.")
  add(edit found, shown.agreed_at, "{subject(shown, shown.inviter.other())} accepted.")
  if shown.offer is some(offer) {
    price = money(offer.price, shown.currency)
    add(edit found, offer.at, "{subject(shown, :namer)} named {price} a volume.")
  }

  if shown.deal is some(deal) {
    verb = if deal.buyer is :chooser { "buy" } else { "sell" }
    sale = "{volumes.describe(deal.sale.volumes)} for {money(deal.sale.total, shown.currency)}"
    add(edit found, deal.at, "{subject(shown, :chooser)} chose to {verb} {sale}.")
    add(edit found, shown.volumes_came_at, "{subject(shown, deal.buyer)} received the volumes.")
    add(
      edit found,
      shown.payment_came_at,
      "{subject(shown, deal.buyer.other())} received the payment.",
    )
  }

  if shown.referral is some(referral) {
    add(edit found, referral.at, "{subject(shown, referral.by)} asked for a librarian's help.")
  }

  if shown.ending is some(ending) {
    add(edit found, ending.at, how_it_ended(shown, ending.outcome))
  }

  found.sorted_by(event => event.at)
}

fn add(edit found: List<Event>, happened_at: Moment?, text: Str) {
  if happened_at is some(at) { found.push(Event { text, at }) }
}

pub fn how_it_ended(shown: ShownSettlement, outcome: Outcome) -> Text {
  match outcome {
    :completed => "The volumes changed hands."
    :declined => "{subject(shown, shown.inviter.other())} declined the invitation."
    :withdrawn => "{subject(shown, shown.inviter)} withdrew the invitation."
    :called_off(by) => "{subject(shown, by)} called it off."
    :canceled(_) | :canceled_delivered(_) => "A librarian canceled it."
    :unanswered => "{subject(shown, :namer)} closed it, since the price went unanswered."
  }
}
