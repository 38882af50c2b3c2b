// The record of a settlement, in the order that things happened.
import locale
import ../../share/volumes
import ../../src/settlement { Deal, Outcome }
import ../../src/settlements { ShownSettlement }
import ./wording { money, subject }

data Event { text: Text, at: Moment }

pub view History(shown: ShownSettlement) {
  <section class="stack">
    <h2>"Record"</h2>
    <ol class="list record">
      for i, event in events(shown) key i {
        <li><div><span>{event.text}</span><small>{locale.date_time(event.at)}</small></div></li>
      }
    </ol>
  </section>
}

// The steps' own order is used wherever it's known, since times can tie or a clock be set back.
fn events(shown: ShownSettlement) -> List<Event> {
  var found = List<Event>()
  add(edit found, shown.invited_at, "{subject(shown, shown.inviter)} sent the invitation.")
  add(edit found, shown.agreed_at, "{subject(shown, shown.inviter.other())} accepted.")
  if shown.offer is some(offer) {
    price = money(offer.price, shown.currency)
    add(edit found, offer.at, "{subject(shown, :namer)} named {price} a volume.")
  }

  if shown.deal is some(deal) {
    verb = if deal.buyer is :chooser { "buy" } else { "sell" }
    sale = "{volumes.describe(deal.sale.volumes)} for {money(deal.sale.total, shown.currency)}"
    add(edit found, deal.at, "{subject(shown, :chooser)} chose to {verb} {sale}.")
    found.append(confirmations(shown, deal))
  }

  if shown.referral is some(referral) {
    text = "{subject(shown, referral.by)} asked for a librarian's help."
    place = found.find_where(event => event.at > referral.at) else found.size
    found.insert(place, Event { text, at: referral.at })
  }

  if shown.ending is some(ending) {
    add(edit found, ending.at, how_it_ended(shown, ending.outcome))
  }

  found
}

// A confirmation that's made while the other stands completes the sale. So each one that was taken
// back is followed by its taking back, and those that stand come last.
fn confirmations(shown: ShownSettlement, deal: Deal) -> List<Event> {
  var taken_back = List<List<Event>>(), standing = List<Event>()
  for (seat, what, confirmed_at, retraction) in [
    (deal.buyer, "the volumes", shown.volumes_confirmed_at, shown.volumes_retraction),
    (deal.buyer.other(), "the payment", shown.payment_confirmed_at, shown.payment_retraction),
  ] {
    who = subject(shown, seat)
    received: Text = "{who} received {what}."
    add(edit standing, confirmed_at, received)
    if retraction is some(it) {
      taken_back.push([
        Event { text: received, at: it.confirmed_at },
        Event { text: "{who} took back the confirmation of {what}.", at: it.at },
      ])
    }
  }

  taken_back.sorted_by(pair => pair[0].at).flat_map(pair => pair) + standing.sorted_by(it => it.at)
}

fn add(edit found: List<Event>, happened_at: Moment?, text: Str) {
  if happened_at is some(at) { found.push(Event { text, at }) }
}

pub fn how_it_ended(shown: ShownSettlement, outcome: Outcome) -> Text {
  match outcome {
    :completed => "The volumes changed hands."
    :declined => "{subject(shown, shown.inviter.other())} declined the invitation."
    :withdrawn => "{subject(shown, shown.inviter)} withdrew the invitation."
    :called_off(by) => "{subject(shown, by)} called it off."
    :canceled(_) | :canceled_delivered(_) => "A librarian canceled it."
    :unanswered => "{subject(shown, :namer)} closed it, since the price went unanswered."
  }
}
