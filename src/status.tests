// What a party is told to do next, by mail, in their list and on their first screen.
import test_tabs { css }
import server/scenarios { checkpoint, last_as_reply, wait }
import ./helpers { Pair, badges, glossary_pair, handover, invite, mail_after, mail_to, priced }
import ./main { play }
import ./moves
import ./invitations

with scenarios, test_tabs

const pay = "Pay, and confirm the volumes"
const paid = "Paid. Confirm the volumes once they come"
const delivered = "Delivered. Confirm the payment once it comes"

test "nobody is told to send what their partner has confirmed, until that's taken back" {
  play(() => {
    (Pair { ann, bo, .. }, id) = handover()
    link = "https://app.example/settlements/{id}"
    expect mail_after("ann", () => bo.send(Server.moves.confirm_payment(id)))
      == ["Glossary, with bo | {paid}. |  | {link}"]
    expect badges(ann) == [paid, paid]

    bo.send(Server.moves.take_back(id))
    expect badges(ann) == [pay, pay]

    expect mail_after("bo", () => ann.send(Server.moves.confirm_volumes(id)))
      == ["Glossary, with ann | {delivered}. |  | {link}"]
    expect badges(bo) == [delivered, delivered]
  })
}

test "the longest statuses fit a phone" {
  play(() => {
    (Pair { work, ann, bo }, id) = handover()
    (party, status) = if each(true, false) {
      bo.send(Server.moves.confirm_payment(id))
      (ann, paid)
    } else {
      ann.send(Server.moves.confirm_volumes(id))
      (bo, delivered)
    }

    tab = party.open_tab("/")
    tab.resize(390, 800)
    for (address, holder) in [
      ("/", ".your-move li"),
      ("/settlements", "td:has(.badge)"),
      ("/works/{work}", ".match header"),
    ] {
      tab.visit(address)
      expect tab.has_text(css(holder), status)
      expect not tab.overflows_horizontally(css(holder))
      expect not tab.overflows_horizontally(css("main"))
    }
  })
}

// Returns the subject of the one mail that `end` brings, which has to be to this person.
fn only_subject(name: Str, end: fn()) -> Text {
  wait(10s)
  since = checkpoint()
  end()
  expect mail_to(name, since).size == 1 and since.outgoing_calls("MAIL").size == 1
  last_as_reply(since.outgoing_calls("MAIL")).header("subject")
}

test "each ending with no sale is mailed to the other party, and listed for both" {
  play(() => {
    pair = glossary_pair()
    Pair { work, ann, bo } = pair
    declined = invite(ann, work, "bo")
    expect only_subject("ann", () => bo.send(Server.invitations.decline(declined)))
      == "Your settlement: Declined"
    withdrawn = invite(ann, work, "bo")
    expect only_subject("bo", () => ann.send(Server.invitations.withdraw(withdrawn)))
      == "Your settlement: Withdrawn"
    called_off = pair.agree()
    expect only_subject("ann", () => bo.send(Server.moves.call_off(called_off)))
      == "Your settlement: Called off"
    unanswered = priced(pair, price: 40)
    wait(336h)
    expect only_subject("bo", () => ann.send(Server.moves.close_unanswered(unanswered)))
      == "Your settlement: Closed unanswered"

    for party in [copy ann, copy bo] {
      expect badges(party) == ["Closed unanswered", "Called off", "Withdrawn", "Declined"]
    }

    for id in [declined, withdrawn, called_off, unanswered] {
      expect bo.open_tab("/settlements/{id}")
        .is_visible("Both shelves were left as they were listed.")
    }
  })
}
