// What a party is told to do next, by mail, in their list and on their first screen.
import test_tabs { css }
import server/scenarios
import ./helpers { Pair, badges, handover, mail_after }
import ./main { play }
import ./moves

with scenarios, test_tabs

const pay = "Pay, and confirm the volumes"
const paid = "Paid. Confirm the volumes once they come"
const delivered = "Delivered. Confirm the payment once it comes"

test "nobody is told to send what their partner has confirmed, until that's taken back" {
  play(() => {
    (Pair { ann, bo, .. }, id) = handover()
    link = "https://app.example/settlements/{id}"
    expect mail_after("ann", () => bo.send(Server.moves.confirm_payment(id)))
      == ["Glossary, with bo | {paid}. |  | {link}"]
    expect badges(ann) == [paid, paid]

    bo.send(Server.moves.take_back(id))
    expect badges(ann) == [pay, pay]

    expect mail_after("bo", () => ann.send(Server.moves.confirm_volumes(id)))
      == ["Glossary, with ann | {delivered}. |  | {link}"]
    expect badges(bo) == [delivered, delivered]
  })
}

test "the longest statuses fit a phone" {
  play(() => {
    (Pair { work, ann, bo }, id) = handover()
    (party, status) = if each(true, false) {
      bo.send(Server.moves.confirm_payment(id))
      (ann, paid)
    } else {
      ann.send(Server.moves.confirm_volumes(id))
      (bo, delivered)
    }

    tab = party.open_tab("/")
    tab.resize(390, 800)
    for (address, holder) in [
      ("/", ".your-move li"),
      ("/settlements", "td:has(.badge)"),
      ("/works/{work}", ".match header"),
    ] {
      tab.visit(address)
      expect tab.has_text(css(holder), status)
      expect not tab.overflows_horizontally(css(holder))
      expect not tab.overflows_horizontally(css("main"))
    }
  })
}
