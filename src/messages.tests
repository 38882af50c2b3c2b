import test_tabs { css }
import server/scenarios { becomes_true, wait }
import ./account { joined, signed_in }
import ./helpers { Pair, invite, matched_pair, priced }
import ./invitations
import ./main { play }
import ./moves
import ./referrals

with scenarios

test "two parties write to each other, and see just this settlement's messages" with test_tabs {
  play(() => {
    pair = matched_pair()
    earlier = pair.agree()
    pair.ann.send(Server.messages.send(earlier, "Not this month."))
    pair.ann.send(Server.moves.call_off(earlier))

    id = pair.agree()
    (ann, bo) = (pair.ann.open_tab("/settlements/{id}"), pair.bo.open_tab("/settlements/{id}"))
    ann.type("Message to bo", "Is volume 5 foxed?")
    ann.click("Send")
    expect ann.value("Message to bo") == ""
    pair.bo.send(Server.messages.send(id, "A little."))
    expect becomes_true(
      5s,
      () => bo.texts(css(".message p")) == ["Is volume 5 foxed?", "A little."],
    )
    expect bo.texts(css(".message strong")) == ["ann", "You"]
  })
}

test "nobody else reads or writes messages, not even a librarian who was asked for help" {
  play(() => {
    pair = matched_pair()
    id = priced(pair)
    pair.ann.send(Server.messages.send(id, "My account is 12345678."))
    pair.ann.send(Server.referrals.ask(id, "No answer"))
    for outsider in [joined("cy"), signed_in("admin")] {
      expect outsider.send(Server.messages.list(id)) fails e and e.kind is :not_found
      expect outsider.send(Server.messages.send(id, "Pay me")) fails e and e.kind is :not_found
    }
  })
}

test "a refusal ends the correspondence, and a completed sale doesn't" {
  play(() => {
    pair = matched_pair()
    declined = invite(pair.ann, pair.work, "bo")
    pair.bo.send(Server.invitations.decline(declined))
    expect pair.ann.send(Server.messages.send(declined, "Why?")) fails e
      and e.message.contains("has ended")

    id = priced(pair)
    pair.bo.send(Server.moves.choose(id, :buy))
    pair.bo.send(Server.moves.confirm_volumes(id))
    pair.ann.send(Server.moves.confirm_payment(id))
    pair.bo.send(Server.messages.send(id, "You left a letter in volume 2."))
  })
}

test "neither can write once it's called off, or closed as unanswered" {
  play(() => {
    (pair, is_priced) = (matched_pair(), each(true, false))
    id = if is_priced { priced(pair) } else { pair.agree() }
    if is_priced {
      wait(336h)
      pair.ann.send(Server.moves.close_unanswered(id))
    } else {
      pair.bo.send(Server.moves.call_off(id))
    }

    for party in [copy pair.ann, copy pair.bo] {
      expect party.send(Server.messages.send(id, "Why?")) fails e
        and e.message.contains("has ended")
    }
  })
}

test "one who has used up their messages doesn't silence the other" {
  set_time_limit(2m)
  play(() => {
    pair = matched_pair()
    id = pair.agree()
    for number in 1..=200 { pair.ann.send(Server.messages.send(id, "{number}")) }
    wait(24h)
    expect pair.ann.send(Server.messages.send(id, "More")) fails e
      and e.message == "You've sent the 200 messages that one settlement allows."
    pair.bo.send(Server.messages.send(id, "Enough."))
  })
}

test "200 messages are a day's allowance, however many invitations they're spread over" {
  set_time_limit(2m)
  play(() => {
    Pair { work, ann, bo } = matched_pair()
    for _ in 1..=2 {
      id = invite(ann, work, "bo")
      for number in 1..=100 { ann.send(Server.messages.send(id, "{number}")) }
      ann.send(Server.invitations.withdraw(id))
    }

    id = invite(ann, work, "bo")
    expect ann.send(Server.messages.send(id, "More")) fails e
      and e.message == "You've sent 200 messages today. Try again tomorrow."
    bo.send(Server.messages.send(id, "Enough."))
    wait(24h)
    ann.send(Server.messages.send(id, "Sorry."))
  })
}
