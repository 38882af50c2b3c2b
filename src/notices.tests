import server/scenarios { Checkpoint, checkpoint, wait }
import ./account { joined, joined_as }
import ./catalog { Details }
import ./helpers {
  cancel_as_admin, cataloged, disputed, invite, mail_to, matched_pair, owner_of, shelve,
}
import ./invitations
import ./main { play }
import ./moves
import ./messages
import ./referrals

with scenarios

fn headlines(name: Str, since: Checkpoint) -> List<Text> {
  mail_to(name, since).map(text => copy text.lines()[1])
}

test "each is mailed when the other moves, with a link and without the price" {
  play(() => {
    (pair, since) = (matched_pair(), checkpoint())
    id = invite(pair.ann, pair.work, "bo")
    expect mail_to("bo", since)[0].lines() == [
      "English Dialect Dictionary, with ann",
      "Answer the invitation.",
      "",
      "https://app.example/settlements/{id}",
    ]
    pair.bo.send(Server.invitations.accept(id))
    expect headlines("ann", since) == ["Name the price."]
    pair.ann.send(Server.moves.name_price(id, 77.25))
    expect headlines("bo", since) == ["Answer the invitation.", "Buy or sell."]
    pair.bo.send(Server.moves.choose(id, :buy))
    expect headlines("ann", since) == ["Name the price.", "Send, and confirm the payment."]
    expect not mail_to("bo", since).any(text => text.contains("77.25"))
  })
}

test "both are mailed what a cancellation did to the shelves, and then of messages as usual" {
  play(() => {
    pair = matched_pair()
    (id, has_come) = (disputed(pair), each(true, false))
    if has_come { pair.ann.send(Server.moves.confirm_volumes(id)) }
    wait(10s)
    since = checkpoint()
    cancel_as_admin(id)
    done = if has_come {
      "The buyer had confirmed the volumes, so both shelves were changed as in the sale."
    } else {
      "Both shelves were left as they were listed."
    }

    expect mail_to(each("ann", "bo"), since)[0].lines()[1..4] == [
      "Canceled by a librarian.",
      "{done} If the books are elsewhere, correct your own shelf.",
      "",
    ]
    pair.bo.send(Server.messages.send(id, "Please send them back."))
    expect mail_to("ann", since)[1].lines()[1..3] == ["You have a message.", ""]
  })
}

test "a line break in a name or a title doesn't add a line to a mail" {
  play(() => {
    work = cataloged(Details { title: "Middle\nEnglish", language: "English", volume_count: 2 })
    _ = owner_of("ann", work, [1])
    eve = joined_as("eve", typed_name: "Bo\nPay here.\n\nhttps://evil.example")
    shelve(eve, work, [2])
    since = checkpoint()
    id = invite(eve, work, "ann")
    expect mail_to("ann", since)[0].lines() == [
      "Middle English, with Bo Pay here.  https://evil.example",
      "Answer the invitation.",
      "",
      "https://app.example/settlements/{id}",
    ]
  })
}

test "a run of messages in one day brings one mail" {
  play(() => {
    pair = matched_pair()
    id = pair.agree()
    wait(10s)
    since = checkpoint()
    for text in ["Hello", "Are you there?"] { pair.ann.send(Server.messages.send(id, text)) }
    expect headlines("bo", since) == ["You have a message."] and mail_to("ann", since).is_empty()

    wait(24h)
    pair.ann.send(Server.messages.send(id, "Still there?"))
    pair.bo.send(Server.messages.send(id, "Yes"))
    pair.ann.send(Server.messages.send(id, "Good"))
    expect mail_to("bo", since).size == 3 and mail_to("ann", since).size == 1
  })
}

test "someone who is written to every day is mailed every day" {
  play(() => {
    pair = matched_pair()
    id = pair.agree()
    wait(10s)
    since = checkpoint()
    for _ in 1..=7 {
      pair.ann.send(Server.messages.send(id, "Are you there?"))
      wait(23h)
    }

    expect mail_to("bo", since).size == 7
  })
}

type Hours = Int where 0 <= it <= 30

test "however messages are spaced, none comes a day or more after the last mail" (
  gaps: List<Hours>,
) {
  set_time_limit(2m)
  play(() => {
    pair = matched_pair()
    id = pair.agree()
    wait(10s)
    var hours_since_mail = 24
    for gap in gaps[..min(gaps.size, 8)] {
      wait(1h * gap)
      since = checkpoint()
      pair.ann.send(Server.messages.send(id, "Hello"))
      hours_since_mail = if mail_to("bo", since).is_empty() { hours_since_mail + gap } else { 0 }
      expect hours_since_mail < 24
    }
  })
}

test "no mail has the price, the total, a message or a reason, and none goes to an outsider" {
  play(() => {
    (pair, _) = (matched_pair(), joined("cy"))
    wait(10s)
    since = checkpoint()
    id = pair.agree()
    pair.ann.send(Server.moves.name_price(id, 77.25))

    // A mail is written when it's sent, so each has to go before the next move.
    wait(10s)
    pair.bo.send(Server.messages.send(id, "Quemadero"))
    wait(10s)
    pair.bo.send(Server.moves.choose(id, :buy))
    wait(10s)
    pair.ann.send(Server.referrals.ask(id, "Thrivingly"))
    wait(10s)
    pair.bo.send(Server.moves.confirm_volumes(id))
    wait(10s)
    pair.ann.send(Server.moves.confirm_payment(id))

    mails = mail_to("ann", since) + mail_to("bo", since)
    expect mails.size == 8
    for secret in ["77.25", "231.75", "Quemadero", "Thrivingly"] {
      expect not mails.any(text => text.contains(secret))
    }

    expect mail_to("cy", since).is_empty() and mail_to("admin", since).is_empty()
  })
}
