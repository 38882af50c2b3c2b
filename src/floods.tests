// How much mail one person's invitations can cause another, while they aren't accepted.
import calls { Edit }
import server/scenarios { Checkpoint, checkpoint, kill, set_peer, start, wait }
import ./helpers { Pair, glossary_pair, invite, listing_of, mail_after, owner_of }
import ./holding { Listing }
import ./invitations
import ./main { play }
import ./shelves
import ./messages
import ./moves
import ./settlements

with scenarios

// `open` has the invitations that Ann has sent Bo and not withdrawn, oldest first.
data Flood { pair: Pair, open: List<Text> = [], sent: Int = 0 }

// Changing where her volumes are puts the last invitation out of date, so she may send another.
fn Flood.send_invitations(edit self, count: Int = 20) {
  Pair { work, ann, .. } = @pair
  for _ in 0..count {
    was = listing_of(ann, work)
    _ = ann.send(Server.shelves.save(work, Edit.of(was, Listing { ..was, place: "Room {@sent}" })))
    @open.push(invite(ann, work, "bo"))
    @sent += 1
  }
}

fn Flood.write_in_each(self) {
  for id in @open { @pair.ann.send(Server.messages.send(id, "Hello")) }
}

fn Flood.withdraw_all(edit self) {
  for id in @open { @pair.ann.send(Server.invitations.withdraw(id)) }
  @open.clear()
}

fn mails_to_bo(since: Checkpoint) -> Int {
  wait(1m)
  since.outgoing_calls("MAIL bo@example.com").size
}

// Waits until 25 hours after this.
fn wait_for_next_day(since: Checkpoint) { wait(25h - Duration.from_ms(checkpoint().at - since.at)) }

test "ten days of invitations bring 40 mails and then 60 a day, and all of them can be read" {
  set_time_limit(10m)
  play(() => {
    var flood = Flood { pair: glossary_pair() }, counts = List<Int>()
    for day in 1..=10 {
      since = checkpoint()
      flood.send_invitations()
      if day == 5 {
        wait(1m)
        kill()
        start([])
      }

      flood.write_in_each()
      if day == 10 { flood.withdraw_all() }
      wait_for_next_day(since)
      counts.push(mails_to_bo(since))
    }

    expect counts == [40, 60, 60, 60, 60, 60, 60, 60, 60, 60]
    bo = flood.pair.bo
    listed = bo.send(Server.settlements.mine())
    expect listed.size == 200 and listed.all(it => it.status == "Withdrawn")
    expect listed.sum(it => bo.send(Server.messages.list(it.id)).size) == 1_100
  })
}

// It's the third day, and Bo has had his sixtieth mail. Ann's 20 newest messages weren't mailed.
fn at_the_limit() -> Flood {
  var flood = Flood { pair: glossary_pair() }
  for day in 1..=3 {
    since = checkpoint()
    flood.send_invitations()
    flood.write_in_each()
    expect mails_to_bo(since) == if day == 1 { 40 } else { 60 }
    if day < 3 { wait_for_next_day(since) }
  }

  flood
}

test "past the limit, he's still mailed of another's invitation, and of one that he has accepted" {
  set_time_limit(5m)
  play(() => {
    flood = at_the_limit()
    (Pair { work, ann, bo }, newest) = (flood.pair, flood.open[59])
    cy = owner_of("cy", work, [1, 2, 3])
    expect mail_after("bo", () => { _ = invite(cy, work, "bo") }).size == 1

    // Her own mail isn't held back either.
    expect mail_after("ann", () => bo.send(Server.invitations.decline(flood.open[0]))).size == 1

    bo.send(Server.invitations.accept(newest))
    mails = mail_after("bo", () => ann.send(Server.moves.name_price(newest, 40)))
    expect mails.size == 1 and mails[0].contains("Buy or sell.")
    expect mail_after("bo", () => ann.send(Server.invitations.withdraw(flood.open[1]))).is_empty()
  })
}

test "a message that wasn't mailed doesn't hold back the first one after he accepts" {
  set_time_limit(5m)
  play(() => {
    is_past_limit = each(true, false)
    var flood = if is_past_limit { at_the_limit() } else { Flood { pair: glossary_pair() } }
    if not is_past_limit {
      flood.send_invitations(1)
      flood.write_in_each()
    }

    (Pair { ann, bo, .. }, newest) = (flood.pair, flood.open[flood.open.size - 1])
    wait(1m)
    bo.send(Server.invitations.accept(newest))
    mails = mail_after("bo", () => {
      for text in ["Thank you", "Where do you live?"] {
        ann.send(Server.messages.send(newest, text))
      }
    })

    // Under the limit, he has already had the day's mail for this run of messages.
    expect mails.size == if is_past_limit { 1 } else { 0 }
  })
}

test "what's past the limit isn't mailed later, though the relay was down until the next day" {
  set_time_limit(5m)
  play(() => {
    var flood = Flood { pair: glossary_pair() }
    since = checkpoint()
    set_peer("smtp", :down)
    flood.send_invitations()
    flood.write_in_each()
    for id in flood.open { flood.pair.bo.send(Server.messages.send(id, "Stop")) }
    flood.write_in_each()
    flood.withdraw_all()
    wait_for_next_day(since)
    set_peer("smtp", :ok)
    wait(72h)
    expect mails_to_bo(since) == 60
  })
}

test "the count starts again at midnight in UTC" {
  set_time_limit(5m)
  play(() => {
    Flood { pair, open, .. } = at_the_limit()
    wait(24h - Duration.from_ms(checkpoint().at % 24h.ms()) - 1m)
    expect mail_after("bo", () => pair.ann.send(Server.invitations.withdraw(open[0]))).is_empty()
    wait(1m)
    expect mail_after("bo", () => pair.ann.send(Server.invitations.withdraw(open[1]))).size == 1
  })
}

// ## Whatever she does

type Unsent = Int where 0 <= it <= 20

// She sends her 20 invitations, but for `unsent`, and writes in each that's open.
data Day {
  unsent: Unsent,
  does_bo_reply: Bool,
  does_restart: Bool,
  does_withdraw: Bool,
  is_relay_down: Bool,
}

test "each day brings the mail that she caused, up to 60, and no more after an outage" (
  days: [Day; 4],
) {
  set_time_limit(10m)
  play(() => {
    var flood = Flood { pair: glossary_pair() }, held_up = List<Int>()
    for day in days {
      since = checkpoint()
      set_peer("smtp", if day.is_relay_down { :down } else { :ok }, optional: true)
      flood.send_invitations(20 - day.unsent)
      flood.write_in_each()
      var caused = 20 - day.unsent + flood.open.size
      if day.does_restart {
        wait(1h)
        kill()
        start([])
      }

      // A reply ends her run of messages, so her next one is news again.
      if day.does_bo_reply {
        for id in flood.open { flood.pair.bo.send(Server.messages.send(id, "Stop")) }
        flood.write_in_each()
        caused += flood.open.size
      }

      if day.does_withdraw {
        caused += flood.open.size
        flood.withdraw_all()
      }

      wait_for_next_day(since)
      if day.is_relay_down {
        held_up.push(min(caused, 60))
      } else {
        // The queue gives a mail up after three days, and its last tries count toward today.
        given_up = if held_up.size == 3 { held_up[0] } else { 0 }
        expect min(caused, 60 - given_up) <= mails_to_bo(since) <= min(caused + held_up.sum(), 60)
        held_up.clear()
      }
    }
  })
}
