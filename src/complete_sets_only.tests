// What changes for someone who wants no settlement that leaves gaps.
import calls
import tasks
import test_tabs { css }
import server/scenarios { TestClient, kill, start }
import ./helpers {
  Circle, Pair, agreed, circle, glossary_pair, invite, listed, listing_of, nobody, owner_of, sell,
  statuses,
}
import ./invitations
import ./main { play }
import ./account
import ./moves
import ./settlements

with scenarios, test_tabs

fn turn(member: TestClient, is_on: Bool) {
  member.send(Server.account.set_complete_sets_only(is_on))
}

test "it starts off, and the switch outlasts a restart" {
  play(() => {
    Circle { ann, bo, .. } = circle()
    tab = bo.open_tab("/account")
    expect not tab.is_checked("Complete sets only")
    tab.click("Complete sets only")
    kill()
    start([])
    tab.reload()
    expect tab.is_checked("Complete sets only")
      and not ann.send(Server.account.wants_complete_sets_only())
    tab.click("Complete sets only")
    expect not bo.send(Server.account.wants_complete_sets_only())
  })
}

test "they have no partial matches and are nobody's, but can be a match or a finisher" {
  play(() => {
    Circle { work, ann, bo, .. } = circle()
    turn(bo, true)
    anns = ann.open_tab("/")
    expect anns.texts(css(".cards .badge")) == ["2 partial matches"]
    anns.click("Glossary")
    expect listed(anns) == ["cy: Could finish the set today: bo.", "abe: {nobody}"]
    expect anns.texts(css(".others strong")) == ["ed", "bo", "di"]
    expect anns.texts(css(".others .verdict"))[1..] == [
      "Together you'd still lack volumes 7–8, and they want complete sets only",
      "Together you'd still lack volumes 4–8",
    ]

    flo = owner_of("flo", work, [1, 2, 7, 8])
    bos = bo.open_tab("/works/{work}")
    expect bos.texts(css(".match h3")) == ["flo"] and listed(bos).is_empty()
    expect bos.is_visible("You have no partial matches while complete sets only is on.")
    expect not bos.has_text(css(".others"), "they want")
    _ = agreed(flo, work, bo)
  })
}

test "a partial invitation can't be sent to them or by them" {
  play(() => {
    Circle { work, ann, bo, .. } = circle()
    turn(bo, true)
    expect invite(ann, work, "bo", seat: each(:namer, :chooser)) fails e
      and e.message == "This would leave gaps, and they want complete sets only."
    expect invite(bo, work, "ann", seat: each(:namer, :chooser)) fails e
      and e.message == "This would leave gaps, and you want complete sets only."
    expect bo.send(Server.settlements.mine()).is_empty()
  })
}

test "a partial invitation waits while it's on, but a settlement that's under way goes on" {
  play(() => {
    Circle { work, ann, bo, .. } = circle()
    (id, is_bo) = (invite(ann, work, "bo"), each(true, false))
    (wisher, other, name) = if is_bo { (bo, ann, "bo") } else { (ann, bo, "ann") }
    turn(wisher, true)
    expect bo.send(Server.invitations.accept(id)) fails e
      and e.message
        == "This would leave gaps, and {if is_bo { "you" } else { "they" }} want complete sets only."
    expect bo.send(Server.settlements.one(id)).moves == [:decline, :write]
    expect statuses(ann) == ["On hold for complete sets only"]
    expect wisher.open_tab("/settlements/{id}").texts(css(".panel .alert")) == [
      "This is on hold, because it would leave gaps, and you want complete sets only. You can change that in your account.",
    ]
    expect other.open_tab("/settlements/{id}").texts(css(".panel .alert"))
      == ["This is on hold, because it would leave gaps, and {name} wants complete sets only."]

    turn(wisher, false)
    bo.send(Server.invitations.accept(id))
    turn(wisher, true)
    ann.send(Server.moves.name_price(id, 40))
    sell(bo, ann, id)
    expect listing_of(ann, work).volumes == [1, 2, 3, 4, 5, 6]
  })
}

test "an acceptance that arrives as it's turned on either comes first or is refused" {
  play(() => {
    Circle { work, ann, bo, .. } = circle()
    id = invite(ann, work, "bo")
    replies = simulate(only: [], () => tasks.map_index(2, i => {
      if i == 0 {
        ann.post_call(Server.account.set_complete_sets_only(true))
      } else {
        bo.post_call(Server.invitations.accept(id))
      }
    }))

    shown = ann.send(Server.settlements.one(id))
    expect replies[0].status() == 200
    if replies[1].status() == 200 {
      expect shown.stage is :pricing and shown.obstacle is none
    } else {
      expect replies[1].contains("they want complete sets only")
        and shown.obstacle == :complete_sets_only(:namer)
    }
  })
}

test "if both have it on, an invitation names the one who is invited, and then the other" {
  play(() => {
    Pair { work, ann, bo } = glossary_pair(bo_has: [4, 5, 6])
    id = invite(ann, work, "bo")
    turn(ann, true)
    turn(bo, true)
    expect is_told(ann, id, "bo wants") and is_told(bo, id, "you want")
    turn(bo, false)
    expect is_told(ann, id, "you want") and is_told(bo, id, "ann wants")
  })
}

fn is_told(party: TestClient, id: Str, who_wants: Str) -> Bool {
  party.open_tab("/settlements/{id}")
    .has_text(css(".panel .alert"), "and {who_wants} complete sets only.")
}
