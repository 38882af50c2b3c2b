// Two people settle through the page, each in a tab of their own.
import test_tabs { BrowserTab, css }
import server/scenarios { becomes_true, wait }
import ./invitations { invite, matched_pair }
import ./main { play }
import ./shelves { owner_of, shelve }
import ./settlements

with scenarios, test_tabs

pub fn record(tab: BrowserTab) -> List<Text> { tab.texts(css(".record span")) }

test "one invites the other to name the price, and both shelves are then reserved" {
  play(() => {
    pair = matched_pair()
    (ann, bo) = (pair.ann.open_tab("/works/{pair.work}"), pair.bo.open_tab("/"))
    ann.click("Invite bo")
    ann.click("bo names it, and I choose")
    ann.type("Currency", "Pounds sterling")
    ann.click("Send the invitation")
    expect ann.is_visible("Waiting for bo to answer") and not ann.is_visible("Accept")

    wait(4s)
    bo.click(css(".your-move a"))
    expect bo.texts(css(".terms")) == [
      "You would name a price per volume, in GBP, and ann would choose whether to buy or sell at it.",
    ]
    expect bo.texts(css(".party strong")) == ["You", "ann"]
    expect bo.texts(css(".party .lacks")) == ["Lacking volumes 1–3", "Lacking volumes 5–6"]
    expect bo.texts(css(".party .mine .owned")) == ["4", "5", "6"]
    expect bo.texts(css(".party .theirs .owned")) == ["1", "2", "3", "4"]
    bo.click("Accept")
    expect bo.texts(css("[aria-current=step] .label")) == ["Name a price"]
    expect record(bo) == ["ann sent the invitation.", "You accepted."]

    ann.visit("/works/{pair.work}")
    expect not ann.is_visible("Edit") and not ann.is_visible("Invite bo")
    expect ann.has_text(css(".alert"), "reserved for your settlement with bo")
    cy = owner_of("cy", pair.work, [5, 6]).open_tab("/works/{pair.work}")
    expect cy.is_visible("In another settlement") and not cy.is_visible("Invite ann")
  })
}

test "an invitation is sent once, whatever the network does, and can be withdrawn" {
  play(() => {
    pair = matched_pair()
    tab = pair.ann.open_tab("/works/{pair.work}")
    tab.click("Invite bo")
    tab.set_network(each(:lost_request(1), :lost_reply(1), :repeat(5s)))
    tab.click("Send the invitation")
    wait(45s)
    expect pair.bo.send(Server.settlements.mine()).size == 1
    tab.set_network(:ok)
    tab.click("Withdraw the invitation")
    expect record(tab) == ["You sent the invitation.", "You withdrew the invitation."]
  })
}

test "someone who accepts just as the volumes change is told so, and can decline" {
  play(() => {
    pair = matched_pair()
    tab = pair.bo.open_tab("/settlements/{invite(pair.ann, pair.work, "bo")}")
    tab.set_network(:late_request(2s))
    tab.click("Accept")
    shelve(pair.ann, pair.work, [1, 2, 3])
    expect becomes_true(5s, () => tab.is_visible("The volumes have changed since this was sent."))

    tab.set_network(:ok)
    wait(5s)
    expect tab.has_text(css(".panel .alert"), "This is out of date")
      and not tab.is_visible("Accept")
    tab.click("Decline")
    expect record(tab) == ["ann sent the invitation.", "You declined the invitation."]
  })
}
