// Follows the example in README.md, press by press.
import test_tabs { BrowserTab, css, open_tab }
import server/scenarios { wait }
import ./account { join_by_form, sign_in_by_form }
import ./main { play }

with scenarios, test_tabs

const title = "The English Dialect Dictionary"

fn joins_and_lists(name: Str, owned: [Int]) -> BrowserTab {
  tab = open_tab("/", browser: name)
  join_by_form(tab, name)
  tab.click("Catalog")
  tab.click(title)
  for volume in owned { tab.click("Volume {volume}") }
  tab.click("Save my shelf")
  tab
}

test "two scholars go from joining to a completed sale" {
  play(() => {
    desk = open_tab("/")
    sign_in_by_form(desk, "admin", "a-password")
    desk.click("Catalog")
    desk.click("Start with some standard dictionaries")
    (ann, bo) = (joins_and_lists("Ann", [1, 2, 3, 4]), joins_and_lists("Bo", [4, 5, 6]))

    wait(4s)
    ann.click("Invite Bo")
    ann.click("Send the invitation")
    wait(4s)
    bo.click("Shelves")
    bo.click(css(".your-move a"))
    bo.click("Accept")

    wait(4s)
    ann.type("Price per volume", "40")
    ann.click("Name this price")
    expect ann.has_text(css("dialog"), "You'll either receive €120.00 or pay €80.00.")
    ann.click("Name it")
    wait(4s)
    bo.click("Sell mine")
    bo.click("Sell")
    wait(4s)
    expect ann.is_visible("You bought 2 volumes from Bo for €80.00")

    ann.click("The volumes have come")
    ann.click("Yes")
    wait(4s)
    bo.click("The payment has come")
    bo.click("Yes")
    for tab in [ann, bo] { tab.click("Shelves") }
    expect ann.is_visible("Your set of 6 is complete.")
    expect bo.is_visible("You have 1 of 6, and lack volumes 1–3, 5–6.")
  })
}
