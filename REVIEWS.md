# Reviews

## 2027-01-09, at 2a4bc40
No bug was found in a price, a total, a shelf, a confirmation or who may see what. The five below are in mail, the catalog and the page.

### What was tried
- **The built server:** strangers and librarians who weren't asked, a repeated call, roles and invited accounts, odd prices, listings and text, and the largest entry and correspondence. Twelve callers made random moves through four `kill -9`s: 98 sales added up, and no volume was made or lost. A relay that refused three recipients didn't hold up a fourth. A second server waited for the data, and a file that was cut short was refused.
- **The page, in Chromium:** 18 typed prices, a 199-volume sale at €99,999.99 whose totals matched the server's, taking back, a phone, and Hebrew and Arabic text.
- **Scenes:** questions and forms left open across a deadline, a partner's move, a sale or an outage, a librarian demoted with a tab open, and ten days of invitations.

Backups, and upgrading from an earlier release, weren't tried.

### Bugs, worst first
In these and the questions below, the work has 8 volumes, Ann has 1–3 and Bo has 4–8.

1. **One account can send another hundreds of mails a day.**
   - Input: 20 times a day, Ann changes "Where they are" on her shelf and invites Bo. She leaves the invitations open, and writes one message in each every day. On the tenth day she also withdraws them all. Bo does nothing.
   - Right: no more than "about 60 mails a day to one match", which is what README.md tells whoever is deciding whether to leave joining open.
   - Seen: Bo got 40, 60, 80, 100, 120, 140, 160, 180, 200 and then 420.
2. **A buyer is told to pay by the mail that follows the seller's confirming the payment.**
   - Input: Ann names €40, Bo sells, and Bo confirms the payment.
   - Right: Ann is asked only to confirm the volumes, since her €200 is on record as received, and someone who follows the mail would pay twice. The ticket gives "Pay, and confirm the volumes" only for a payment that isn't confirmed.
   - Seen: her mail says "Pay, and confirm the volumes.", and nothing of the payment having come. So does "Your move" on her first screen. Likewise, if Ann confirms the volumes first, Bo is mailed "Send, and confirm the payment."
3. **An edition can be cataloged twice, and its owners are then never matched.**
   - Input: add the standard dictionaries. Then catalog "Deutsches Wörterbuch" again, with the same edition and a soft hyphen (U+00AD) before "buch", as in a title pasted from a web page.
   - Right: "That edition is already in the catalog.", since NOTES.md says that each is cataloged once.
   - Seen: the catalog has two rows that look exactly alike. Someone who listed 1–16 under one had no match in someone who listed 17–33 under the other, and the extra entry then couldn't be removed. A zero-width space gets through too, and so do "l’ancienne" for "l'ancienne" and "1898-1905" for "1898–1905".
4. **A partner whose name is "You" has their moves shown as mine.**
   - Input: Bo joins as "You", which is also a surname. He invites Ann and names €40. She buys, and he confirms the payment.
   - Right: Ann can tell who is to name the price before she accepts, and who did what in the Record.
   - Seen: "You would name a price per volume, in EUR, and you would choose whether to buy or sell at it." Her Record then has "You sent the invitation.", "You accepted.", "You named €40.00 a volume." and "You received the payment.", and both shelves are labeled "You".
5. **Some names spoil the page.** Each should be shown whole, with the text around it undisturbed.
   - In a browser set to British English, a message from "דוד לוי" is headed with "9 ·", then the name, and then "Jan 2027". NOTES.md says that a name doesn't turn the text after it around.
   - On a phone 390 pixels wide, the button "Invite Prof. Dr. Maria-Theresia Oberhuber-Schwarzenberg" runs off the screen, and the page scrolls sideways.
   - A name that's just U+202E is accepted, though a blank one isn't, and is shown as nothing.

### For the owner to decide
These look deliberate, or the notes leave them open. Each was tried, and could hurt someone.

- **A buyer who pays first can never take back a confirmation.** Bo confirms the payment and ships. Ann confirms the parcel, and a minute later finds a volume missing, as in the ticket's first sentence. Taking back and asking for help are both refused with "This has ended". She's warned first, and it's the open question in NOTES.md, but paying first is likely to be the usual order. A seller can also end the buyer's 48 hours at any moment, by confirming.
- **An admin can keep their own partner from getting help.** Bo asks for help against the admin, who then demotes the only other librarian. After 83 days his screen still said "You asked a librarian for help", with his shelf reserved and nobody able to answer. The admin then invited a second account as a librarian, which canceled the sale. README.md names only the second account.
- **Only one of the two can ask for help.** Once Ann has, Bo is refused with "A librarian has already been asked", so the librarian sees just her side. His mail about her request says only "Send, and confirm the payment."
- **Canceling after a taking back leaves the books listed with the seller.** Ann has all but one of the volumes, takes back her confirmation, and a librarian cancels. Bo is listed with 4–8 again, until he corrects that himself.
- **A stale question can promise a taking back that's gone.** Ann leaves "You can take this back within 48 hours" open in a tab that's offline, and confirms and takes back elsewhere. She then answers Yes in that tab, and it reconnects. The confirmation is saved, and is final.

## 2027-01-09, a second look, at fb1b48f
The program is the same as above, so those findings stand, and aren't repeated. No data was lost, and nothing was wrong in a price, a total or who may see what. The three new bugs are small, and all in what's shown.

### What was tried
- **Upgrades:** three earlier releases (acf4011, e31e4ae and e14674e) were built and run, with a settlement at each stage and eight tabs left open. Today's opened their data, and their settlements' tabs asked for a reload. Each old release started again on data that used nothing new, and refused it after a taking back. Mail that the last release had queued survived a relay's outage, `kill -9` and the upgrade.
- **Accounts and settings:** joining, invitations that are repeated or have expired, look-alike addresses, two admins demoting each other at once, a new ADMIN_EMAIL, seven sets of mail settings and a call from another site. `stet test` passes with joining closed.
- **The page, in Chromium:** double clicks, Back between two settlements with text typed or a question open, a second person signing in on the same tab, ten tabs at once, shelf and catalog forms that had gone stale, searching the catalog, and high contrast.
- **Size:** 3,000 works, and 150 owners of 200 volumes. With 149 matches, a work's screen took 4 seconds to draw, and a second for each spine that was picked.
- **Scenes:** a full disk, a clock that's set back, and complete sets only on a bad network.

Backups are still untried. `stet release` passed, but the toolchain here lacks the extra tools that `stet deploy docker` and `--verify` need.

### Bugs, worst first
Each work has 8 volumes.

1. **In high contrast, the volumes that I've picked look the same as those that I haven't.**
   - Input: Ann has 1–3. She turns on forced colors, as Windows' contrast themes do, and presses Edit on her shelf. This was seen with Chromium's emulation of that.
   - Right: she can see which spines are picked, since that's the only way to list volumes, and a sale goes by the list.
   - Seen: eight empty, dashed spines, all alike, and "3 of 8 picked".
2. **A space before a name puts it first, and pushes out someone who should be named.**
   - Input: Ann has 1–3, and Cy has 4–6. Abe, Bea, Cal and Zoe each have 7–8. Zoe joined as " Zoe", with a space in front, as a pasted name may have.
   - Right: Cy's finishers are "Abe, Bea, Cal and 1 more", since NOTES.md has them in order of name.
   - Seen: "Could finish the set today: Zoe, Abe, Bea and 1 more." The space doesn't show. Zoe also comes before Abe in Ann's partial matches, so anyone can put themselves first this way.
3. **After the clock is set back, the Record has a request for help too early.**
   - Input: Ann names €40 at 09:00. At 09:02 the server's clock is put back five minutes, and Bo asks for help.
   - Right: the request follows the price, since help can't be asked for before there is one. The Record's other entries do keep their order.
   - Seen: "You asked for a librarian's help." comes before "ann named €40.00 a volume." If the invitation was also in those five minutes, the request is the Record's first line.

### For the owner to decide
The notes allow these, or say nothing of them. Each was tried, and could hurt someone.

- **Volumes that are bought take on the buyer's "Condition".** Ann lists 1–3 as "Mint, unopened", and buys 4–6, which Bo listed as "Water damage, boards detached". The sale's screen then offers her Cy, who has 7–8, and she invites him from there. He's offered 1–6 for €240 as "Mint, unopened". Nothing asked her to check that, and once he has accepted she can't change it.
- **Nobody is told that their partner has been disabled.** Ann owes Bo €200, and a librarian disables him, as they would a cheat. Her settlement's screen doesn't change by a word, and her list still says "Pay, and confirm the volumes". Her message to him is accepted, though he can't read it and isn't mailed. An invitation does say that he has left.
- **A librarian can't tell which account a party is.** Two people are called Bo, and Ann asks for help against one. The request and the settlement give just "Bo", and send the librarian to People "to write to them first". That lists both, with nothing to say which it is. Unless Ann gives his address, the wrong one may be written to or disabled.
- **One listing can keep a catalog entry wrong for good.** A work is cataloged with 80 volumes by mistake. Someone lists volume 80, and is later disabled. The catalog shows no owners, but both correcting the number and removing the work are refused, because "Someone has listed" a volume. No librarian can remove that listing, and until the number is right, owners of 1–3 and 4–8 are only a partial match.
