# Reviews

## 2027-01-09, at 2a4bc40
No bug was found in a price, a total, a shelf, a confirmation or who may see what. The five below are in mail, the catalog and the page.

### What was tried
- **The built server:** strangers and librarians who weren't asked, a repeated call, roles and invited accounts, odd prices, listings and text, and the largest entry and correspondence. Twelve callers made random moves through four `kill -9`s: 98 sales added up, and no volume was made or lost. A relay that refused three recipients didn't hold up a fourth. A second server waited for the data, and a file that was cut short was refused.
- **The page, in Chromium:** 18 typed prices, a 199-volume sale at €99,999.99 whose totals matched the server's, taking back, a phone, and Hebrew and Arabic text.
- **Scenes:** questions and forms left open across a deadline, a partner's move, a sale or an outage, a librarian demoted with a tab open, and ten days of invitations.

Backups, and upgrading from an earlier release, weren't tried.

### Bugs, worst first
In these and the questions below, the work has 8 volumes, Ann has 1–3 and Bo has 4–8.

1. **One account can send another hundreds of mails a day.**
   - Input: 20 times a day, Ann changes "Where they are" on her shelf and invites Bo. She leaves the invitations open, and writes one message in each every day. On the tenth day she also withdraws them all. Bo does nothing.
   - Right: no more than "about 60 mails a day to one match", which is what README.md tells whoever is deciding whether to leave joining open.
   - Seen: Bo got 40, 60, 80, 100, 120, 140, 160, 180, 200 and then 420.
2. **A buyer is told to pay by the mail that follows the seller's confirming the payment.**
   - Input: Ann names €40, Bo sells, and Bo confirms the payment.
   - Right: Ann is asked only to confirm the volumes, since her €200 is on record as received, and someone who follows the mail would pay twice. The ticket gives "Pay, and confirm the volumes" only for a payment that isn't confirmed.
   - Seen: her mail says "Pay, and confirm the volumes.", and nothing of the payment having come. So does "Your move" on her first screen. Likewise, if Ann confirms the volumes first, Bo is mailed "Send, and confirm the payment."
3. **An edition can be cataloged twice, and its owners are then never matched.**
   - Input: add the standard dictionaries. Then catalog "Deutsches Wörterbuch" again, with the same edition and a soft hyphen (U+00AD) before "buch", as in a title pasted from a web page.
   - Right: "That edition is already in the catalog.", since NOTES.md says that each is cataloged once.
   - Seen: the catalog has two rows that look exactly alike. Someone who listed 1–16 under one had no match in someone who listed 17–33 under the other, and the extra entry then couldn't be removed. A zero-width space gets through too, and so do "l’ancienne" for "l'ancienne" and "1898-1905" for "1898–1905".
4. **A partner whose name is "You" has their moves shown as mine.**
   - Input: Bo joins as "You", which is also a surname. He invites Ann and names €40. She buys, and he confirms the payment.
   - Right: Ann can tell who is to name the price before she accepts, and who did what in the Record.
   - Seen: "You would name a price per volume, in EUR, and you would choose whether to buy or sell at it." Her Record then has "You sent the invitation.", "You accepted.", "You named €40.00 a volume." and "You received the payment.", and both shelves are labeled "You".
5. **Some names spoil the page.** Each should be shown whole, with the text around it undisturbed.
   - In a browser set to British English, a message from "דוד לוי" is headed with "9 ·", then the name, and then "Jan 2027". NOTES.md says that a name doesn't turn the text after it around.
   - On a phone 390 pixels wide, the button "Invite Prof. Dr. Maria-Theresia Oberhuber-Schwarzenberg" runs off the screen, and the page scrolls sideways.
   - A name that's just U+202E is accepted, though a blank one isn't, and is shown as nothing.

### For the owner to decide
These look deliberate, or the notes leave them open. Each was tried, and could hurt someone.

- **A buyer who pays first can never take back a confirmation.** Bo confirms the payment and ships. Ann confirms the parcel, and a minute later finds a volume missing, as in the ticket's first sentence. Taking back and asking for help are both refused with "This has ended". She's warned first, and it's the open question in NOTES.md, but paying first is likely to be the usual order. A seller can also end the buyer's 48 hours at any moment, by confirming.
- **An admin can keep their own partner from getting help.** Bo asks for help against the admin, who then demotes the only other librarian. After 83 days his screen still said "You asked a librarian for help", with his shelf reserved and nobody able to answer. The admin then invited a second account as a librarian, which canceled the sale. README.md names only the second account.
- **Only one of the two can ask for help.** Once Ann has, Bo is refused with "A librarian has already been asked", so the librarian sees just her side. His mail about her request says only "Send, and confirm the payment."
- **Canceling after a taking back leaves the books listed with the seller.** Ann has all but one of the volumes, takes back her confirmation, and a librarian cancels. Bo is listed with 4–8 again, until he corrects that himself.
- **A stale question can promise a taking back that's gone.** Ann leaves "You can take this back within 48 hours" open in a tab that's offline, and confirms and takes back elsewhere. She then answers Yes in that tab, and it reconnects. The confirmation is saved, and is final.
