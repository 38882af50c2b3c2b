# Buy Mine or Sell Yours

This is a board for scholars who own part of a multivolume dictionary. Librarians catalog the works, scholars list the volumes that they own, and the board finds pairs who have a complete set between them. It also finds partial matches, who would still have gaps, and shows who could fill those.

If two people agree to settle, one names a price per volume, and the other chooses whether to buy or to sell at it. The first doesn't know which side they'll be on, so they have reason to be fair. The two arrange postage and payment themselves, since the app moves no money. They get each other's email address and private messages for that, and can ask a librarian for help. NOTES.md has the rules.

## Trying it
You need Stet, and Node 22.15 or later. Start the server, and open http://127.0.0.1:8081.

    ADMIN_EMAIL=admin@example.com ADMIN_PASSWORD=only-for-trying stet run --watch

1. Sign in with that address and password. Open Catalog, press "Start with some standard dictionaries", and sign out. This admin is also a librarian, and can appoint others under People.
2. Press "Create an account", and join as Ann, with ann@example.com and the same password. The server prints its mail in your terminal, so copy her code from there.
3. Open Catalog, and then The English Dialect Dictionary, which has six volumes. Pick 1, 2, 3 and 4, and press "Save my shelf".
4. In a private window, join as Bo, with bo@example.com, and list 4, 5 and 6 in the same way.
5. Ann's screen now shows Bo as a match. She presses "Invite Bo", and then "Send the invitation". Bo opens it from "Your move", under Shelves, and presses "Accept".
6. Ann types 40, and presses "Name this price". She's told that she'll either receive €120.00 or pay €80.00, and presses "Name it".
7. Bo presses "Sell mine", and then "Sell". Ann lacks only 5 and 6, so her screen says "You bought 2 volumes from Bo for €80.00".
8. Ann presses "The volumes have come", Bo presses "The payment has come", and each answers "Yes". That completes the sale.

Under Shelves, Ann now sees "Your set of 6 is complete." Bo keeps volume 4, which they both had, and sees "You have 1 of 6, and lack volumes 1–3, 5–6."

## What's proved, and what's only tested
This runs the proofs and the tests, which also need Chromium and Python 3.9 or later.

    stet prove --thorough && stet test --thorough --scripts

The proofs are about the server, and take Stet's store and its sign-in on trust. Whoever runs the server can read all of its data. **The page is only tested,** including how it reads a typed price, and the totals that it shows before the choice. Each subject below gives what's proved, and then what's only tested.

- **Agreeing.** A settlement starts only when the invited person accepts, and not while the catalog's title or edition differs from the one that the invitation saved. Those never change in it, and nor does its number of volumes. None starts while either person is marked as disabled, or with gaps while either wants complete sets only. That a valid invitation goes through, and the limit on invitations, are only tested.
- **The sale.** Only the agreed person names the price, and it never changes. Only the other chooses, and only once. The total is that price times the number of volumes that the buyer lacks and the seller has. Each party confirms only what they receive, and can take that back once, within 48 hours, unless the settlement has ended. These moves, and accepting, declining, withdrawing, calling off, closing and asking for help, go through exactly when NOTES.md says that they may, unless the server itself fails. The reason that a refusal gives is only tested.
- **Endings.** Once there's a price, a settlement ends only in a sale, by the namer's closing it after 14 days with no answer, or by a cancellation. Only a librarian who isn't a party cancels, and only once help has been asked for. A settlement that has ended never changes. That a valid cancellation goes through is only tested.
- **Shelves.** A holding is in one settlement at a time, and doesn't change meanwhile. Otherwise only its owner changes it. When a settlement ends, the shelves move just if the buyer's confirmation stands. The buyer then lacks just the agreed gaps and has no Condition, and no volume is made or lost. That a valid listing goes through is only tested.
- **Matches and the catalog.** A work's list of owners calls just the right people a match or a partial match, and only librarians change the catalog. Who could finish a set, the list and order of partial matches, the first screen's counts, and the saving of catalog entries, with their check for twins, are only tested.
- **Privacy.** A settlement is sent only to its parties, and to librarians once help has been asked for. Only its parties get its messages, which nobody changes. Its screen has the partner's address only for a party, after the acceptance. That a count or another call gives nothing away is only tested, and nothing checks timing.
- **What people are told.** A settlement's screen is sent the price, total, gaps and confirmations that are on record, and the true deadline for taking back. A status says to pay or to send just during a handover in which neither has confirmed and the partner isn't marked as disabled. Most other statuses, the moves that are offered, the order of the Record and the list's totals are only tested.
- **Mail and messages.** The counts of a day's messages, and of mail about unaccepted invitations, stay within their limits. That the limits are 200 and 60, that things are counted rightly, who is mailed and what a mail says are only tested.
- **Accounts and old data.** While a librarian's own settlement is under way, they can't take their partner off the board or change that work. Accounts and their roles, that disabling an account marks it as disabled, and that an earlier release's data opens are only tested.

The tests include slow models, races, lost replies, crashes and failing disks. test/full_board.py checks that the server answers for each screen within 200 ms, with 150 owners of ten 200-volume works.

## Known limits
These could hurt someone in a settlement:
- An admin who is a party can demote the other librarians, so that nobody is left to answer a request for help.
- The confirmation that completes a sale is final. So a buyer whose payment has already been confirmed can't take back their own confirmation or ask for help after it, and a seller can end a buyer's 48 hours by confirming.
- Only one of the two can ask for help, so the librarian sees one side, and the other's mail doesn't mention the request. If two people have the same name, the librarian can't tell which is the party.
- A cancellation after the buyer has taken back their confirmation leaves the books listed with the seller, wherever they are.
- A question that's left open in an offline tab can promise a taking back that has since been used up.

These are in the catalog:
- Another spelling, such as "Woerterbuch" for "Wörterbuch", isn't caught as a twin, so librarians should look before they add a work.
- No librarian can remove a listing, even a disabled account's. So one that has too high a volume keeps a wrong number of volumes from being corrected.

These are in what's shown:
- In high contrast, the spines that you've picked look the same as the rest.
- A partner who is named "You" has their moves shown as yours.
- A name that's written right to left can disturb the date beside it, and a long one can push a button off a phone's screen. One that's only a change of direction is shown as nothing, and one that starts with a space is sorted first.
- If the server's clock is set back, the Record can have a request for help too early.
- With 149 matches for a 200-volume work, its screen takes about four seconds to draw, and a second for each spine that's picked.

## Putting it online
Stet's pages are experimental, and `stet doc KNOWN.pages` lists their known bugs.

**Anyone can join, and every limit is per account, so more accounts multiply them all.** Each account can add about 2 MB of messages a day, which are kept in memory for good, and its invitations can cause at most 60 mails a day to one person who hasn't accepted them. A crash just as the relay takes a mail can have that one sent twice. Mail about an accepted settlement isn't limited. Complete sets only stops a partial match's new invitations, but nothing blocks a match. A librarian could also use a second account to get round the rules on their own settlements. To close joining, set `anyone_may_join` to false in share/joining.stet, and release again. Those who have joined keep their accounts, and librarians invite the rest under People.

Take a backup before you upgrade. An earlier release won't start on the data once an invitation has been mailed, since that's now counted, or while a mail about a disabled partner is waiting. One from before taking back also refuses a confirmation that was taken back. One from before partial matches also refuses a partial invitation, or someone's choice of complete sets only. One from before titles were saved refuses any new invitation too, or a cancellation that moved the shelves. A tab that's still open on an earlier release is told to reload when it opens a settlement.

For a hosting service, run `stet release --verify --target x86_64-linux-gnu` and then `stet deploy docker`, which adds a Dockerfile and out/backup. Ship everything in out/, and give it these settings. `stet doc DEPLOY BACKUPS` has the rest. Backups and those two commands haven't been tried with this app.
- HOST=0.0.0.0 serves other machines, and PORT is 8080 by default. HOSTS lists the names that people call it by, separated by commas, such as notes.example.com or a router's nas.lan or nas.fritz.box. The server refuses any other, apart from an address or a local name such as localhost.
- STET_BEHIND_PROXY=https says that a proxy in front of it handles TLS. With no proxy, as on a local network, set it to `none`. Passwords and cookies then travel unencrypted.
- DATA is the folder that it saves in, which has to be on a disk that lasts. After the first start, set DATA_THERE=1, so that it won't start empty if that disk is missing. Back it up with `out/backup --from FOLDER --to NEW_FOLDER`, and never with cp.
- ADMIN_EMAIL and ADMIN_PASSWORD add an admin. Use an address that's yours, since its mail can reset the password. Admins can demote or disable each other. If none can sign in, a new address adds another.
- SMTP is the mail relay's HOST:PORT, and SMTP_LOGIN is user:password@HOST if it needs a login. MAIL_FROM is the sender's address, and SITE_URL is where a mail's links lead.

## The code
The server is in src/, the page is in site/, and share/ has the sums that both use. AGENTS.md says where things go.

The two tables are Stet's data_table, and the dialogs, icons and look are Stet's too. Its toasts, tabs and menus aren't used, since each move shows its result in place and no screen has that many choices. Nor are its combobox and tooltips: volumes are picked by their spines, so that the gaps show, and a large spine has its headwords written on it.
