# Buy Mine or Sell Yours

A board for scholars with incomplete multivolume dictionaries. Librarians catalog the works, scholars pick the volumes that they own, and the board finds pairs who have a complete set between them. It also finds partial matches, who would still have gaps, and shows who could fill those afterward. If both agree, one names a price per volume, and the other chooses to buy or to sell at it. They see each other's email address once both have agreed, arrange the handover in private messages, and each is mailed when the other moves. Each confirms what they receive, and can take that back once within 48 hours, unless the settlement has ended. NOTES.md has the rules.

## Starting it
    ADMIN_EMAIL=you@example.com ADMIN_PASSWORD=… stet run --watch    # http://127.0.0.1:8081
    stet prove --thorough && stet test --thorough --scripts          # the proofs and the tests

These need Node 22.15 or later, and the tests need Chromium and Python 3.9 or later. The server also starts with no settings, but then has no librarian. Sign in as the admin, and open Catalog to add a work or to start with six standard dictionaries. Appoint librarians under People. Admins can demote or disable each other. Anyone can join, with a code that's mailed to them, and `stet run` prints the mail.

## What's proved, and what's tested
Proved of every change that the server can make, and checked again as each is saved:
- A settlement starts only when the invited person accepts, and only between two holdings that each have a volume that the other lacks. It doesn't start while either of them is marked as disabled, or while the catalog's title or edition differs from the one that the invitation saved.
- No invitation that leaves gaps is sent or accepted while either person wants complete sets only. Nobody turns that on or off for someone else.
- An invitation saves the work's title, edition and number of volumes as they are then, and they never change in it.
- Only the agreed person names the price, and it never changes. Only the other chooses, once, and after the price.
- The volumes sold are just those that the buyer lacks and the seller has, and the total is their count times the price. There's at least one, whoever buys.
- Only the buyer confirms the volumes, and only the seller the payment. Once both of those stand, the sale is complete.
- Only whoever confirmed takes that back, once in a settlement, before 48 hours have passed and before it has ended. That changes nothing else in the settlement, and the times of the confirmation and of its taking back are kept for good. Nothing else removes or changes a confirmation.
- If a settlement ends while the buyer's confirmation of the volumes stands, whether it's completed or canceled, their saved holding lacks just the invitation's gaps, out of the set that was agreed on, and the two have as many copies of each as before. Any other ending leaves both shelves as they were. A cancellation records which it did.
- A settlement that has a price ends only in the sale, by its namer after 14 days with no answer, or by a librarian who was asked and isn't a party. Only a party asks, and only after the price. Once it has ended, it's never changed or deleted.
- A holding is in one settlement at a time, and doesn't change meanwhile. Otherwise only its owner changes it.
- A holding has at least one volume, and only volumes that its work has. A work stays in the catalog while a holding or a settlement refers to it.
- Only librarians change the catalog, set someone else's name or take them off the board. While their own settlement is under way, they can't change its work or take their partner off the board.
- Only a party adds a message, and not after any ending but a sale or a cancellation. Nobody changes one, or adds one past their day's allowance. That the allowance is 200, and that a day's messages are counted rightly, is only tested.

That a settlement has addresses only once it's accepted is checked whenever one is made or read.

Some of those rest on the saved rows being valid. It's proved that every change keeps them so, and that the checks at a new release's start pass only valid rows.

Proved of the calls that the page makes:
- A price, a direction, an invitation's terms, a listing, a message, the choice of complete sets only and a reason for asking or canceling are each saved as they were sent. A cancellation moves the shelves just if its call says that the librarian saw the volumes confirmed.
- A settlement's screen is sent the title and edition that its invitation saved, or the catalog's if it saved none. The lists of settlements and requests, and the summary that a mail is written from, have that title.
- A settlement's screen is sent as its gaps just the volumes that neither of the invitation's shelves has, out of the agreed number. Those lists and that summary call it partial just if there are any. Only a party is sent finishers, and just while a partial settlement has no direction and hasn't ended.
- A settlement's screen is sent each confirmation that stands, and each that was taken back, with their times. It's sent a deadline just while its user could take one back, and that's the first moment at which they couldn't. It's told that its user's next confirmation would be final just if that couldn't be taken back even at once, supposing that nobody moves in between.
- Accepting saves the addresses of the two parties' accounts, unless an earlier release sent the invitation. The settlement's screen is then sent the partner's, and has none for a librarian who isn't a party, or before the acceptance.
- Accepting, declining, withdrawing, calling off, naming the price, choosing, closing, confirming, taking that back and asking for help each go through exactly when NOTES.md says that they may, unless the server itself fails.
- Someone who asks for a settlement gets it just if they're a party, or a librarian once help was asked for, and sees the price, the currency, the shelves and the deal that are on record, and which seat is theirs. Only a party gets its messages, and they get all of those and no others. Anyone else gets the same refusal as if it didn't exist.
- Someone's list of settlements has all of their own and no others. A librarian's list of requests has only those where help was asked for, and all of those that they could decide.
- Each cataloged work has a list of owners, which has every other owner who isn't marked as disabled, and calls just those a match whose shelf and the user's are both incomplete and make a complete set. It calls just those a partial match where each has a volume that the other lacks, there would still be gaps, and neither wants complete sets only.

Checked by the compiler, for code that's added later too: apart from the store's rules and indexes, only two functions open a settlement or a message, and only as the caller or as a mail's recipient. The code that sends mail can't read a message.

The proofs about privacy don't cover what a count, or another route's reply, might give away. For that, tests play a scene twice and compare all that outsiders are sent, for an invitation, a partial one, a price, a direction, a confirmation that's taken back, a request for help, a message and an email address. Neither covers timing. NOTES.md lists what others can tell.

Only tested: that a valid invitation, message, listing, catalog entry or cancellation goes through, that a catalog entry is saved as it was sent, that no other call sends a scholar an address, that an earlier release's data opens, who the finishers are, the list and order of partial matches on a work's screen, the first screen's counts, the moves that the page is offered, the order of the Record, the reason that a refusal gives, the limits on invitations and on one settlement's messages, the mail, the accounts and their roles, that disabling an account and marking it go together, and everything that the page shows. Finishers, partial matches, counts and the Record's confirmations are compared with a slow model, and test/full_board.py checks that the server answers for each screen within 200 ms, with 150 owners of ten 200-volume works. The tests include races, lost replies, crashes and failing disks. The proofs take Stet's store and its sign-in on trust, and whoever runs the server can read all of its data.

## Reading the code
- src/settlement.stet is the record, src/turns.stet says whose move it is, and share/ has the sums that the page uses too.
- src/state.stet has the tables, and src/rules.stet what every change has to keep. src/access.stet says who may see what.
- src/invariants.stet says which rows are valid, src/validity.stet proves that a settlement's steps keep them so, and src/handover.stet that its ending harms nobody.
- src/promises.stet has the proofs about each move, and src/privacy.stet those about who is shown what.
- src/board.stet finds matches and partial matches, and src/finishers.stet who could finish one.
- The other files in src/ export what the screens in site/src/ call. Each .tests file is beside what it tests, or is named for a feature.

The two tables are Stet's data_table, and the dialogs, icons and look are Stet's too. Its toasts, tabs and menus aren't used, since each move shows its result in place and no screen has that many choices. Nor are its combobox and tooltips: volumes are picked by their spines, so that the gaps show, and a large spine has its headwords written on it.

## Putting it online
Stet's pages are experimental, and `stet doc KNOWN.pages` lists their known bugs.

**Anyone can join, and every limit is per account, so more accounts multiply them all.** Each account can add about 2 MB of messages a day, which are kept in memory for good, and can cause about 60 mails a day to one match or partial match. Complete sets only stops a partial match's new invitations, but nothing blocks a match. A librarian could also use a second account to get round the rules on their own settlements. To close joining, set `anyone_may_join` to false in share/joining.stet, and release again. Those who have joined keep their accounts, and librarians invite the rest under People.

Take a backup before you upgrade. An earlier release won't start on the data once a confirmation has been taken back. One from before partial matches also refuses a partial invitation, or someone's choice of complete sets only. One from before titles were saved refuses any new invitation too, or a cancellation that moved the shelves. A tab that's still open on an earlier release is told to reload when it opens a settlement.

For a hosting service, run `stet release --verify --target x86_64-linux-gnu` and then `stet deploy docker`, which adds a Dockerfile and out/backup. Ship everything in out/, and give it these settings. `stet doc DEPLOY BACKUPS` has the rest.
- HOST=0.0.0.0 serves other machines, and PORT is 8080 by default. HOSTS lists the names that people call it by, separated by commas, such as notes.example.com or a router's nas.lan or nas.fritz.box. The server refuses any other, apart from an address or a local name such as localhost.
- STET_BEHIND_PROXY=https says that a proxy in front of it handles TLS. With no proxy, as on a local network, set it to `none`. Passwords and cookies then travel unencrypted.
- DATA is the folder that it saves in, which has to be on a disk that lasts. After the first start, set DATA_THERE=1, so that it won't start empty if that disk is missing. Back it up with `out/backup --from FOLDER --to NEW_FOLDER`, and never with cp.
- ADMIN_EMAIL and ADMIN_PASSWORD add an admin. Use an address that's yours, since its mail can reset the password. If no admin can sign in, a new address adds another.
- SMTP is the mail relay's HOST:PORT, and SMTP_LOGIN is user:password@HOST if it needs a login. MAIL_FROM is the sender's address, and SITE_URL is where a mail's links lead.
