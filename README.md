# Buy Mine or Sell Yours

A board for scholars with incomplete multivolume dictionaries. Librarians catalog the works, scholars pick the volumes that they own, and the board finds pairs who have a complete set between them. It also finds partial matches, who would still have gaps, and shows who could fill those afterward. If both agree, one names a price per volume, and the other chooses to buy or to sell at it. They see each other's email address once both have agreed, arrange the handover in private messages, and each is mailed when the other moves or is disabled. Each confirms what they receive, and can take that back once within 48 hours, unless the settlement has ended. The second confirmation ends it, so that one is final. NOTES.md has the rules.

An edition is cataloged once, whatever its case, spacing, punctuation or invisible characters. Another spelling isn't caught, such as "Woerterbuch" for "Wörterbuch", so librarians should look before they add a work.

## Starting it
    ADMIN_EMAIL=you@example.com ADMIN_PASSWORD=… stet run --watch    # http://127.0.0.1:8081
    stet prove --thorough && stet test --thorough --scripts          # the proofs and the tests

These need Node 22.15 or later, and the tests need Chromium and Python 3.9 or later. The server also starts with no settings, but then has no librarian. Sign in as the admin, and open Catalog to add a work or to start with six standard dictionaries. Appoint librarians under People. Admins can demote or disable each other. Anyone can join, with a code that's mailed to them, and `stet run` prints the mail.

## What's proved, and what's tested
The proofs are about the server. What the page shows and sends is only tested, including how it reads a typed price, and the totals that it shows before the choice. The proofs take Stet's store and its sign-in on trust, and whoever runs the server can read all of its data.

Proved of every change that the server can make, and checked again as each is saved:
- A settlement starts only when the invited person accepts, and only between two holdings that each have a volume that the other lacks. It doesn't start while either person is marked as disabled, or while the catalog's title or edition differs from the one that the invitation saved.
- No invitation that leaves gaps is sent or accepted while either person wants complete sets only. Nobody turns that on or off for someone else.
- An invitation saves the work's title, edition and number of volumes as they are then, and they never change in it.
- Only the agreed person names the price, and it never changes. Only the other chooses, once, and after the price.
- The volumes sold are just those that the buyer lacks and the seller has, and the total is their count times the price. There's at least one, whoever buys.
- Only the buyer confirms the volumes, and only the seller the payment. Once both of those stand, the sale is complete.
- Only whoever confirmed can take that back: once in a settlement, within 48 hours, and before the settlement has ended. So the confirmation that completes the sale is never taken back.
- Taking back changes nothing else in the settlement, and the times of the confirmation and of its taking back are kept for good. Nothing else removes or changes a confirmation.
- The shelves move just if the buyer's confirmation of the volumes stands when the settlement is completed or canceled. The buyer then lacks just the invitation's gaps, out of the agreed set, and no volume is made or lost. A cancellation records whether it moved the shelves.
- When a settlement ends, a shelf that gains a volume is left with no Condition. Otherwise its Condition stays, and so does where it is.
- Once there's a price, a settlement ends in just three ways: the sale is completed, the namer closes it after 14 days with no answer, or a librarian cancels it. That librarian isn't a party, and can cancel only after a party has asked for help.
- Help is asked for only after the price, and only once in a settlement, by whichever party asks first.
- A settlement that has ended is never changed or deleted.
- A holding is in one settlement at a time, and doesn't change meanwhile. Otherwise only its owner changes it.
- A holding has at least one volume, and only volumes that its work has. A work stays in the catalog while a holding or a settlement refers to it.
- Only librarians change the catalog, set someone else's name or take them off the board. While a librarian's own settlement is under way, they can't change its work or take their partner off the board. An admin who is a party can still demote the other librarians.
- Only a party adds a message, and nobody changes one. Messages stop when a settlement ends, unless that was in a sale or a cancellation.
- Nobody adds a message past their day's allowance. That the allowance is 200, and that a day's messages are counted rightly, is only tested.
- The count of mails about unaccepted invitations never passes a day's limit for one inviter and recipient, and nothing is taken off it.

Some of those rest on the saved data being valid. It's proved that every change keeps it so, and that the checks at a new release's start pass only valid data.

Proved of the calls that the page makes:
- A price, a direction, an invitation's terms, a listing, a message, the choice of complete sets only and a reason for asking or canceling are each saved as they were sent. A cancellation moves the shelves just if its call says that the librarian saw the volumes confirmed.
- Accepting, declining, withdrawing, calling off, naming the price, choosing, closing, confirming, taking that back and asking for help each go through exactly when NOTES.md says that they may, unless the server itself fails.
- A settlement is sent just to its parties, and to librarians once help has been asked for. Only its parties get its messages, and they get all of those and no others. Anyone else gets the same refusal as if it didn't exist.
- A settlement's screen is sent:
  - the price, the currency, the shelves, the direction and the total that are on record, and whether its user is the namer or the chooser.
  - the title and edition that its invitation saved, or the catalog's if it saved none.
  - as its gaps, just the volumes of the agreed set that neither of the invitation's shelves has. Finishers go only to a party, and just while a partial settlement has no direction and hasn't ended.
  - each confirmation that stands, and each that was taken back, with their times.
  - the true deadline for taking back, just while its user could do so.
  - whether its user's next confirmation would be final, supposing that nobody moves first.
  - whether its user's partner is marked as disabled, while it's under way.
  - the partner's email address, only for a party and only after the acceptance. It's the one that the partner's account had then. An invitation from before addresses were shared has none.
- Someone's list of settlements has all of their own and no others. A librarian's list of requests has only those where help was asked for, and all of those that they could decide.
- Those two lists, and the summary that a mail is written from, have the agreed title, and call a settlement partial just if it has gaps.
- In someone's list, and in the summary that a mail is written from, the status is "Pay, and confirm the volumes" for the buyer, or "Send, and confirm the payment" for the seller, just during a handover in which neither confirmation stands and the partner isn't marked as disabled. If only the partner's stands, it says "Paid" or "Delivered" instead. An accepted settlement's status is "They have left" just while it's under way and the partner is marked as disabled.
- A work's list of owners has every other owner who isn't marked as disabled. It calls someone a match just if their shelf and the user's are both incomplete, and make a complete set. It calls them a partial match just if each has a volume that the other lacks, there would still be gaps, and neither wants complete sets only.

The compiler checks, for code that's added later too, that a saved settlement or message is opened only for the caller or for a mail's recipient, apart from the store's own rules and indexes. It also checks that the code that writes a settlement's mail opens no message. That a settlement has addresses only once it's accepted is checked whenever one is made or read.

The proofs about privacy don't cover what a count, or another call's reply, might give away. For that, tests play a scene twice and compare all that outsiders are sent, for an invitation, a partial one, a price, a direction, a confirmation that's taken back, a request for help, a message and an email address. Neither covers timing. NOTES.md lists what others can tell.

Only tested, besides the page:
- That a valid invitation, message, listing, catalog entry or cancellation goes through, and that a catalog entry is saved as it was sent.
- The mail, including that it has no price or message in it, and who is mailed when an account is disabled.
- That unaccepted invitations bring at most 60 mails a day. It's proved that a mail whose summary calls it unaccepted is sent only once the count has let it through, but not that the summary is right about that, or that it's counted under the right people and dates.
- Which catalog entries are twins, and when a buyer is asked to describe their shelf again.
- That a scholar is sent an email address only on a settlement's screen.
- The other statuses and the total in the list of settlements, the moves that the page is offered, the order of the Record and of the messages, and the reason that a refusal gives.
- Who the finishers are, the list and order of partial matches on a work's screen, and the first screen's counts.
- The limits on invitations and on one settlement's messages.
- The accounts and their roles, and that disabling an account and marking it as disabled go together.
- That an earlier release's data opens.

Finishers, partial matches, counts and the Record's confirmations are compared with a slow model. The tests include races, lost replies, crashes and failing disks, and test/full_board.py checks that the server answers for each screen within 200 ms, with 150 owners of ten 200-volume works.

## Reading the code
- src/settlement.stet is the record, src/turns.stet says whose move it is, and share/ has the sums that the page uses too.
- src/state.stet has the tables, and src/rules.stet what every change has to keep. src/access.stet says who may see what.
- src/invariants.stet says which rows are valid, src/validity.stet proves that a settlement's steps keep them so, and src/handover.stet that its ending harms nobody.
- src/promises.stet has the proofs about each move, src/privacy.stet those about who is shown what, and src/guidance.stet those about who is told to send what.
- src/board.stet finds matches and partial matches, and src/finishers.stet who could finish one.
- The other files in src/ export what the screens in site/src/ call. Each .tests file is beside what it tests, or is named for a feature.

The two tables are Stet's data_table, and the dialogs, icons and look are Stet's too. Its toasts, tabs and menus aren't used, since each move shows its result in place and no screen has that many choices. Nor are its combobox and tooltips: volumes are picked by their spines, so that the gaps show, and a large spine has its headwords written on it.

## Putting it online
Stet's pages are experimental, and `stet doc KNOWN.pages` lists their known bugs.

**Anyone can join, and every limit is per account, so more accounts multiply them all.** Each account can add about 2 MB of messages a day, which are kept in memory for good, and its invitations can cause at most 60 mails a day to one person who hasn't accepted them. A crash just as the relay takes a mail can have that one sent twice. Mail about an accepted settlement isn't limited. Complete sets only stops a partial match's new invitations, but nothing blocks a match. A librarian could also use a second account to get round the rules on their own settlements. To close joining, set `anyone_may_join` to false in share/joining.stet, and release again. Those who have joined keep their accounts, and librarians invite the rest under People.

Take a backup before you upgrade. An earlier release won't start on the data once an invitation has been mailed, since that's now counted, or while a mail about a disabled partner is waiting. One from before taking back also refuses a confirmation that was taken back. One from before partial matches also refuses a partial invitation, or someone's choice of complete sets only. One from before titles were saved refuses any new invitation too, or a cancellation that moved the shelves. A tab that's still open on an earlier release is told to reload when it opens a settlement.

For a hosting service, run `stet release --verify --target x86_64-linux-gnu` and then `stet deploy docker`, which adds a Dockerfile and out/backup. Ship everything in out/, and give it these settings. `stet doc DEPLOY BACKUPS` has the rest.
- HOST=0.0.0.0 serves other machines, and PORT is 8080 by default. HOSTS lists the names that people call it by, separated by commas, such as notes.example.com or a router's nas.lan or nas.fritz.box. The server refuses any other, apart from an address or a local name such as localhost.
- STET_BEHIND_PROXY=https says that a proxy in front of it handles TLS. With no proxy, as on a local network, set it to `none`. Passwords and cookies then travel unencrypted.
- DATA is the folder that it saves in, which has to be on a disk that lasts. After the first start, set DATA_THERE=1, so that it won't start empty if that disk is missing. Back it up with `out/backup --from FOLDER --to NEW_FOLDER`, and never with cp.
- ADMIN_EMAIL and ADMIN_PASSWORD add an admin. Use an address that's yours, since its mail can reset the password. If no admin can sign in, a new address adds another.
- SMTP is the mail relay's HOST:PORT, and SMTP_LOGIN is user:password@HOST if it needs a login. MAIL_FROM is the sender's address, and SITE_URL is where a mail's links lead.
