# Buy Mine or Sell Yours

A board for scholars with incomplete multivolume dictionaries. Librarians catalog the works, scholars pick the volumes that they own, and the board finds pairs who have a complete set between them. If both agree, one names a price per volume, and the other chooses to buy or to sell at it. They arrange the handover in private messages, and each is mailed when the other moves. NOTES.md has the rules.

## Starting it
    ADMIN_EMAIL=you@example.com ADMIN_PASSWORD=… stet run --watch    # http://127.0.0.1:8081
    stet prove --thorough && stet test --thorough --scripts          # the proofs and the tests

These need Node 22.15 or later, and the tests need Chromium. The server also starts with no settings, but then has no librarian. Sign in as the admin, and open Catalog to add a work or to start with six standard dictionaries. Appoint librarians under People. Admins can demote or disable each other. Anyone can join, with a code that's mailed to them, and `stet run` prints the mail.

## What's proved, and what's tested
Proved of every change that the server can make, and checked again as each is saved:
- A settlement starts only when the invited person accepts, and only between two incomplete holdings that make a complete set.
- Only the agreed person names the price, and it never changes. Only the other chooses, once, and after the price.
- The volumes sold are just those that the buyer lacks, and the total is their count times the price.
- Only the buyer confirms the volumes, and only the seller the payment. The shelves change only once both have, and by just what was sold.
- A settlement that has a price ends only in the sale, by its namer once an answer is overdue, or by a librarian who was asked and isn't a party. That "overdue" means 14 days is only tested.
- A holding is in one settlement at a time, and doesn't change meanwhile. Otherwise only its owner changes it.
- Only librarians change the catalog. Only a party adds a message, and nobody changes one.

Proved of the functions that work things out:
- After a sale between matching shelves, the buyer has every volume, and no volume is made or lost.
- One function gives a query a settlement, and only for a party, or for a librarian who was asked. Another gives its messages, and only for a party. The compiler checks that no other query code can open either. That queries pass the real caller is only tested.

Checked on every change, but not proved: a holding has only volumes that its work has, a work stays while anything refers to it, and only librarians set others' names or take them off the board.

Only tested: that what's saved is the price and the direction that were sent, that every allowed move goes through, the list of matches, the limits on invitations and messages, the mail, the accounts, and everything that the page shows. The tests include races, lost replies, crashes and failing disks. The proofs take Stet's store on trust, and whoever runs the server can read all of its data.

## Reading the code
- src/settlement.stet is the record, src/turns.stet says whose move it is, and share/ has the sums that the page uses too.
- src/state.stet has the tables, and src/rules.stet what every change has to keep. src/access.stet says who may see what.
- The other files in src/ export what the screens in site/src/ call. Each .tests file is beside what it tests.

The two tables are Stet's data_table, and the dialogs, icons and look are Stet's too. Its toasts, tabs and menus aren't used, since each move shows its result in place and no screen has that many choices. Nor are its combobox and tooltips: volumes are picked by their spines, so that the gaps show, and a large spine has its headwords written on it.

## Putting it online
Stet's pages are experimental, and `stet doc KNOWN.pages` lists their known bugs.

For a hosting service, run `stet release --verify --target x86_64-linux-gnu` and then `stet deploy docker`, which adds a Dockerfile and out/backup. Ship everything in out/, and give it these settings. `stet doc DEPLOY BACKUPS` has the rest.
- HOST=0.0.0.0 serves other machines, and PORT is 8080 by default. HOSTS lists the names that people call it by, separated by commas, such as notes.example.com or a router's nas.lan or nas.fritz.box. The server refuses any other, apart from an address or a local name such as localhost.
- STET_BEHIND_PROXY=https says that a proxy in front of it handles TLS. With no proxy, as on a local network, set it to `none`. Passwords and cookies then travel unencrypted.
- DATA is the folder that it saves in, which has to be on a disk that lasts. After the first start, set DATA_THERE=1, so that it won't start empty if that disk is missing. Back it up with `out/backup --from FOLDER --to NEW_FOLDER`, and never with cp.
- ADMIN_EMAIL and ADMIN_PASSWORD add an admin. Use an address that's yours, since its mail can reset the password. If no admin can sign in, a new address adds another.
- SMTP is the mail relay's HOST:PORT, and SMTP_LOGIN is user:password@HOST if it needs a login. MAIL_FROM is the sender's address, and SITE_URL is where a mail's links lead.
