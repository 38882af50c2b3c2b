# Notes

## Open questions about the spec
None.

## Rules that must always hold

### Who may see and do what
- A visitor sees only the welcome page. Anyone may join, as a scholar, and then sees the catalog and everyone's names and holdings.
- Only I and my partner see our settlement and its price, until one of us asks for help, when librarians see it too. Others can tell only that a holding is in a settlement, and who bought once the shelves have moved. A librarian who tries to remove a work that nobody owns is told if it has ever had an invitation, though not whose.
- Only I and my partner read our messages. No librarian or admin does, and nobody edits or deletes one.
- Another scholar sees my email address only after we've both agreed to a settlement. From then on it's on that settlement's screen, however it ends. Librarians see every address, under People.
- Only librarians change the catalog. Only admins give out roles, and an admin is a librarian too.
- A librarian may own and settle volumes like anyone else. While their own settlement is under way, they can't cancel it, disable their partner or change that work's entry. Another librarian can.

### Holdings
- Only I list or change my volumes, apart from a sale that I've taken part in.
- A holding has at least one volume, and only volumes that the cataloged work has.
- My holding is in one settlement at a time, and can't be changed while it's in one. It joins one when the invitation is accepted, so an invitation ties up nobody's books.
- My Condition never comes to cover volumes that I've bought unless I write it myself. So a settlement that moves the shelves clears the buyer's Condition, and none of either party's other words.

### Agreeing
- A settlement is between two people who each have a volume that the other lacks. They're a match if they have a complete set together. Otherwise they're a partial match, and the volumes that neither has are the gaps.
- Whoever sends the invitation proposes who names the price. The settlement starts only when the person who was invited accepts, on the title, edition, number of volumes and holdings that the invitation showed. Those never change in it, wherever it's shown or mailed.
- We both see the gaps before we invite, accept, name the price or choose, and they stay on the settlement's screen for good. Lists, librarians' requests and mail mark a partial settlement as one, and nothing says that it completes a set.
- Only I turn complete sets only on or off for my account. No partial invitation is sent or accepted while either of us has it on, but a settlement that's under way goes on.
- A finisher, who could fill the gaps, isn't reserved or told, and a change in the finishers never stops a settlement.

### The sale
- Only the agreed person names the price, after both have agreed and before the direction is known. It never changes.
- Only the other person chooses whether to buy or sell, and only once. The choice is binding at once.
- Only the volumes that the buyer lacks and the seller has change hands, and the total is their count times the price. There's at least one, whichever of us buys. The buyer then lacks exactly the gaps, out of the set that we agreed on, and the seller keeps the volumes that we both had.
- Only the buyer confirms the volumes, and only the seller the payment. Once both confirmations stand, the sale is complete, and the shelves change.
- Only I take back my confirmation: once in a settlement, less than 48 hours after I made it, and before the settlement has ended. So the one that completes a sale is final. Taking one back changes nothing else, leaves a request for help open, and removes nothing from the Record.
- I'm never told to send what's on record as received, or anything to a disabled partner.

### Endings
- Either of us can back out until the price is named. After that neither can, except that the namer may close a price that's gone unanswered for 14 days.
- A librarian cancels a settlement only when asked for help. If the buyer's confirmation of the volumes stands, that moves both shelves as the sale would have, and it still shows as canceled.
- However a settlement ends, no volume is made or lost, and none moves unless the buyer's confirmation of it stands.
- A settlement that has ended is never changed or deleted.

### Mail
- Nobody's unaccepted invitations cause me more than 60 mails a day, by the date in UTC, counting their messages and withdrawals. Past that, everything is saved and shown, but isn't mailed, then or later. Mail about a settlement that I've accepted, or an invitation that I sent, is never held back and doesn't count.

## Other rules that a user would notice

### The catalog
- Each edition is cataloged once. Two entries are twins if their titles and editions differ only in case, spacing, punctuation or invisible characters. The minus sign, ´, ` and ʼ count as punctuation, and other symbols don't.
- A work has 2 to 200 volumes. That number can change, even during a settlement and to below the agreed one, but not below a volume that's listed. A work can't be removed once it has an owner or has had an invitation.
- A settlement's screen also gives the catalog's title, edition and number of volumes where they now differ. The headwords on its spines are always the catalog's.

### Matches
- A work's screen lists partial matches below the matches: those who aren't in a settlement first, then those with a finisher, then the fewest gaps, then by name, whatever its case or accents. Five are shown, and the rest on request. The first screen counts the two kinds separately, and leaves out anyone who's in a settlement for that work.
- A finisher is a third owner, neither disabled nor in a settlement for that work, who would be a match for the two shelves together, by today's catalog. Up to three are named, in that same order of name, with how many more there are. A partial settlement's parties see the finishers for the invitation's shelves until it has a direction or ends, and a librarian sees just the gaps.
- Complete sets only starts off, and can be changed at any time. While it's on, its owner has no partial matches and is nobody's, but can be a match or a finisher. A work's screen tells those who would otherwise be their partial match.
- Once a partial sale is complete, its screen offers the buyer today's matches for today's shelf, apart from those who are in someone else's settlement. A canceled one doesn't, even if it moved the shelves.

### Invitations and prices
- Nobody sends more than 20 invitations in 24 hours.
- An invitation can't be accepted while either holding is in another settlement, or while what it showed has changed, even in case or spacing. It says what's in the way, including who wants complete sets only. It stays until it's declined or withdrawn, and can be accepted once the way is clear.
- Both parties are told, before they invite or accept, that accepting shows each the other's address. An address with letters outside ASCII is pointed out, since it can look like another.
- The invitation names the currency: euros, pounds, US dollars or Swiss francs. A price is from 0.01 to 100,000, and may be typed with a decimal comma, but with no mark for thousands.
- A settlement never lapses. An overdue price can still be answered until its namer closes the settlement.

### The handover
- The screen shows the volumes and the payment as received or not. While just my partner's confirmation stands, my status is "Paid. Confirm the volumes once they come", or "Delivered. Confirm the payment once it comes".
- I'm asked before I confirm, and told either how long I can take that back or why I can't. If my partner's move changes that while the question is open, it closes, and nothing is sent.
- While I can take a confirmation back, I have a button with the deadline beside it, which asks first and isn't counted as my turn. Any other attempt is refused with the reason, even a librarian's who was asked for help. The Record has each confirmation and each taking back, in order and with their times.
- Once the shelves have moved, a seller with no volumes left is taken off that work's owners. If either shelf had a Condition at the invitation, the screen asks the buyer to describe theirs again, for as long as they have that work listed with none.
- Either party may ask for a librarian's help, once in a settlement, after the price is named. The librarian is told whether canceling will move the shelves, and has to look again after any move that they haven't seen, including a taking back. Both parties are told which it did, on the screen and by mail, and to correct their own shelves if the books are elsewhere.

### Messages and mail
- Each party may send 200 messages in a settlement, from the invitation on, and 200 in all in a day. Here a day is a date in UTC. Messages go on after a sale or a librarian's cancellation, and stop at any other ending.
- A party is mailed at each move that someone else makes, and at the first of a run of messages on each day. The mail about a taking back says so, and then where things stand by the time it's sent. No mail has the price or a message in it. Nobody is mailed about a new match of either kind, and librarians aren't mailed about requests.
- A delayed mail counts toward the 60 of the day that it's about and of each day that it's tried on, so a backlog can crowd out that inviter's newer mail. On a day when an inviter has reached the 60, their first message after an acceptance starts a new run, and so is mailed.

### People
- Names may repeat. A name is shown on one line, and without any character that would turn the text after it around. So is a work's title in a mail.
- While an account is disabled, its holdings are hidden, it isn't mailed about settlements, and its invitations can't be accepted. Its partners' status is "They have left", which their first screen shows if it's their move.
- A settlement that's under way goes on meanwhile, and the other party keeps every move. Its screen says that the partner can't sign in or read messages, and not to send money or books, and points to calling off or to a librarian. That party is mailed once for each such settlement, unless it has ended or the account has been enabled by the time the mail would go. Enabling it mails nobody.

### What earlier releases saved
- An invitation from before titles and addresses were saved shows the catalog's title and edition, and never an address, even if it's accepted later. A cancellation from before those could move the shelves says that it moved none, and a shelf that was moved before Conditions were cleared keeps its own.
- Twins that are already in the catalog can be edited, and only an edit that makes a new twin is refused.
