# Notes

## Open questions about the spec
None.

## Rules that must always hold
Who may see and do what:

- A visitor sees only the welcome page. Anyone may join, as a scholar.
- A scholar sees the catalog, and everyone's names and holdings, including whether a holding is in a settlement.
- Only I and my partner see our settlement and its price. Librarians see it too once one of us asks for their help.
- Others can tell only that a holding is in a settlement, and who bought once the shelves have moved. A librarian who tries to remove a work that nobody owns is told if it has ever had an invitation, though not whose.
- Only I and my partner read our messages. No librarian or admin does, and nobody edits or deletes one.
- Only librarians change the catalog. They may also own and settle volumes like anyone else.
- Only I turn complete sets only on or off for my account.
- Only admins give out roles, and an admin is a librarian too.
- Another scholar sees my email address only after we've both agreed to a settlement. From then on it's on that settlement's screen, however it ends. Librarians see every address, under People.

Holdings:

- Only I list or change my volumes, apart from a sale that I've taken part in.
- My Condition never comes to cover volumes that I've bought unless I write it myself. So a sale or a cancellation that moves the shelves clears the buyer's. Their "Where they are" and the seller's words stay, and so does a shelf that an earlier release moved.
- A holding has at least one volume, and only volumes that the cataloged work has.
- My holding is in one settlement at a time, and can't be changed while it's in one. It joins one when the invitation is accepted, so an invitation ties up nobody's books.

Settlements:

- A settlement is between two people who each have a volume that the other lacks. They're a match if they have a complete set together. Otherwise they're a partial match, and the volumes that neither has are the gaps. So someone with a complete set settles with nobody.
- No partial invitation is sent or accepted while either of us wants complete sets only. A settlement that's under way goes on.
- We both see the gaps before we invite, accept, name the price or choose. They come from the invitation's shelves and number of volumes, and stay on the settlement's screen for good.
- Lists, librarians' requests and mail mark a partial settlement as one, and nothing says that it completes a set.
- A finisher isn't reserved or told, and a change in the finishers never stops a settlement.
- Whoever sends the invitation proposes who names the price, and the other accepts or declines that.
- It starts only when the person who was invited accepts, on the title, edition and holdings that the invitation showed.
- The title, edition and number of volumes that we agreed on never change in our settlement, wherever it's shown or mailed. One whose invitation was sent before titles were saved shows the catalog's title and edition.
- Only the agreed person names the price, after both have agreed and before the direction is known.
- The price never changes once it's named.
- Only the other person chooses whether to buy or sell, and only once. The choice is binding at once.
- Only the volumes that the buyer lacks and the seller has change hands, and the total is their count times the price. There's at least one, whichever of us buys.
- After a sale, the buyer lacks exactly the gaps that we both saw, out of the set that we agreed on. The seller keeps the volumes that we both had.
- However a settlement ends, no volume is made or lost, and none moves unless the buyer's confirmation of it stands.
- Only the buyer says that the volumes came, and only the seller that the payment did. Once both of those stand, the sale is complete, and the shelves change.
- I'm never told to send what's on record as received, or anything to a disabled partner.
- Only I take back my confirmation, only once in a settlement, and only while it's under way and less than 48 hours have passed since I confirmed. That goes for one that an earlier release saved too. So the confirmation that completes a sale is final, and nothing is taken back after any ending.
- Taking one back never changes the price, the direction or the total, and removes nothing from the Record. Things stand as they did before that confirmation, and a request for help stays open.
- Either of us can back out until the price is named. After that neither can, except that the namer may close a price that's gone unanswered for 14 days.
- A librarian cancels a settlement only when asked for help, and never their own. If the buyer's confirmation of the volumes stands, that moves both shelves as the sale would have, and it still shows as canceled. Otherwise it leaves them.
- While a librarian's own settlement is under way, they can't disable their partner or change that work's entry. Another librarian can.
- A settlement that has ended is never changed or deleted.

Mail:

- Nobody's unaccepted invitations cause me more than 60 mails a day, by the date in UTC, counting their messages and withdrawals. Past that, everything is saved and shown, but isn't mailed, then or later.
- Mail about a settlement that I've accepted is never held back, and doesn't count. Nor does mail about an invitation that I sent.

## Other rules that a user would notice
- An invitation can't be accepted while either holding is in another settlement, or while a holding or the work's title, edition or number of volumes differs from what it showed. Any difference counts, even of case or spacing. It says why, stays until it's declined or withdrawn, and can be accepted once that's over.
- Complete sets only starts off, and can be changed at any time. While it's on, its owner has no partial matches and is nobody's, but can be a match or a finisher. A partial invitation that was already sent stays, and says who has it on. A work's screen tells those who would otherwise be their partial match that it's on.
- A finisher is a third owner, neither disabled nor in a settlement for that work, who would be a match for the two shelves together, by today's catalog. So someone with a complete set isn't one. Up to three are named, in order of name, with how many more there are.
- A partial settlement's two parties see its current finishers until it has a direction or ends. They go by the invitation's shelves. A librarian who was asked for help sees just the gaps.
- A work's screen lists partial matches below the matches: those who aren't in a settlement first, then those with a finisher, then the fewest gaps, then by name. Five are shown, and the rest on request. These names, and the finishers', are in order whatever their case or accents.
- The first screen counts matches and partial matches separately, and leaves out anyone who's in a settlement for that work.
- Once a partial sale is complete, its screen offers the buyer today's matches for today's shelf, apart from those who are in someone else's settlement. A canceled one doesn't, even if it moved the shelves.
- There's no wait before a price can be named. A chooser who doubts their partner asks a librarian.
- A settlement's screen also gives the catalog's title, edition and number of volumes where they now differ. The headwords on its spines are always the catalog's.
- Nobody sends more than 20 invitations in 24 hours.
- The invitation names the currency: euros, pounds, US dollars or Swiss francs. A price is from 0.01 to 100,000, and may be typed with a decimal comma, but with no mark for thousands.
- A settlement never lapses. An overdue price can still be answered until its namer closes the settlement.
- The question before a confirmation says that it can be taken back for 48 hours unless the partner confirms or a librarian cancels first. Or else it says why it can't: it completes the sale, or they've already taken one back. If the partner's move changes that while the question is open, it closes, and nothing is sent.
- While a confirmation can be taken back, its owner has a button with the deadline beside it, and is asked first. That isn't counted as their turn. Otherwise an attempt is refused with the reason, which a librarian who was asked for help is given too.
- While just my partner's confirmation stands, my status is "Paid. Confirm the volumes once they come", or "Delivered. Confirm the payment once it comes".
- The handover shows the volumes and the payment as received or not, even beside the button that confirms them.
- The Record has each confirmation, each taking back and their times, in order, for the parties and for a librarian who was asked. Taking back counts as a move, so a librarian who hasn't seen it has to look again before canceling.
- The mail about a taking back says so, and then where things stand, even if a new confirmation has been made by the time it's sent.
- Once a settlement has moved the shelves, its screen asks the buyer to describe theirs again, with a link, if either shelf had a Condition at the invitation. It asks while they have that work listed with a blank Condition.
- A seller who has no volumes left is taken off that work's list of owners.
- Each edition is cataloged once. Two entries are twins if their titles and editions differ only in case, spacing, punctuation or invisible characters. The minus sign and the marks that are typed for an apostrophe (´, ` and ʼ) count as punctuation, and other symbols don't. Twins that an earlier release saved stay and can be edited, and only an edit that makes a new twin is refused.
- A work has 2 to 200 volumes. Its number of volumes can change, even during a settlement and to below the agreed one, but not below a volume that's listed. It can't be removed once it has an owner or has had an invitation.
- The app moves no money, and leaves postage to the two parties.
- Either party may ask for a librarian's help, once in a settlement, after the price is named.
- A librarian is told beforehand whether canceling will move the shelves. Both parties are told which it did, on the settlement's screen and by mail, and to correct their own shelves if the books are elsewhere. Cancellations by earlier releases moved no shelf, and say so.
- Each party may send 200 messages in a settlement, from the invitation on. They go on after a sale or a librarian's cancellation, and stop at any other ending. Nobody sends more than 200 in all on one day, by the date in UTC.
- A party is mailed at each move that someone else makes, and at the first of a run of messages on each day, by the date in UTC. No mail has the price or a message in it. Nobody is mailed about a new match or partial match, and librarians aren't mailed about requests.
- A mail that's delayed, as by an outage, counts toward the 60 of the day that it's about and of each day that it's tried on. So a backlog can crowd out that inviter's newer mail.
- On a day when an inviter has reached those 60, their first message after an acceptance starts a new run, and so is mailed.
- Names may repeat. Both parties are told, before they invite or accept, that accepting shows each the other's address. An address with letters outside ASCII is pointed out, since it can look like another. An invitation that was sent before addresses were shared never shows one, even if it's accepted later.
- A name is shown on one line, and without any character that would turn the text after it around. So is a work's title in a mail.
- While an account is disabled, its holdings are hidden, and its invitations can't be accepted. A settlement that's under way goes on, and its other party keeps every move.
- That party is mailed once for each such settlement, unless it has ended or the account has been enabled by the time the mail would go. Enabling it mails nobody.
- Meanwhile their status is "They have left", which their first screen shows if it's their move. The settlement's screen says that the partner can't sign in or read messages, and not to send money or books. It points to calling off or to asking a librarian, or says that one has been asked.
