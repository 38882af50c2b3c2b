// What the server saves, and the rules that it follows, which are in rules.stet. Rows are held in
// memory, and each change is synced to a log on disk before the reply is sent.
part rules
part invariants
part handover
part validity

import time
import server/members
import server/private_rows { Private }
import server/saved_state
import server/store
import ../share/sale { Sale }
import ../share/seat { Seat }
import ../share/volumes
import ./holding { Holding, HoldingKey }
import ./mail_limit
import ./roles { Role }
import ./settlement { Settlement, Terms }
import ./step { Step }
import ./work { Citation, Work }

// A form shows the message that follows each `where`.
pub type UserName = Text
  where not it.is_blank() and it.char_count() <= 100, "Enter a name of up to 100 characters."

pub type MessageText = Text
  where not it.is_blank() and it.char_count() <= 2_000, "Write a message of up to 2,000 characters."

pub data Message { author_id: Text, text: MessageText, at: Moment }

// Messages are kept for good, so this bounds how much memory one account can take up in a day.
pub const max_daily_messages = 200

// By their author, and their date in UTC.
pub data MessageIndexes { sent: store.Index<(Text, time.Date)> }

pub MessageIndexes is store.Indexes<(Text, Text), Private<Message>> {
  fn add_keys(edit self, _key: (Text, Text), stored: Private<Message>) {
    message = stored.read_for_index(@sent)
    @sent.add((message.author_id, time.date(message.at)))
  }
}

// The recipient's id, the inviter's, a date in UTC, and the mail's own key.
pub type InvitationMailKey = (Text, Text, time.Date, Text)

pub data HoldingIndexes { owner: store.Index<Text> }

pub HoldingIndexes is store.Indexes<HoldingKey, Holding> {
  fn add_keys(edit self, key: HoldingKey, _holding: Holding) { @owner.add(key.1) }
}

// `referred` has those that are waiting for a librarian, by when one was asked.
pub data SettlementIndexes {
  party: store.Index<Text>,
  work: store.Index<Text>,
  referred: store.Index<Moment>,
}

pub SettlementIndexes is store.Indexes<Text, Private<Settlement>> {
  fn add_keys(edit self, _id: Text, stored: Private<Settlement>) {
    saved = stored.read_for_index(@party)
    @party.add(saved.terms.namer.id)
    @party.add(saved.terms.chooser.id)
    @work.add(saved.terms.work_id)
    if saved.ending is none and saved.referral is some(referral) { @referred.add(referral.at) }
  }
}

pub type State {
  // By user id. Show these to others. Email addresses are only for partners and librarians.
  pub names: store.Table<Text, UserName> = store.Table(),

  // When each disabled account was disabled, by user id. Its holdings are off the board meanwhile.
  pub departures: store.Table<Text, Moment> = store.Table(),

  // When each of those who want complete sets only turned that on, by user id.
  pub complete_sets_only: store.Table<Text, Moment> = store.Table(),

  pub works: store.Table<Text, Work> = store.Table(),  // by id
  pub holdings: store.Table<HoldingKey, Holding, store.InMemory, HoldingIndexes> = store.Table(),

  // By id, which is also the row's owner, since two people share it. access.stet opens these.
  pub settlements: store.Table<Text, Private<Settlement>, store.InMemory, SettlementIndexes> =
    store.Table(),

  // By their settlement's id, which is their owner too, and then their own.
  pub messages: store.Table<(Text, Text), Private<Message>, store.InMemory, MessageIndexes> =
    store.Table(),

  // When mail_limit.stet counted each mail toward that date.
  pub invitation_mails: store.Table<InvitationMailKey, Moment> = store.Table(),
}

pub State is store.Tables

// A settlement as it's saved, for claims. Code gets one from access.stet.
pub spec fn State.on_record(self, id: Str) -> Settlement? { @settlement(id) }

// The same for a message, by its settlement's id and its own.
pub spec fn State.message_on_record(self, key: (Text, Text)) -> Message? {
  opened(try @messages.row(key))
}

// Whether every holding of this work would fit if it had that many volumes.
pub fn State.holdings_fit(self, work_id: Str, volume_count: Int) -> Bool {
  @holdings.all().under(work_id).values().all(holding => holding.fits(volume_count))
}

pub fn State.is_being_settled(self, work_id: Str) -> Bool {
  claim result == any key: HoldingKey {
    key.0 == work_id and @holdings.row(key)?.settlement_id is not none
  }

  @holdings.all().under(work_id).values().any(holding => holding.settlement_id is not none)
}

pub fn State.is_settling(self, user_id: Str, work_id: Str) -> Bool {
  @holdings.get((work_id, user_id))?.settlement_id is not none
}

// Whether these two have a settlement under way with each other.
pub fn State.are_partners(self, user_id: Str, other_id: Str) -> Bool {
  claim result == any work_id: Text { @share_settlement(work_id, user_id, other_id) }

  keys = @holdings.all_with_key(it => it.owner, user_id).keys()
  keys.any(key => @share_settlement(key.0, user_id, other_id))
}

fn State.share_settlement(self, work_id: Str, user_id: Str, other_id: Str) -> Bool {
  id = @holdings.get((work_id, user_id))?.settlement_id else return false
  user_id != other_id and @holdings.get((work_id, other_id))?.settlement_id == id
}

// Each settlement that they have under way, by its id and their partner's. This goes by the
// holdings, since a librarian may not open the settlements.
pub fn State.partnerships(self, user_id: Str) -> List<(Text, Text)> {
  @holdings.all_with_key(it => it.owner, user_id).keys().filter_map(key => {
    id = try @holdings.get(key)?.settlement_id
    owners = @holdings.all().under(key.0).keys()
    partner = try owners.first_where(other => @share_settlement(key.0, user_id, other.1))
    (copy id, copy partner.1)
  })
}

// Whether anyone has ever been invited to settle this work.
pub fn State.has_settlements(self, work_id: Str) -> Bool {
  claim if not result {
    every id: Text {
      if @settlements.row(id) is some(stored) { opened(stored).terms.work_id != work_id }
    }
  }

  @settlements.count_by(it => it.work, work_id) > 0
}

// How many messages they've sent on that day, in all of their settlements.
pub fn State.daily_messages(self, author_id: Str, at: Moment) -> Int {
  @messages.count_by(it => it.sent, (author_id, time.date(at)))
}

// Whether both holdings are as these terms say, and are in that settlement, or else in none.
pub fn State.has_holdings(self, terms: Terms, settlement_id: Text?) -> Bool {
  @holdings.get(terms.holding_key(:namer))
      == Holding { listing: terms.namer.listing, settlement_id }
    and @holdings.get(terms.holding_key(:chooser))
      == Holding { listing: terms.chooser.listing, settlement_id }
}

// Whether neither of these two wants complete sets only.
pub fn State.allow_gaps(self, first_id: Str, second_id: Str) -> Bool {
  claim result
    == (@complete_sets_only.row(first_id) is none and @complete_sets_only.row(second_id) is none)

  not @complete_sets_only.has(first_id) and not @complete_sets_only.has(second_id)
}

// The title and edition to show for a settlement. They're the catalog's only if it saved none.
pub fn State.citation(self, terms: Terms) -> Citation {
  if terms.citation is some(agreed) { return agreed }
  @works.get(terms.work_id)?.citation() else panic("a work that has settlements stays")
}

// Whether the catalog's title or edition differs from the one that these terms saved.
pub fn State.is_revised(self, terms: Terms) -> Bool {
  terms.citation is not none and @works.get(terms.work_id)?.citation() != terms.citation
}

// Whether an invitation on these terms could be accepted now.
pub fn State.can_begin(self, terms: Terms) -> Bool {
  @has_holdings(terms, none)
    and @works.get(terms.work_id)?.volume_count == terms.volume_count
    and not @is_revised(terms)
}

pub const database = saved_state.Database<State>.new()

// Users sign in with an email address that they've shown is theirs. Their session is in a cookie.
pub const store_options: saved_state.Options = saved_state.Options {
  members: members.Options {
    token_transport: :cookie,
    names: :confirmed_emails,
    // So that an admin who leaves can be removed by another. Any admin can then demote or disable
    // the rest, so say that in your README.
    top_role: Role.admin.rank(),
  },
}
