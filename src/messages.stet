// What the two parties write to each other, as to exchange addresses and bank details.
import calls
import time
import server/backend { Tx, User }
import server/private_rows { Private }
import ./access
import ./mail_limit
import ./notices
import ./state { Message, MessageText, State, max_daily_messages }

pub data ShownMessage { is_own: Bool, text: Text, at: Moment }

// Each has their own allowance, so that neither can use up the other's.
const max_messages_each = 200

// Gives the oldest first.
export query list(user: User, db: State, id: Text) -> List<ShownMessage> {
  access.messages(db, access.viewer(user), id).map(message => ShownMessage {
    is_own: message.author_id == user.id,
    text: message.text,
    at: message.at,
  })
}

export mutation send(edit db: State, edit tx: Tx, id: Text, text: MessageText) {
  claim if succeeds {
    any key: (Text, Text) {
      key.0 == id
        and (old db).messages.row(key) is none
        and db.messages.differs_only_at((old db).messages, key)
        and db.message_on_record(key) == Message { author_id: tx.user_id, text, at: tx.now }
    }
  }

  (saved, seat) = access.settlement_to(db, tx, id, :write)
  earlier = access.messages(db, access.actor(tx), id)
  if earlier.count(message => message.author_id == tx.user_id) >= max_messages_each {
    fail calls.invalid("You've sent the {max_messages_each} messages that one settlement allows.")
  }

  if db.daily_messages(tx.user_id, tx.now) >= max_daily_messages {
    fail calls.invalid("You've sent {max_daily_messages} messages today. Try again tomorrow.")
  }

  db.messages.insert((id, tx.new_id()), Private(id, Message {
    author_id: tx.user_id,
    text,
    at: tx.now,
  }))

  // One mail does for a day's run of messages, unless that one may never have been sent.
  is_follow_up = earlier.last() is some(last)
    and last.author_id == tx.user_id
    and time.date(last.at) == time.date(tx.now)
    and not mail_limit.may_have_held_back(db, saved, seat, last)
  if not is_follow_up { notices.tell(edit tx, id, saved.terms, :message) }
}
