// A few words on where a settlement stands, for one of its parties.
import ../share/seat { Seat }
import ./settlement { Outcome, Settlement }
import ./turns { Move, Obstacle }

pub fn describe(saved: Settlement, seat: Seat, moves: [Move], obstacle: Obstacle?) -> Text {
  if saved.ending is some(ending) {
    return outcome_words(ending.outcome, saved.deal?.buyer == seat)
  }

  if obstacle is some(reason) { return obstacle_words(reason) }
  moves.filter_map(move => prompt(move)).first() else awaited(saved)
}

// What a party has to know after a cancellation.
pub fn advice(saved: Settlement) -> Text? {
  shelves = match try saved.ending?.outcome {
    :canceled(_) => "Both shelves were left as they were listed."
    :canceled_delivered(_) =>
      "The buyer had confirmed the volumes, so both shelves were changed as in the sale."
    else => return none
  }

  "{shelves} If the books are elsewhere, correct your own shelf."
}

table outcome_words(outcome: Outcome, is_buyer: Bool) -> Text {
  :completed                             | true  => "Bought"
  :completed                             | false => "Sold"
  :declined                              | _     => "Declined"
  :withdrawn                             | _     => "Withdrawn"
  :called_off(_)                         | _     => "Called off"
  :unanswered                            | _     => "Closed unanswered"
  :canceled(_) or :canceled_delivered(_) | _     => "Canceled by a librarian"
}

table obstacle_words(obstacle: Obstacle) -> Text {
  :in_another_settlement => "On hold"
  :complete_sets_only(_) => "On hold for complete sets only"
  :partner_left          => "They have left"
  :holding_changed       => "Out of date"
  :entry_changed         => "Out of date"
}

table prompt(move: Move) -> Text? {
  :accept           => "Answer the invitation"
  :name_price       => "Name the price"
  :choose           => "Buy or sell"
  :close_unanswered => "Their answer is overdue"
  :confirm_volumes  => "Pay, and confirm the volumes"
  :confirm_payment  => "Send, and confirm the payment"
  :decline or :withdraw or :call_off or :take_back or :ask_for_help or :write => none
}

fn awaited(saved: Settlement) -> Text {
  match saved.stage() {
    :invited => "Waiting for their answer"
    :pricing => "Waiting for their price"
    :choosing => "Waiting for their choice"
    else => "Waiting for their confirmation"
  }
}
