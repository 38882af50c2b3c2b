// A few words on where a settlement stands, for one of its parties.
import ../share/seat { Seat }
import ./proved/summaries
import ./settlement { Outcome, Settlement }
import ./turns { Move, Obstacle }

pub fn describe(saved: Settlement, seat: Seat, moves: [Move], obstacle: Obstacle?) -> Text {
  spec is_alone = saved.is_under_way() and obstacle == :partner_left
  claim every now: Moment {
    if moves == turns.allowed(saved, seat, now, obstacle)
        and (obstacle is none or saved.agreed_at is none or is_alone) {
      summaries.is_right_status(saved, seat, is_alone, result)
    }
  }

  if saved.ending is some(ending) { return outcome_words(ending.outcome, saved.is_buyer(seat)) }

  if obstacle is some(reason) { return obstacle_words(reason) }
  has_partner_confirmed = saved.confirmation(seat.other()).stands()
  moves.filter_map(move => prompt(move, has_partner_confirmed)).first() else awaited(saved)
}

// What a party has to know after a cancellation.
pub fn advice(saved: Settlement) -> Text? {
  shelves = match try saved.ending?.outcome {
    :canceled(_) => "Both shelves were left as they were listed."
    :canceled_delivered(_) =>
      "The buyer had confirmed the volumes, so both shelves were changed as in the sale."
    else => return none
  }

  "{shelves} If the books are elsewhere, correct your own shelf."
}

table outcome_words(outcome: Outcome, is_buyer: Bool) -> Text {
  :completed                             | true  => "Bought"
  :completed                             | false => "Sold"
  :declined                              | _     => "Declined"
  :withdrawn                             | _     => "Withdrawn"
  :called_off(_)                         | _     => "Called off"
  :unanswered                            | _     => "Closed unanswered"
  :canceled(_) or :canceled_delivered(_) | _     => "Canceled by a librarian"
}

table obstacle_words(obstacle: Obstacle) -> Text {
  :in_another_settlement => "On hold"
  :complete_sets_only(_) => "On hold for complete sets only"
  :partner_left          => "They have left"
  :holding_changed       => "Out of date"
  :entry_changed         => "Out of date"
}

table prompt(move: Move, has_partner_confirmed: Bool) -> Text? {
  :accept           | _     => "Answer the invitation"
  :name_price       | _     => "Name the price"
  :choose           | _     => "Buy or sell"
  :close_unanswered | _     => "Their answer is overdue"
  :confirm_volumes  | false => "Pay, and confirm the volumes"
  :confirm_volumes  | true  => "Paid. Confirm the volumes once they come"
  :confirm_payment  | false => "Send, and confirm the payment"
  :confirm_payment  | true  => "Delivered. Confirm the payment once it comes"
  :decline or :withdraw or :call_off or :take_back or :ask_for_help or :write | _ => none
}

fn awaited(saved: Settlement) -> Text {
  match saved.stage() {
    :invited => "Waiting for their answer"
    :pricing => "Waiting for their price"
    :choosing => "Waiting for their choice"
    else => "Waiting for their confirmation"
  }
}
