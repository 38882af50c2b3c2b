// What each party to a settlement may do at each stage, and why not. The page is sent these
// answers, so it offers just what the server would allow.
import ../share/seat { Seat }
import ./settlement { Outcome, Settlement, Stage }

pub type Move =
  | accept
  | decline
  | withdraw
  | call_off
  | name_price
  | choose
  | close_unanswered
  | confirm_volumes
  | confirm_payment
  | take_back
  | ask_for_help
  | write

// Returns why the party in `seat` may not make this move, or none if they may.
pub fn refusal(saved: Settlement, seat: Seat, move: Move, now: Moment) -> Str? {
  // The rules in rules.stet would all hold if every move were refused. These say when one isn't.
  spec is_open = saved.ending is none
  claim if move is :accept {
    (result is none) == (is_open and saved.agreed_at is none and seat != saved.terms.inviter)
  }

  claim if move is :name_price {
    (result is none) == (saved.is_under_way() and saved.offer is none and seat is :namer)
  }

  claim if move is :choose {
    (result is none)
      == (is_open and saved.offer is not none and saved.deal is none and seat is :chooser)
  }

  claim if move is :write {
    (result is none)
      == (is_open
        or saved.ending?.outcome is some(:completed | :canceled(_) | :canceled_delivered(_)))
  }

  if move is :write and saved.ending is some(ending) and keeps_messages_open(ending.outcome) {
    return none
  }

  stage_refusal(move, saved.stage()) else seat_refusal(saved, seat, move, now)
}

// After these, books or money may still have to be sent on or back.
fn keeps_messages_open(outcome: Outcome) -> Bool {
  outcome is :completed | :canceled(_) | :canceled_delivered(_)
}

// The first row that matches wins.
table stage_refusal(move: Move, stage: Stage) -> Str? {
  _                                | :ended    => "This has ended, so there's nothing more to do."
  :write                           | _         => none
  :accept or :decline or :withdraw | :invited  => none
  :accept or :decline or :withdraw | _         => "The invitation has already been accepted."
  _                                | :invited  => "The invitation hasn't been accepted yet."
  :name_price or :call_off         | :pricing  => none
  :name_price                      | _         => "The price has been named, and can't be changed."
  :call_off                        | _         => "The price has been named, so it's too late to call this off."
  _                                | :pricing  => "No price has been named yet."
  :ask_for_help                    | _         => none
  :choose or :close_unanswered     | :choosing => none
  :choose or :close_unanswered     | _         => "The choice has been made, and can't be changed."
  _                                | :choosing => "Nobody is the buyer until the choice has been made."
  _                                | :handover => none
}

fn seat_refusal(saved: Settlement, seat: Seat, move: Move, now: Moment) -> Str? {
  is_inviter = seat == saved.terms.inviter
  (is_buyer, own) = (saved.is_buyer(seat), saved.confirmation(seat))
  is_overdue = saved.offer is some(offer) and now >= offer.answer_by()
  match move {
    :accept | :decline if is_inviter => "Only the person you invited can answer."
    :withdraw if not is_inviter => "Only the person who sent an invitation can withdraw it."
    :name_price if seat is :chooser => "You agreed that your partner would name the price."
    :choose if seat is :namer => "You named the price, so your partner chooses."
    :close_unanswered if seat is :chooser => "It's your turn to buy or sell."
    :close_unanswered if not is_overdue => "Your partner still has time to choose."
    :confirm_volumes if not is_buyer => "Only the buyer can say that the volumes have come."
    :confirm_payment if is_buyer => "Only the seller can say that the payment has come."
    :confirm_volumes | :confirm_payment if own.stands() => "You've already confirmed that."
    :take_back if own.retraction is not none => "You can take back a confirmation only once."
    :take_back if not own.stands() => "You have no confirmation to take back."
    :take_back if own.take_back_by() is some(deadline) and now >= deadline =>
      "It's too late to take that back."
    :ask_for_help if saved.referral is not none => "A librarian has already been asked."
    else => none
  }
}

// Why a confirmation couldn't be taken back once it was made.
pub type Finality = has_taken_back | completes_sale

// Returns none if this party could take back a confirmation that they made now.
pub fn finality(saved: Settlement, seat: Seat) -> Finality? {
  if saved.confirmation(seat).retraction is not none { return :has_taken_back }
  if saved.confirmation(seat.other()).stands() { :completes_sale } else { none }
}

// What's holding up a settlement for now. An invitation may have any of these, and can't be
// accepted meanwhile. One that's under way can only have `partner_left`, which stops no move.
pub type Obstacle =
  | in_another_settlement
  | holding_changed
  | entry_changed
  | partner_left
  | complete_sets_only(by: Seat)

pub fn allowed(
  saved: Settlement,
  seat: Seat,
  now: Moment,
  obstacle: Obstacle? = none,
) -> List<Move> {
  Move.all.filter(
    move => refusal(saved, seat, move, now) is none and (move is not :accept or obstacle is none)
  )
}

// Whether a settlement is waiting for the party who has these moves.
pub fn is_turn(moves: [Move]) -> Bool {
  moves.any(
    move => move is not (:decline | :withdraw | :call_off | :take_back | :ask_for_help | :write)
  )
}
