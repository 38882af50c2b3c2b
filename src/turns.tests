import ./helpers { settlement_at }
import ./settlement { Retraction }

const start = Moment.epoch()

// Returns the namer's moves and the chooser's, apart from writing, which both may do until the end.
fn moves_at(stage: Stage, now: Moment = start) -> (List<Move>, List<Move>) {
  saved = settlement_at(stage)
  (namer, chooser) = (allowed(saved, :namer, now), allowed(saved, :chooser, now))
  expect namer.has(:write) == (stage is not :ended) and chooser.has(:write) == (stage is not :ended)
  (namer.filter(move => move is not :write), chooser.filter(move => move is not :write))
}

test "each stage offers each party their own moves" {
  expect moves_at(:invited) == ([:withdraw], [:accept, :decline])
  expect moves_at(:pricing) == ([:call_off, :name_price], [:call_off])
  expect moves_at(:choosing) == ([:ask_for_help], [:choose, :ask_for_help])
  expect moves_at(:handover)
    == ([:confirm_payment, :ask_for_help], [:confirm_volumes, :ask_for_help])
  expect moves_at(:ended) == ([], [])
}

test "the namer may close after 14 days, and until they do the chooser may still answer" {
  expect moves_at(:choosing, now: start + 336h - 1ms) == ([:ask_for_help], [:choose, :ask_for_help])
  expect moves_at(:choosing, now: start + 336h)
    == ([:close_unanswered, :ask_for_help], [:choose, :ask_for_help])
  expect moves_at(:handover, now: start + 9_000h)
    == ([:confirm_payment, :ask_for_help], [:confirm_volumes, :ask_for_help])
}

test "a party who has confirmed waits for the other" {
  saved = Settlement { ..settlement_at(:handover), volumes_came_at: start }
  expect is_turn(allowed(saved, :namer, start)) and not is_turn(allowed(saved, :chooser, start))
}

test "a confirmation can be taken back by its owner, once, until 48 hours have passed" {
  (handover, earlier) = (settlement_at(:handover), Retraction { confirmed_at: start, at: start })
  (seat, is_second) = (each(Seat.all), each(false, true))
  retraction = if is_second { some(earlier) } else { none }

  // What the other party has taken back makes no difference.
  saved = if seat is :chooser {
    Settlement {
      ..handover,
      volumes_came_at: start,
      volumes_retraction: retraction,
      payment_retraction: earlier,
    }
  } else {
    Settlement {
      ..handover,
      payment_came_at: start,
      payment_retraction: retraction,
      volumes_retraction: earlier,
    }
  }

  expect allowed(saved, seat, start + each(0s, 48h - 1ms)).has(:take_back) == not is_second
  expect not allowed(saved, seat, start + 48h).has(:take_back)
  expect not allowed(saved, seat.other(), start).has(:take_back)
}

test "the chooser buys what they lack, or sells what the namer lacks" {
  terms = settlement_at(:choosing).terms
  (bought, sold) = (terms.deal(30, :buy, start), terms.deal(30, :sell, start))
  expect bought.sale.volumes == [1] and bought.sale.total == 30
  expect sold.sale.volumes == [3, 4] and sold.sale.total == 60
  expect terms.volumes_after(sold, :namer) == [1, 2, 3, 4]
  expect terms.volumes_after(sold, :chooser) == [2]
}
