// The two places in a settlement. The namer names the price, and the chooser buys or sells at it.
pub type Seat = namer | chooser

pub fn Seat.other(self) -> Seat {
  claim result != self

  if self is :namer { :chooser } else { :namer }
}
