// Who could finish the set that a partial match would leave unfinished.
import ../../src/finishers { Finishers }

pub const finisher_caveat =
  "Someone who could finish a set isn't reserved or told, and has promised nothing."

pub view FinisherList(finishers: Finishers) {
  <p class="finishers">
    if finishers.names.is_empty() {
      "Nobody who is free to settle could finish the set today."
    } else {
      "Could finish the set today: "
      for i, name in finishers.names key i {
        if i > 0 { ", " }
        <strong><bdi>{name}</bdi></strong>
      }
      if finishers.more > 0 { " and {finishers.more.with_commas()} more" }
      "."
    }
  </p>
}
