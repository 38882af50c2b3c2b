// How the page words amounts and people.
import locale
import ../../share/sale { Currency, Money }
import ../../share/seat { Seat }
import ../../src/settlements { ShownParty, ShownSettlement, Summary }
import ./shelf { Cloth }

pub fn money(amount: Money, currency: Currency) -> Text { locale.money(amount, currency.code) }

pub fn party(shown: ShownSettlement, seat: Seat) -> read ShownParty {
  if seat is :namer { shown.namer } else { shown.chooser }
}

// The seat from which the page looks at a settlement, which is the user's own if they have one.
pub fn near_seat(shown: ShownSettlement) -> Seat { shown.seat else :namer }

pub fn partner_name(shown: ShownSettlement) -> Text { party(shown, near_seat(shown).other()).name }

pub fn is_partial(shown: ShownSettlement) -> Bool { not shown.gaps.is_empty() }

pub fn noun_for(summary: Summary) -> Str {
  if summary.is_partial { "partial settlement" } else { "settlement" }
}

// Whether the catalog now gives the work another number of volumes than the two agreed on.
pub fn is_recounted(shown: ShownSettlement) -> Bool {
  shown.cataloged.volume_count != shown.agreed_count
}

pub fn cloth_of(shown: ShownSettlement, seat: Seat) -> Cloth {
  if seat == near_seat(shown) { :mine } else { :theirs }
}

// Names a party at the start of a sentence.
pub fn subject(shown: ShownSettlement, seat: Seat) -> Text {
  if seat == shown.seat { "You" } else { party(shown, seat).name }
}

// Names a party anywhere else in a sentence.
pub fn object(shown: ShownSettlement, seat: Seat) -> Text {
  if seat == shown.seat { "you" } else { party(shown, seat).name }
}
