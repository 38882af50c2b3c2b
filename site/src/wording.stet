// How the page words amounts and people.
import locale
import ../../share/sale { Currency, Money }

pub fn money(amount: Money, currency: Currency) -> Text { locale.money(amount, currency.code) }
