// What a price comes to. The server settles by this, and the page shows its answers beforehand.
import ./volumes

pub type Money = Decimal(2)

pub type Price = Money where 0.01 <= it <= 100_000, "Enter a price from 0.01 to 100,000."

// Takes a decimal comma as well as a point. "1,200" could mean either of two prices, so it's
// neither.
pub fn read_price(typed: Str) -> Price? {
  number = typed.trim().replace(",", ".")
  if number.cut('.').1 is some(decimals) and decimals.size > 2 { return none }
  Price.of(try Money.read(number))
}

pub table Currency | code: Str | label: Str {
  eur              | "EUR"     | "Euros"
  gbp              | "GBP"     | "Pounds sterling"
  usd              | "USD"     | "US dollars"
  chf              | "CHF"     | "Swiss francs"
}

// `volumes` go from the seller to the buyer, and `total` goes the other way.
pub data Sale { volumes: List<Int>, total: Money }

pub fn Sale.new(count: Size, buyer_owns: [Int], seller_owns: [Int], price: Price) -> Sale {
  claim every volume: Int {
    result.volumes.has(volume)
      == (1 <= volume <= count and not buyer_owns.has(volume) and seller_owns.has(volume))
  }

  // No volume is charged for twice.
  claim every i in 1..result.volumes.size { result.volumes[i - 1] < result.volumes[i] }
  claim result.total.units == price.units * result.volumes.size

  bought = volumes.to_buy(count, buyer_owns, seller_owns)
  Sale { total: price * bought.size, volumes: bought }
}

pub fn Sale.buyer_ends_with(self, count: Size, buyer_owns: [Int]) -> List<Int> {
  volumes.present(count, buyer_owns + @volumes)
}

pub fn Sale.seller_ends_with(self, seller_owns: [Int]) -> List<Int> {
  seller_owns.filter(volume => not @volumes.has(volume))
}

// What must never happen to two people who can settle, whichever of them buys.
pub proof fn sale_harms_nobody(count: Size, buyer: [Int], seller: [Int], price: Price) {
  require volumes.can_settle(count, buyer, seller)

  spec sale = Sale(count, buyer, seller, price)
  spec bought = sale.buyer_ends_with(count, buyer)
  spec kept = sale.seller_ends_with(seller)

  // The seller isn't asked for a volume that they don't have, and isn't left unpaid.
  claim every volume in sale.volumes { seller.has(volume) }
  claim sale.total >= price

  // The buyer is left with just the gaps, so a match leaves them none.
  claim every volume in 1..=count {
    bought.has(volume) != volumes.gaps(count, buyer, seller).has(volume)
  }

  claim if volumes.is_match(count, buyer, seller) {
    every volume in 1..=count { bought.has(volume) }
  }

  // There are as many copies of each volume as before.
  claim every volume in 1..=count {
    copies(volume, bought, kept) == copies(volume, buyer, seller)
  }
}

spec fn copies(volume: Int, first: [Int], second: [Int]) -> Int {
  (if first.has(volume) { 1 } else { 0 }) + (if second.has(volume) { 1 } else { 0 })
}

test "a buyer pays for what they lack, and the seller keeps what both had" {
  (buyer, seller) = ([1, 2, 3, 4], [3, 4, 5, 6, 7])
  sale = Sale(7, buyer, seller, 12.50)
  expect sale.volumes == [5, 6, 7] and sale.total == 37.50
  expect sale.buyer_ends_with(7, buyer) == [1, 2, 3, 4, 5, 6, 7]
  expect sale.seller_ends_with(seller) == [3, 4]
}

test "a buyer doesn't pay for a volume that neither has" {
  (buyer, seller) = ([1, 2, 3], [3, 4, 6])
  sale = Sale(8, buyer, seller, 40)
  expect sale.volumes == [4, 6] and sale.total == 80
  expect sale.buyer_ends_with(8, buyer) == [1, 2, 3, 4, 6]
  expect sale.seller_ends_with(seller) == [3]
}

expect Sale(200, [200], volumes.missing(199, []), 100_000).total == 19_900_000
expect Price.of(0) is none and Price.of(-5) is none and Price.of(100_000.01) is none
expect read_price(each("12.5", " 12,50 ")) == 12.50
expect read_price(each("", "0", "1,200", "1.200", "1,200.50", "cheap")) is none
