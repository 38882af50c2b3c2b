// The volumes of one work that one person owns.

pub type Place = Text where it.char_count() <= 80, "Keep this to 80 characters."
pub type Condition = Text where it.char_count() <= 500, "Keep this to 500 characters."

// What an owner says of their volumes. Every member may read all of it.
pub data Listing { volumes: List<Int> = [], place: Place = "", condition: Condition = "" }

// A holding has room for just one settlement, and names the one that it's in.
pub data Holding { listing: Listing, settlement_id: Text? = none }

pub fn Holding.fits(self, volume_count: Int) -> Bool {
  claim result
    == (@listing.volumes.size > 0
      and every volume in @listing.volumes { 1 <= volume <= volume_count })

  not @listing.volumes.is_empty() and @listing.volumes.all(volume => 1 <= volume <= volume_count)
}

// A work's id, and then its owner's.
pub type HoldingKey = (Text, Text)
