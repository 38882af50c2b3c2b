// A multivolume reference work, as it's saved in the catalog.

// A form shows the message that follows each `where`.
pub type Title = Text
  where not it.is_blank() and it.char_count() <= 150, "Enter a title of up to 150 characters."

pub type Edition = Text where it.char_count() <= 200, "Keep this to 200 characters."

pub type Language = Text
  where not it.is_blank() and it.char_count() <= 40, "Enter a language of up to 40 characters."

// The longest dictionaries run to about 150 volumes.
pub type VolumeCount = Int where 2 <= it <= 200, "Enter a number from 2 to 200."

// Volumes are numbered from 1. `headwords` says what each covers, as in "A–Bazouki", or is empty.
pub data Work {
  title: Title,
  edition: Edition = "",
  language: Language,
  volume_count: VolumeCount,
  headwords: List<Text> = [],
}

// What tells a reader which books are meant.
pub data Citation { title: Title, edition: Edition }

pub fn Work.citation(self) -> Citation {
  claim result.title == @title and result.edition == @edition

  Citation { title: @title, edition: @edition }
}
