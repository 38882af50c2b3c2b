// The catalog of works, which every member reads and librarians keep.
import calls
import fields
import unicode
import server/backend { Staff, Tx, User }
import ./access
import ./state { State }
import ./work { Edition, Language, Title, VolumeCount, Work }

pub type Contents = Text where it.char_count() <= 12_000, "Keep this to 12,000 characters."

// What a librarian types. `contents` has a line for each volume, or is blank.
pub data Details {
  title: Title,
  edition: Edition = "",
  language: Language,
  volume_count: VolumeCount,
  contents: Contents = "",
}

fn work_from(details: Details) -> Work {
  Details { title, edition, language, volume_count, contents } = details
  headwords = contents.lines().filter(line => not line.is_blank()).map(line => Text(line.trim()))
  Work { title, edition, language, volume_count, headwords }
}

pub data ShownWork {
  id: Text,
  title: Text,
  edition: Text,
  language: Text,
  volume_count: Int,
  headwords: List<Text>,
}

export query one(_: User, db: State, id: Text) -> ShownWork { shown(db, id) }

pub fn shown(db: State, id: Str) -> ShownWork {
  Work { title, edition, language, volume_count, headwords } = access.work(db, id)
  ShownWork { id, title, edition, language, volume_count, headwords }
}

// `owned` is how many of the volumes the user has.
pub data Entry {
  key id: Text,
  title: Text,
  edition: Text,
  language: Text,
  volume_count: Int,
  owner_count: Int,
  owned: Int,
}

pub Entry is fields.Fields

export query list(user: User, db: State) -> List<Entry> {
  db.works.all().map(row => entry(db, user, row.key(), row.value()))
}

fn entry(db: State, user: User, id: Str, work: Work) -> Entry {
  Work { title, edition, language, volume_count, .. } = work
  owned = db.holdings.get((id, user.id))?.listing.volumes.size else 0
  Entry {
    id,
    title,
    edition,
    language,
    volume_count,
    owner_count: db.holdings.count_under(id),
    owned,
  }
}

export mutation add(_: Staff, edit db: State, edit tx: Tx, details: Details) -> Text {
  (id, work) = (tx.new_id(), work_from(details))
  check_entry(db, id, work)
  db.works.insert(id, work)
  id
}

fn check_entry(db: State, id: Str, work: Work) {
  described = work.headwords.size
  if described != 0 and described != work.volume_count {
    fail calls.invalid(
      "Give a line for each of the {work.volume_count} volumes, or none. You have {described}.",
      field: "contents",
    )
  }

  // Owners of one edition would never be matched if they could list it under two entries.
  for row in db.works.all() {
    if row.key() != id and is_same_edition(row.value(), work) {
      fail calls.invalid("That edition is already in the catalog.", field: "title")
    }
  }
}

fn is_same_edition(a: Work, b: Work) -> Bool {
  comparable(a.title) == comparable(b.title) and comparable(a.edition) == comparable(b.edition)
}

// Leaves out differences of case and spacing.
fn comparable(text: Str) -> Text { unicode.name_key(text).replace(" ", "") }
