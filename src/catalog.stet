// The catalog of works, which every member reads and librarians keep.
import calls { Edit, Seen }
import fields
import unicode
import server/backend { Staff, Tx, User }
import ./access
import ./standard_works
import ./state { State }
import ./work { Edition, Language, Title, VolumeCount, Work }

pub type Contents = Text where it.char_count() <= 12_000, "Keep this to 12,000 characters."

// What a librarian types. `contents` has a line for each volume, or is blank.
pub data Details {
  title: Title,
  edition: Edition = "",
  language: Language,
  volume_count: VolumeCount,
  contents: Contents = "",
}

fn work_from(typed: Details) -> Work {
  Details { title, edition, language, volume_count, contents } = typed
  headwords = contents.lines().filter(line => not line.is_blank()).map(line => Text(line.trim()))
  Work { title, edition, language, volume_count, headwords }
}

fn details_of(work: Work) -> Details {
  Work { title, edition, language, volume_count, headwords } = work
  contents = Contents.of(headwords.join("\n")) else panic("they came from a text that fit")
  Details { title, edition, language, volume_count, contents }
}

pub data ShownWork {
  id: Text,
  title: Title,
  edition: Edition,
  language: Text,
  volume_count: Int,
  headwords: List<Text>,
}

export query one(_: User, db: State, id: Text) -> ShownWork { shown(db, id) }

pub fn shown(db: State, id: Str) -> ShownWork {
  Work { title, edition, language, volume_count, headwords } = access.work(db, id)
  ShownWork { id, title, edition, language, volume_count, headwords }
}

// `owned` is how many of the volumes the user has.
pub data Entry {
  key id: Text,
  title: Text,
  edition: Text,
  language: Text,
  volume_count: Int,
  owner_count: Int,
  owned: Int,
}

pub Entry is fields.Fields

export query list(user: User, db: State) -> List<Entry> {
  db.works.all().map(row => entry(db, user, row.key(), row.value()))
}

fn entry(db: State, user: User, id: Str, work: Work) -> Entry {
  Work { title, edition, language, volume_count, .. } = work
  owned = db.holdings.get((id, user.id))?.listing.volumes.size else 0
  Entry {
    id,
    title,
    edition,
    language,
    volume_count,
    owner_count: db.holdings.all().under(id).keys().count(key => not db.departures.has(key.1)),
    owned,
  }
}

// ## For librarians

export query details(_: Staff, db: State, id: Text) -> Details { details_of(access.work(db, id)) }

export mutation add(_: Staff, edit db: State, edit tx: Tx, typed: Details) -> Text {
  (id, work) = (tx.new_id(), work_from(typed))
  check_entry(db, id, work)
  db.works.insert(id, work)
  id
}

export mutation add_standard_works(_: Staff, edit db: State, edit tx: Tx) {
  for work in standard_works.all() {
    if not has_twin(db, "", work) { db.works.insert(tx.new_id(), work) }
  }
}

// The number of volumes can change, since some dictionaries are still being published. A
// settlement goes on with the number in its terms.
export mutation update(
  _: Staff,
  edit db: State,
  edit tx: Tx,
  id: Text,
  change: Edit<Details>,
) -> Details {
  saved = access.work_to_change(db, tx, id)
  work = work_from(change.over(details_of(saved)))
  check_entry(db, id, work)
  if not db.holdings_fit(id, work.volume_count) {
    fail calls.invalid("Someone has listed a volume with a higher number.", field: "volume_count")
  }

  db.works.put(id, work)
  details_of(work)
}

export mutation remove(_: Staff, edit db: State, id: Text, seen: Seen<Details>) {
  seen.check_unchanged(details_of(access.work(db, id)))
  if db.is_being_settled(id) {
    fail calls.invalid("A settlement of this work is under way.")
  }

  if db.holdings.count_under(id) > 0 {
    fail calls.invalid("Someone has listed volumes of this work, so it has to stay.")
  }

  if db.has_settlements(id) {
    fail calls.invalid("This work is in people's records, so it has to stay.")
  }

  db.works.remove(id)
}

fn check_entry(db: State, id: Str, work: Work) {
  described = work.headwords.size
  if described != 0 and described != work.volume_count {
    fail calls.invalid(
      "Give a line for each of the {work.volume_count} volumes, or none. You have {described}.",
      field: "contents",
    )
  }

  // An earlier release may have saved twins, which can still be edited.
  is_as_saved = db.works.get(id) is some(saved) and is_same_edition(saved, work)
  if not is_as_saved and has_twin(db, id, work) {
    fail calls.invalid("That edition is already in the catalog.", field: "title")
  }
}

// Owners of one edition would never be matched if they could list it under two entries.
fn has_twin(db: State, id: Str, work: Work) -> Bool {
  for row in db.works.all() {
    if row.key() != id and is_same_edition(row.value(), work) { return true }
  }

  false
}

fn is_same_edition(a: Work, b: Work) -> Bool {
  comparable(a.title) == comparable(b.title) and comparable(a.edition) == comparable(b.edition)
}

// Leaves out differences of case, spacing, punctuation and invisible characters. Those go first,
// since one may stand between a letter and its accent.
fn comparable(text: Str) -> Text {
  var kept = ""
  for c in text.chars {
    if not (is_punctuation(c) or is_unseen(c)) { kept.push_char(c) }
  }

  unicode.name_key(kept)
}

// To Unicode the last four aren't punctuation, but they're typed for a dash or an apostrophe.
fn is_punctuation(c: Char) -> Bool {
  unicode.category(c).label.starts_with("P") or c is '−' | '´' | '`' | 'ʼ'
}

fn is_unseen(c: Char) -> Bool {
  c.is_space() or unicode.category(c) is :control | :format or unicode.is_default_ignorable(c)
}
