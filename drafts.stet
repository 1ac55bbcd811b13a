// Works out the end result of some changes, without touching the collection.

part of multiindex

// One record's net change. It has no `before` if it's new, and no `after` if it's being removed.
type Edit<R: Owned> { before: Frozen<Row<R>>?, after: Frozen<Row<R>>? }

// All that an edit or a batch will do, with one entry for each record that it touches.
type Edits<R: Owned> = Map<Id<R>, Edit<R>>

// The next id is kept here too, so that a refused edit doesn't use one up.
type Draft<R: Owned> { edits: Edits<R>, next_id: Id<R> }

fn Draft.insert(edit self, take record: R) -> Id<R> {
  id = @next_id
  @next_id += 1
  @edits[id] = Edit { before: none, after: Frozen.of(Row { id, record }) }
  id
}

// Replaces a record, or removes it if `after` is none. `stored` has the collection's rows.
fn Draft.rewrite(edit self, id: Id<R>, take after: Frozen<Row<R>>?, stored: ById<R>)
    fails Missing<R> {
  if edit @edits.get(id) is some(earlier) {
    if earlier.after is none { fail Missing { id } }
    earlier.after = after
    return
  }

  before = find_row(stored, id) else fail Missing { id }
  @edits[id] = Edit { before, after }
}

// The claims above are written in terms of these definitions.

// Whether each edit is under the id of its own rows.
spec fn are_filed_by_id<R: Owned>(edits: Edits<R>) -> Bool {
  every id, change in edits {
    (change.before?.id else id) == id and (change.after?.id else id) == id
  }
}

// Whether each edit starts from the row that's stored under its id.
spec fn start_from<R: Owned>(edits: Edits<R>, stored: ById<R>) -> Bool {
  are_filed_by_id(edits)
    and every id, change in edits { identical(change.before, stored.row_of(id)) }
}

// Returns a record's row as it would be once the edits were made.
spec fn row_after<R: Owned>(stored: ById<R>, edits: Edits<R>, id: Id<R>) -> Frozen<Row<R>>? {
  if edits.get(id) is some(change) { change.after } else { stored.row_of(id) }
}

// Whether the edits start from one set of rows and end with another.
spec fn leads_to<R: Owned>(stored: ById<R>, edits: Edits<R>, next: ById<R>) -> Bool {
  start_from(edits, stored)
    and every id: Id<R> { identical(next.row_of(id), row_after(stored, edits, id)) }
}

spec fn Draft.record_of(self, stored: ById<R>, id: Id<R>) -> R? {
  row_after(stored, @edits, id)?.record
}

// Whether the draft's edits start from these rows, and no id in use could be given out again.
spec fn Draft.starts_from(self, stored: ById<R>) -> Bool {
  is_keyed_by_id(stored)
    and stored.has_ids_from_one_until(@next_id)
    and start_from(@edits, stored)
    and every id, _ in @edits { 1 <= Int(id) < Int(@next_id) }
}
