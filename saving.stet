// Saving a collection as plain data, and loading it again under the same ids.

part of multiindex

// The rows may be in any order. Without `next_id`, a loaded collection would give out the ids of
// the newest records again if those had been removed.
pub data Saved<R: Owned> { rows: List<Row<R>>, next_id: Id<R> = Id(1) }

// Without `is_saved`, a record's version would be left out, and a later release wouldn't upgrade
// it.
Saved<R: Json> is Json { is_saved = true }

// Saved data has a record that can't be loaded under its id.
pub data BadId<R> { id: Id<R>, reason: IdProblem }

pub type IdProblem = repeated | below_one | too_high

BadId<R> is Shown {
  fn text(self) -> Text {
    match @reason {
      :repeated => "the saved id {@id} is repeated"
      :below_one => "the saved id {@id} is below 1"
      :too_high => "the saved id {@id} leaves too few for new records"
    }
  }
}

// An id that was written by hand mustn't use up the rest, or an insert would overflow. This leaves
// enough for a million inserts a second for 7,000 years.
const highest_id_by_hand = 9_000_000_000_000_000_000

// Returns a copy of each record with its id, in the order of the ids.
pub fn Collection.save(self) -> Saved<R> {
  Saved { rows: @rows().map(row => Row { ..row }), next_id: @next_id }
}

// Returns a collection of the saved records. The indexes needn't be those that it was saved with,
// and any rows that they have are dropped, as in `new`.
pub fn Collection.load(take saved: Saved<R>, take indexes: I) -> Collection<R, I>
    fails BadId<R> | Conflict<R> {
  draft = saved.into_draft()
  var loaded = Collection<R, I>.new(indexes)

  // This comes first, or a conflict would take the records for new ones and leave out their ids.
  loaded.next_id = draft.next_id
  loaded.commit(draft)
  loaded
}

// Returns a draft that adds each record to an empty collection.
fn Saved.into_draft(take self) -> Draft<R> fails BadId<R> {
  // Sorting keeps the data's order from deciding which failure is reported, and puts the lower id
  // first in a conflict.
  var rows = take @rows
  rows.sort_with((a, b) => a.id < b.id)

  var draft = Draft<R> { edits: Map(), next_id: max(@next_id, Id<R>(1)) }
  for row in take rows {
    id = row.id
    if Int(id) < 1 { fail BadId { id, reason: :below_one } }
    if draft.edits.has(id) { fail BadId { id, reason: :repeated } }
    if id >= draft.next_id {
      if Int(id) > highest_id_by_hand { fail BadId { id, reason: :too_high } }
      draft.next_id = id + 1
    }

    draft.edits[id] = Edit { before: none, after: Frozen.of(row) }
  }

  draft
}
