// What a collection needs from each kind of index.

part of multiindex

type Clash<R: Owned> = (Frozen<Row<R>>, Frozen<Row<R>>)

// A collection's indexes are the fields of a record that the user declares, and each field has to
// meet this trait. The collection goes through all of the fields itself, so none can be left out.
pub trait RecordIndex<R: Owned>: Owned edits {
  else "Each field has to be a Unique, Grouped, MultiUnique or MultiGrouped of the record type."

  // Whether two indexes have the same key function and ordering.
  internal spec is_like(self, other: Self) -> Bool

  // Whether the index rules out having both of these records.
  internal spec forbids(self, a: R, b: R) -> Bool

  // Whether the index has just what it should for these rows, no two of which it forbids.
  internal spec agrees_with(self, stored: ById<R>) -> Bool

  // This is called on every index before any is changed, and has two duties. It returns two rows
  // that couldn't both be in the index once the edits were made. And it calls the key function on
  // each record that the edits would store, even in an index that can't have a clash. A page or a
  // terminal program outlives a panic, so one mustn't come when some indexes have been changed.
  internal check_edits(self, edits: Edits<R>) -> Clash<R>? uses nothing

  internal make_edits(edit self, edits: Edits<R>) uses nothing
  internal clear(edit self) uses nothing
}

// The claims of each kind of index are written in terms of these definitions.

spec fn RecordIndex.forbids_rows(self, a: Frozen<Row<R>>?, b: Frozen<Row<R>>?) -> Bool {
  a is some(first) and b is some(second) and @forbids(first.record, second.record)
}

// Whether the edits would leave no two records that the index forbids.
spec fn RecordIndex.allows(self, stored: ById<R>, edits: Edits<R>) -> Bool {
  every a: Id<R>, b: Id<R> {
    a == b or not @forbids_rows(row_after(stored, edits, a), row_after(stored, edits, b))
  }
}

// Whether the edits would leave these two rows, which the index forbids, and edit the second.
spec fn RecordIndex.is_real(self, clash: Clash<R>, stored: ById<R>, edits: Edits<R>) -> Bool {
  (first, second) = clash
  first.id != second.id
    and @forbids(first.record, second.record)
    and edits.has(second.id)
    and identical(some(first), row_after(stored, edits, first.id))
    and identical(some(second), row_after(stored, edits, second.id))
}
