// Saving a collection as plain data, and loading it again under the same ids.

part of multiindex

// The rows may be in any order, and `next_id` has to be above all their ids. Without it, a loaded
// collection would give out the ids of the newest records again if those had been removed.
pub data Saved<R: Owned> { rows: List<Row<R>>, next_id: Id<R> = Id(1) }

// Without `is_saved`, a record's version would be left out, and a later release wouldn't upgrade
// it.
Saved<R: Json> is Json { is_saved = true }

// Saved data has a record that can't be loaded under its id.
pub data BadId<R> { id: Id<R>, reason: IdProblem }

pub type IdProblem = repeated | below_one | too_high

BadId<R> is Shown {
  fn text(self) -> Text {
    match @reason {
      :repeated => "the saved id {@id} is repeated"
      :below_one => "the saved id {@id} is below 1"
      :too_high => "the saved id {@id} is too high, since the next id has to be above it"
    }
  }
}

// Returns a copy of each record with its id, in the order of the ids.
pub fn Collection.save(self) -> Saved<R> {
  claim result.next_id == @next_id
  claim if @is_valid() { result.has_good_ids() }
  claim if @is_valid() {
    every id: Id<R> { identical(result.record_of(id), @record_of(id)) }
  }

  rows = List.filled_by(@size(), at => copy @by_id.entries.at(at).row.value)
  prove every at, entry in @by_id.items() { identical(rows[at], entry.row.value) }
  prove every at, row in rows { row.id == @by_id.items()[at].id }
  prove if @is_valid() {
    every row in rows { identical(@record_of(row.id), some(row.record)) }
  }

  Saved { rows, next_id: @next_id }
}

// Returns a collection of the saved records. The indexes needn't be those that it was saved with,
// and any rows that they have are dropped, as in `new`.
pub fn Collection.load(take saved: Saved<R>, take indexes: I) -> Collection<R, I>
    fails BadId<R> | Conflict<R> {
  var loaded = Collection<R, I>.new(indexes)
  loaded.fill(saved)
  loaded
}

// Adds the saved records to a new collection, which has to be dropped if that fails.
fn Collection.fill(edit self, take saved: Saved<R>) fails BadId<R> | Conflict<R> {
  spec given = old saved
  spec empty = old self
  spec is_ready = empty.is_valid() and empty.size() == 0

  claim @has_indexes_like(empty.by)
  claim if is_ready and succeeds {
    @is_valid()
      and Int(@next_id) == max(Int(given.next_id), 1)
      and every id: Id<R> { identical(@record_of(id), given.record_of(id)) }
  }

  claim if not given.has_good_ids() { fails BadId(bad) and given.has_bad_id(bad) }
  claim if is_ready and given.has_good_ids() {
    if empty.first_clashing_index(id => given.record_of(id)) is some(index) {
      fails Conflict(conflict)
        and conflict.index == index
        and empty.forbids_in(index, conflict.first.record, conflict.second.record)
        and given.has_both_of(conflict)
    } else {
      succeeds
    }
  }

  draft = saved.into_draft()

  // This comes first, or a conflict would take the records for new ones and leave out their ids.
  @next_id = draft.next_id
  @commit(draft)
}

// Returns a draft that adds each record to an empty collection.
fn Saved.into_draft(take self) -> Draft<R> fails BadId<R> {
  spec given = old self

  claim if given.has_good_ids() { succeeds } else { fails bad and given.has_bad_id(bad) }
  claim if succeeds {
    result.only_inserts() and Int(result.next_id) == max(Int(given.next_id), 1)
  }

  claim if succeeds {
    every id: Id<R> {
      identical(result.edits.get(id)?.after?.record, given.record_of(id))
    }
  }

  // Sorting keeps the data's order from deciding which failure is reported, and puts the lower id
  // first in a conflict.
  var rows = take @rows
  rows.sort_with((a, b) => a.id < b.id)

  var draft = Draft<R> { edits: Map(), next_id: max(@next_id, Id<R>(1)) }
  spec sorted = rows
  for done, row in take rows {
    invariant draft.only_inserts()
    invariant every at in 0..done { sorted[at].id < given.next_id }
    invariant every id, _ in draft.edits {
      any at in 0..done { sorted[at].id == id }
    }

    invariant every at in 0..done {
      identical(draft.edits.get(sorted[at].id)?.after?.record, some(sorted[at].record))
    }

    invariant every j in 0..done {
      every i in 0..j { sorted[i].id != sorted[j].id }
    }

    // An id that's bad in several ways is named for the first of these.
    id = row.id
    if Int(id) < 1 { fail BadId { id, reason: :below_one } }
    if id >= @next_id { fail BadId { id, reason: :too_high } }
    if draft.edits.has(id) { fail BadId { id, reason: :repeated } }
    draft.edits[id] = Edit { before: none, after: Frozen.of(row) }
  }

  draft
}

// The claims above are written in terms of these definitions.

spec fn Saved.has_problem(self, id: Id<R>, problem: IdProblem) -> Bool {
  match problem {
    :repeated => any j in 0..@rows.size {
      any i in 0..j { @rows[i].id == id and @rows[j].id == id }
    }
    :below_one => Int(id) < 1
    :too_high => id >= @next_id
  }
}

spec fn Saved.has_bad_id(self, bad: BadId<R>) -> Bool {
  @record_of(bad.id) is not none and @has_problem(bad.id, bad.reason)
}

spec fn Saved.has_good_ids(self) -> Bool {
  every row in @rows {
    not @has_problem(row.id, :repeated)
      and not @has_problem(row.id, :below_one)
      and not @has_problem(row.id, :too_high)
  }
}

// Whether a conflict has two different saved records, each with its id.
spec fn Saved.has_both_of(self, conflict: Conflict<R>) -> Bool {
  conflict.first.id is some(first)
    and conflict.second.id is some(second)
    and first != second
    and identical(@record_of(first), some(conflict.first.record))
    and identical(@record_of(second), some(conflict.second.record))
}

spec fn Draft.only_inserts(self) -> Bool {
  Int(@next_id) >= 1
    and are_filed_by_id(@edits)
    and every id, change in @edits { 1 <= Int(id) < Int(@next_id) and change.before is none }
}
