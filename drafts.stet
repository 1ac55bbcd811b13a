// Works out the end result of some changes, without touching the collection.

part of multiindex

// One record's net change. It has no `before` if it's new, and no `after` if it's being removed.
type Edit<R: Owned> { before: Frozen<Row<R>>?, after: Frozen<Row<R>>? }

// All that an edit or a batch will do, with one entry for each record that it touches.
type Edits<R: Owned> = Map<Id<R>, Edit<R>>

// The next id is kept here too, so that a refused edit doesn't use one up.
type Draft<R: Owned> { edits: Edits<R>, next_id: Id<R> }

fn Draft.insert(edit self, take record: R) -> Id<R> {
  id = @next_id
  @next_id += 1
  @edits[id] = Edit { before: none, after: Frozen.of(Row { id, record }) }
  id
}

// Replaces a record, or removes it if `after` is none. `stored` has the collection's rows.
fn Draft.rewrite(edit self, id: Id<R>, take after: Frozen<Row<R>>?, stored: ById<R>)
    fails Missing<R> {
  if edit @edits.get(id) is some(earlier) {
    if earlier.after is none { fail Missing { id } }
    earlier.after = after
    return
  }

  before = find_row(stored, id) else fail Missing { id }
  @edits[id] = Edit { before, after }
}
