// A collection of records that can be found by key, range or group, under any number of indexes.

pub module

part clashes, collection_terms, drafts, indexes_one_key, indexes_several_keys, key_parts, orderings
part prefixes, public_terms, range_keys, ranges, record_index, saving, sorted_rows
part sorted_rows_one_key, sorted_rows_several_keys

import json { Json }
import ./tree { Tree }

// Names a record for as long as it's in its collection, and is never given to another. Nothing ties
// an id to one collection, so use it only with the one that it came from.
pub type Id<R> = distinct Int

pub data Row<R: Owned> { id: Id<R>, record: R }

// I is the user's record of indexes. They're read through `by`, as in `accounts.by.email.get(key)`.
pub type Collection<R: Owned + Copy, I: record of RecordIndex<R>> {
  pub readonly by: I,
  by_id: ById<R>,
  next_id: Id<R>,
}
  // An edit that's refused changes nothing: no record, no index, and not even the next id.
  claim every pub method {
    if fails { identical(self, old self) }
  }

  // Every edit keeps the indexes in step with the records.
  claim every pub method {
    if (old self).is_valid() { @is_valid() }
  }

  claim every pub method { @has_indexes_like(old @by) }

  // A removed record's id never finds another.
  claim every pub method {
    if (old self).is_valid() { @revives_no_id_of(old self) }
  }

// All of a collection's rows, with their ids as the keys.
type ById<R: Owned> = SortedRows<R, Id<R>>

// One step of a batch.
pub type Change<R: Owned> = insert(R) | replace(Id<R>, R) | remove(Id<R>)

// An edit would have left two records with the same key in a unique index. `index` is the name of
// that index's field, or its position if the indexes are a tuple.
pub data Conflict<R: Owned> { index: Text, first: Claimant<R>, second: Claimant<R> }

// A record as the refused edit would have left it. It has no id if that edit was inserting it.
pub data Claimant<R: Owned> { id: Id<R>?, record: R }

// An edit named a record that isn't in the collection.
pub data Missing<R> { id: Id<R> }

// This leaves out the records and their key, which may not be fit for a log.
Conflict<R> is Shown {
  fn text(self) -> Text {
    "{@first.label()} and {@second.label()} would share a key in the index {@index}"
  }
}

fn Claimant.label(self) -> Text {
  if @id is some(id) { "record {id}" } else { "a new record" }
}

Missing<R> is Shown {
  fn text(self) -> Text { "there is no record {@id}" }
}

// Returns an empty collection, even if the indexes were copied from one that has records.
pub fn Collection.new(take indexes: I) -> Collection<R, I> {
  for part in I { indexes[part].clear() }
  Collection { by: indexes, by_id: SortedRows.new(ascending, WholeKey {}), next_id: Id(1) }
}

pub fn Collection.size(self) -> Size { @by_id.entries.size }

pub fn Collection.get(self, id: Id<R>) -> read R? {
  claim if @is_valid() { identical(result, @record_of(id)) }

  (try find_row(@by_id, id)).record
}

// Returns all the records, in the order that they were inserted.
pub fn Collection.rows(self) -> Range<R, Id<R>> { @by_id.range() }

pub fn Collection.insert(edit self, take record: R) -> Id<R> fails Conflict<R> {
  claim if (old self).is_valid() and succeeds {
    (old self).record_of(result) is none and @differs_only_at(old self, result, old record)
  }

  claim if (old self).is_valid() {
    if (old self).clashes_after([:insert(old record)]) {
      fails conflict and (old self).is_real_after([:insert(old record)], conflict)
    } else {
      succeeds
    }
  }

  claim if (old self).is_valid() and fails conflict { conflict.second.id is none }

  var draft = @draft()
  id = draft.insert(record)
  prove if @is_valid() { @is_draft_of(draft, [:insert(old record)]) }
  @commit(draft)
  id
}

// Puts a new record in place of an old one, under the same id.
pub fn Collection.replace(edit self, id: Id<R>, take record: R) fails Conflict<R> | Missing<R> {
  claim if (old self).is_valid() and succeeds { @differs_only_at(old self, id, old record) }
  claim if (old self).is_valid() {
    if (old self).record_of(id) is none {
      fails Missing(missing) and missing.id == id
    } else if (old self).clashes_after([:replace(id, old record)]) {
      fails Conflict(conflict) and (old self).is_real_after([:replace(id, old record)], conflict)
    } else {
      succeeds
    }
  }

  claim if (old self).is_valid() and fails Conflict(conflict) {
    conflict.second.id == id and identical(conflict.second.record, old record)
  }

  var draft = @draft()
  draft.rewrite(id, Frozen.of(Row { id, record }), @by_id)
  prove if @is_valid() { @is_draft_of(draft, [:replace(id, old record)]) }
  @commit(draft)
}

// Lets `change` edit a copy of a record, which then replaces it. If `change` fails, the record
// stays as it was.
pub fn Collection.update<R, I, E>(edit self, id: Id<R>, change: fn(edit R) fails E)
    fails Conflict<R> | Missing<R> | E {
  // A claim can't call `change`, so proved.stet says what's stored for a closure of its own.
  claim if (old self).is_valid() and succeeds {
    @record_of(id) is some(record) and @differs_only_at(old self, id, record)
  }

  claim if (old self).is_valid() and fails Conflict(conflict) {
    conflict.second.id == id
      and (old self).is_real_after([:replace(id, conflict.second.record)], conflict)
  }

  var record = copy (@get(id) else fail Missing { id })
  change(edit record)
  @replace(id, record)
}

// Removes a record and returns it, or returns none if there's no such record.
pub fn Collection.remove(edit self, id: Id<R>) -> R? {
  claim if result is none { identical(self, old self) }
  claim if (old self).is_valid() {
    identical(result, (old self).record_of(id)) and @differs_only_at(old self, id, none)
  }

  row = copy try find_row(@by_id, id)
  var draft = @draft()
  draft.edits[id] = Edit { before: row, after: none }
  @commit(draft) catch _ { panic("a removal can't cause a clash") }
  row.record
}

// Makes all of the changes or none, and returns the ids of the inserted records, in order. Only the
// end result has to be free of conflicts. But the changes count in order, so one that names a
// record after its removal fails with Missing.
pub fn Collection.apply(edit self, take changes: List<Change<R>>) -> List<Id<R>>
    fails Conflict<R> | Missing<R> {
  spec before = old self
  spec batch = old changes

  claim if before.is_valid() and succeeds {
    every id: Id<R> { identical(@record_of(id), before.record_after(batch, id)) }
  }

  claim if succeeds {
    result.size == count_inserts(batch)
      and Int(@next_id) == Int(before.next_id) + result.size
      and every at, id in result { Int(id) == Int(before.next_id) + at }
  }

  claim if before.is_valid() {
    if before.finds_all(batch) {
      if before.clashes_after(batch) {
        fails Conflict(conflict) and before.is_real_after(batch, conflict)
      } else {
        succeeds
      }
    } else {
      fails Missing(missing) and before.misses_first(batch, missing.id)
    }
  }

  var draft = @draft(), inserted = List<Id<R>>()
  for done, change in take changes {
    invariant inserted.size == count_inserts(batch[..done])
    invariant Int(draft.next_id) == Int(@next_id) + inserted.size
    invariant if @is_valid() { draft.starts_from(@by_id) and draft.next_id >= @next_id }
    invariant if @is_valid() { @is_draft_of(draft, batch[..done]) }
    invariant if @is_valid() { @finds_all(batch[..done]) }

    // The type's claim that a removed record's id never finds another needs this.
    invariant every id, _ in draft.edits {
      if @is_valid() { not @has_retired(id) }
    }

    match take change {
      :insert(record) => inserted.push(draft.insert(record))
      :replace(id, record) => draft.rewrite(id, Frozen.of(Row { id, record }), @by_id)
      :remove(id) => draft.rewrite(id, none, @by_id)
    }
  }

  @commit(draft)
  inserted
}

fn find_row<R: Owned>(stored: ById<R>, id: Id<R>) -> read Frozen<Row<R>>? {
  claim if is_keyed_by_id(stored) { identical(result, stored.row_of(id)) }

  proof each_entry_is_found_by_id(stored)
  (try stored.first_with(id)).row
}

fn Collection.draft(self) -> Draft<R> { Draft { edits: Map(), next_id: @next_id } }

fn Collection.commit(edit self, draft: Draft<R>) fails Conflict<R> {
  spec is_ready = (old self).is_valid() and draft.starts_from(old @by_id)

  claim if fails { identical(self, old self) } else { @next_id == draft.next_id }
  claim @has_indexes_like(old @by)
  claim if is_ready {
    if fails conflict {
      (old self).is_real(conflict, id => draft.record_of(old @by_id, id))
    } else {
      (old self).first_clashing_index(id => draft.record_of(old @by_id, id)) is none
    }
  }

  claim if is_ready and succeeds { @is_valid() }
  claim if is_ready and succeeds {
    every id: Id<R> {
      identical(@by_id.row_of(id), row_after(old @by_id, draft.edits, id))
    }
  }

  @check(draft)
  @by_id.make_edits(draft.edits, row => row.id)
  prove if is_ready { leads_to(old @by_id, draft.edits, @by_id) }
  for part in I { @by[part].make_edits(draft.edits) }
  @next_id = draft.next_id
}

// Every index is asked before any is changed, so a refusal has nothing to undo.
fn Collection.check(self, draft: Draft<R>) fails Conflict<R> {
  claim if @is_valid() and draft.starts_from(@by_id) {
    if fails conflict {
      @is_real(conflict, id => draft.record_of(@by_id, id))
        and every id: Id<R> { conflict.second.id != id or draft.edits.has(id) }
    } else {
      @first_clashing_index(id => draft.record_of(@by_id, id)) is none
    }
  }

  for part in I {
    if @by[part].check_edits(draft.edits) is some((first, second)) {
      index = if I.facts.is_tuple { "{part.index}" } else { "{part.name}" }
      fail Conflict { index, first: @claimant(first.value), second: @claimant(second.value) }
    }
  }
}

fn Collection.claimant(self, row: Row<R>) -> Claimant<R> {
  Claimant { id: if row.id < @next_id { row.id } else { none }, record: row.record }
}
