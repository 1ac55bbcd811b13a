// A collection of records that can be found by key, range or group, under any number of indexes.

pub module

part orderings, ranges

import ./tree { Tree, Walk }

// Names a record for as long as it's in its collection, and is never given to another. Nothing ties
// an id to one collection, so use it only with the one that it came from.
pub type Id<R> = distinct Int

pub data Row<R: Owned> { id: Id<R>, record: R }

pub type Collection<R: Owned + Copy> { by_id: SortedRows<R, Id<R>>, next_id: Id<R> }

// An edit named a record that isn't in the collection.
pub data Missing<R> { id: Id<R> }

Missing<R> is Shown {
  fn text(self) -> Text { "there is no record {@id}" }
}

pub fn Collection.new() -> Collection<R> {
  Collection { by_id: SortedRows.new(ascending), next_id: Id(1) }
}

pub fn Collection.size(self) -> Size { @by_id.entries.size }

pub fn Collection.get(self, id: Id<R>) -> read R? { (try @by_id.first_with(id)).row.record }

// Returns all the records, in the order that they were inserted.
pub fn Collection.rows(self) -> Range<R, Id<R>> { @by_id.range() }

pub fn Collection.insert(edit self, take record: R) -> Id<R> {
  id = @next_id
  @next_id += 1
  @by_id.add(id, Frozen.of(Row { id, record }))
  id
}

// Puts a new record in place of an old one, under the same id.
pub fn Collection.replace(edit self, id: Id<R>, take record: R) fails Missing<R> {
  if @get(id) is none { fail Missing { id } }
  @by_id.change(id, id, Frozen.of(Row { id, record }))
}

// Removes a record and returns it, or returns none if there's no such record.
pub fn Collection.remove(edit self, id: Id<R>) -> R? {
  record = copy try @get(id)
  @by_id.remove(id, id)
  record
}
