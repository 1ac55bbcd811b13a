// The terms that the claims about indexes are written in. None of this is compiled.
//
// `is_valid` is a condition of each claim, and not a claim on the type, since a user would
// otherwise have to prove it for each ordering of theirs before they could release.

part of multiindex

spec fn SortedRows.items(self) -> [Entry<R, K>] { @entries.items() }

// Whether the user's function is a strict weak ordering, as a sort needs.
spec fn is_lawful<T>(precedes: fn(T, T) -> Bool) -> Bool {
  (every a: T, b: T { not (precedes(a, b) and precedes(b, a)) })
    and every a: T, b: T, c: T { not precedes(a, c) or precedes(a, b) or precedes(b, c) }
}

spec fn SortedRows.has_lawful_ordering(self) -> Bool { is_lawful(@precedes) }

spec fn SortedRows.is_ordered_like(self, other: SortedRows<R, K, P>) -> Bool {
  identical(@precedes, other.precedes) and identical(@parts, other.parts)
}

spec fn SortedRows.goes_before(self, a: Entry<R, K>, b: Entry<R, K>) -> Bool {
  @precedes(a.key, b.key) or (not @precedes(b.key, a.key) and a.id < b.id)
}

// This is all that a search needs, and it allows a record several entries under different keys.
spec fn SortedRows.is_sorted(self) -> Bool {
  @has_lawful_ordering() and every j in 0..@entries.size {
    every i in 0..j { @goes_before(@items()[i], @items()[j]) }
  }
}

// Whether the entries are sorted, and no record has more than one.
spec fn SortedRows.is_single_keyed(self) -> Bool { @is_sorted() and has_distinct_ids(@items()) }

spec fn SortedRows.entry_of(self, id: Id<R>) -> Entry<R, K>? {
  @items().first_where(entry => entry.id == id)
}

// This takes a proof from the entries themselves to what `entry_of` says of them.
proof fn each_entry_is_found_by_id<R: Owned, K: Owned, P: Owned>(rows: SortedRows<R, K, P>) {
  claim if rows.is_single_keyed() {
    every entry in rows.items() { identical(rows.entry_of(entry.id), some(entry)) }
  }
}

// Whether the only difference from earlier rows is that one record has just this entry, or none.
spec fn SortedRows.differs_only_at(
  self,
  before: SortedRows<R, K, P>,
  id: Id<R>,
  entry: Entry<R, K>?,
) -> Bool {
  every other: Entry<R, K> {
    @has(other) == if other.id == id { identical(some(other), entry) } else { before.has(other) }
  }
}

// `add` and `remove` say which entries there are, and this says the same by id.
proof fn changes_one_record<R: Owned, K: Owned, P: Owned>(
  before: SortedRows<R, K, P>,
  after: SortedRows<R, K, P>,
  id: Id<R>,
  entry: Entry<R, K>?,
) {
  require before.is_single_keyed(), after.is_sorted(), after.differs_only_at(before, id, entry)
  require (entry?.id else id) == id
  claim after.is_single_keyed()
  claim every other: Id<R> {
    identical(after.entry_of(other), if other == id { entry } else { before.entry_of(other) })
  }

  each_entry_is_found_by_id(before)
  prove every a in after.items() { after.has(a) and (a.id == id or before.has(a)) }
  prove every a in after.items() {
    identical(some(a), if a.id == id { entry } else { before.entry_of(a.id) })
  }

  prove after.is_single_keyed()
  each_entry_is_found_by_id(after)
  prove every a in before.items() { before.has(a) and (a.id == id or after.has(a)) }
  prove if entry is some(a) { after.has(a) }
}

// Whether each edit is under the id of its own rows.
spec fn are_filed_by_id<R: Owned>(edits: Edits<R>) -> Bool {
  every id, change in edits {
    (change.before?.id else id) == id and (change.after?.id else id) == id
  }
}

spec fn SortedRows.row_of(self, id: Id<R>) -> Frozen<Row<R>>? { @entry_of(id)?.row }

// Whether each edit starts from the row that's stored under its id.
spec fn start_from<R: Owned>(edits: Edits<R>, stored: ById<R>) -> Bool {
  are_filed_by_id(edits)
    and every id, change in edits { identical(change.before, stored.row_of(id)) }
}

// Returns a record's row as it would be once the edits were made.
spec fn row_after<R: Owned>(stored: ById<R>, edits: Edits<R>, id: Id<R>) -> Frozen<Row<R>>? {
  if edits.get(id) is some(change) { change.after } else { stored.row_of(id) }
}

// Whether the edits start from one set of rows and end with another.
spec fn leads_to<R: Owned>(stored: ById<R>, edits: Edits<R>, next: ById<R>) -> Bool {
  start_from(edits, stored)
    and every id: Id<R> { identical(next.row_of(id), row_after(stored, edits, id)) }
}

// Whether there's an entry for each stored row that has a key, and no other.
spec fn SortedRows.mirrors(self, stored: ById<R>, key_of: fn(R) -> K?) -> Bool {
  @is_single_keyed() and every id: Id<R> {
    identical(@entry_of(id), entry_for(stored.row_of(id), row => key_of(row.record)))
      and (stored.row_of(id)?.id else id) == id
  }
}

spec fn has_distinct_ids<R: Owned, K: Owned>(entries: [Entry<R, K>]) -> Bool {
  every j in 0..entries.size {
    every i in 0..j { entries[i].id != entries[j].id }
  }
}

// Whether the entries are ordered by the parts of their keys, and each part's ordering is lawful.
spec fn SortedRows.goes_by_parts<R, K, P: TwoOrMoreParts<K>>(self) -> Bool {
  @parts.are_lawful() and every a: K, b: K { @precedes(a, b) == @parts.precedes(a, b) }
}

// Whether one of a key's parts ties with a value.
spec fn has_first<K, P: TwoOrMoreParts<K>>(parts: P, key: K, value: P.First) -> Bool {
  not parts.first_is_before(key, value) and not parts.first_is_after(key, value)
}

spec fn has_second<K, P: ThreeOrMoreParts<K>>(parts: P, key: K, value: P.Second) -> Bool {
  not parts.second_is_before(key, value) and not parts.second_is_after(key, value)
}

spec fn has_third<K, P: FourOrMoreParts<K>>(parts: P, key: K, value: P.Third) -> Bool {
  not parts.third_is_before(key, value) and not parts.third_is_after(key, value)
}

spec fn share_first<K, P: TwoOrMoreParts<K>>(parts: P, a: K, b: K) -> Bool {
  any value: P.First { has_first(parts, a, value) and has_first(parts, b, value) }
}

spec fn share_first_two<K, P: ThreeOrMoreParts<K>>(parts: P, a: K, b: K) -> Bool {
  share_first(parts, a, b)
    and any value: P.Second { has_second(parts, a, value) and has_second(parts, b, value) }
}

// Whether a range includes the entry at this position in its index.
spec fn Range.covers(self, at: Int) -> Bool { @start <= at < @end }

// Whether a range's keys that pass a test come before all those that don't, in the index's order.
spec fn Range.is_split_by(self, passes: fn(K) -> Bool) -> Bool {
  every j in @start..@end {
    every i in @start..j {
      passes(@rows.items()[i].key) or not passes(@rows.items()[j].key)
    }
  }
}

// Whether a range includes the record that has this id.
pub spec fn Range.includes(self, id: Id<R>) -> Bool {
  any at in @start..@end { @rows.items()[at].id == id }
}

// Whether a range has exactly those of a wider one's entries whose keys pass a test, in the same
// direction.
spec fn Range.is_part_of(self, wider: Range<R, K, P>, passes: fn(K) -> Bool) -> Bool {
  identical(@rows, wider.rows)
    and @is_reversed == wider.is_reversed
    and if @rows.is_sorted() {
      every at, entry in @rows.items() { @covers(at) == (wider.covers(at) and passes(entry.key)) }
    }
}

// The same by id, which saves a user's proof a long search for each record's position.
spec fn Range.has_ids_of(self, wider: Range<R, K, P>, passes: fn(K) -> Bool) -> Bool {
  not wider.rows.is_single_keyed() or every id: Id<R> {
    @includes(id)
      == (wider.includes(id) and wider.rows.entry_of(id) is some(entry) and passes(entry.key))
  }
}

// Whether every index agrees with the records, and every id that's in use has been given out.
pub spec fn Collection.is_valid(self) -> Bool {
  for part in I {
    if not @by[part].agrees_with(@by_id) { return false }
  }

  is_keyed_by_id(@by_id) and @by_id.has_ids_from_one_until(@next_id)
}

// Whether each index has the same key function and ordering as one of these.
pub spec fn Collection.has_indexes_like(self, indexes: I) -> Bool {
  for part in I {
    if not @by[part].is_like(indexes[part]) { return false }
  }

  true
}

spec fn is_keyed_by_id<R: Owned>(stored: ById<R>) -> Bool {
  stored.is_single_keyed()
    and (every a: Id<R>, b: Id<R> { stored.precedes(a, b) == (a < b) })
    and every id: Id<R> { (stored.entry_of(id)?.key else id) == id }
}

spec fn SortedRows.has_ids_from_one_until(self, next_id: Id<R>) -> Bool {
  Int(next_id) >= 1 and every id: Id<R> { 1 <= Int(id) < Int(next_id) or @entry_of(id) is none }
}

spec fn Draft.record_of(self, stored: ById<R>, id: Id<R>) -> R? {
  row_after(stored, @edits, id)?.record
}

// Whether the draft's edits start from these rows, and no id in use could be given out again.
spec fn Draft.starts_from(self, stored: ById<R>) -> Bool {
  is_keyed_by_id(stored)
    and stored.has_ids_from_one_until(@next_id)
    and start_from(@edits, stored)
    and every id, _ in @edits { 1 <= Int(id) < Int(@next_id) }
}

// Returns the first index that would have two records that it forbids. `record_at` gives the
// record that each id would have.
spec fn Collection.first_clashing_index(self, record_at: fn(Id<R>) -> R?) -> Text? {
  for part in I {
    if any a: Id<R>, b: Id<R> {
      a != b
        and record_at(a) is some(first)
        and record_at(b) is some(second)
        and @by[part].forbids(first, second)
    } {
      return if I.facts.is_tuple { "{part.index}" } else { "{part.name}" }
    }
  }

  none
}

// Whether the index that has this name rules out having both of these records.
spec fn Collection.forbids_in(self, index: Text, a: R, b: R) -> Bool {
  for part in I {
    if index == (if I.facts.is_tuple { "{part.index}" } else { "{part.name}" }) {
      return @by[part].forbids(a, b)
    }
  }

  false
}

// Whether a claimant is the record that would have this id. It hides an id that's not in use yet.
spec fn Collection.is_claimant(self, claimant: Claimant<R>, id: Id<R>, record: R?) -> Bool {
  identical(record, some(claimant.record))
    and if id < @next_id { claimant.id == id } else { claimant.id is none }
}

// Whether a conflict names the first index with a clash, and two different records that clash in
// it.
spec fn Collection.is_real(self, conflict: Conflict<R>, record_at: fn(Id<R>) -> R?) -> Bool {
  @first_clashing_index(record_at) == conflict.index
    and @forbids_in(conflict.index, conflict.first.record, conflict.second.record)
    and any a: Id<R>, b: Id<R> {
      a != b
        and @is_claimant(conflict.first, a, record_at(a))
        and @is_claimant(conflict.second, b, record_at(b))
    }
}

// Returns the record that has this id, found by a scan.
pub spec fn Collection.record_of(self, id: Id<R>) -> R? { @by_id.row_of(id)?.record }

// Whether the only difference from an earlier collection is what one id refers to.
spec fn Collection.differs_only_at(self, before: Collection<R, I>, id: Id<R>, record: R?) -> Bool {
  every each_id: Id<R> {
    identical(@record_of(each_id), if each_id == id { record } else { before.record_of(each_id) })
  }
}

// Whether an id's record has been removed.
spec fn Collection.has_retired(self, id: Id<R>) -> Bool { id < @next_id and @record_of(id) is none }

pub spec fn Collection.revives_no_id_of(self, before: Collection<R, I>) -> Bool {
  every id: Id<R> {
    if before.has_retired(id) { @has_retired(id) }
  }
}

spec fn Change.names(self, id: Id<R>) -> Bool {
  match self {
    :insert(_) => false
    :replace(named, _) | :remove(named) => named == id
  }
}

pub spec fn count_inserts<R: Owned>(changes: [Change<R>]) -> Int {
  changes.count(change => change is :insert(_))
}

// A batch's end result. Returns the record that would have this id if the changes were made one by
// one, with no regard for the indexes.
pub spec fn Collection.record_after(self, changes: [Change<R>], id: Id<R>) -> R? {
  last = changes.last() else return @record_of(id)
  earlier = changes[..changes.size - 1]
  match last {
    :insert(record) if Int(id) == Int(@next_id) + count_inserts(earlier) => record
    :replace(named, record) if named == id => record
    :remove(named) if named == id => none
    else => @record_after(earlier, id)
  }
}

// Whether the change at this position names a record that isn't there when its turn comes.
spec fn Collection.misses_at(self, changes: [Change<R>], at: Int, id: Id<R>) -> Bool {
  0 <= at < changes.size and changes[at].names(id) and @record_after(changes[..at], id) is none
}

// Whether every change finds the record that it names.
pub spec fn Collection.finds_all(self, changes: [Change<R>]) -> Bool {
  every at in 0..changes.size, id: Id<R> { not @misses_at(changes, at, id) }
}

// Whether this is the first id that a change names and doesn't find.
pub spec fn Collection.misses_first(self, changes: [Change<R>], id: Id<R>) -> Bool {
  any at in 0..changes.size { @misses_at(changes, at, id) and @finds_all(changes[..at]) }
}

// Whether a batch's end result has two records that some index forbids.
pub spec fn Collection.clashes_after(self, changes: [Change<R>]) -> Bool {
  @first_clashing_index(id => @record_after(changes, id)) is not none
}

pub spec fn Collection.is_real_after(self, changes: [Change<R>], conflict: Conflict<R>) -> Bool {
  @is_real(conflict, id => @record_after(changes, id))
}

// Whether a draft has the same end result as these changes.
spec fn Collection.is_draft_of(self, draft: Draft<R>, changes: [Change<R>]) -> Bool {
  every id: Id<R> {
    identical(draft.record_of(@by_id, id), @record_after(changes, id))
  }
}
