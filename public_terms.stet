// The terms and lemmas that a user's own claims and proofs can name. proved.stet shows them in use.
// None of this is compiled.

part of multiindex

// Whether every index agrees with the records, and every id that's in use has been given out.
// This is a condition of each claim, and not a claim on the type, since a user would otherwise have
// to prove it for each ordering of theirs before they could release.
pub spec fn Collection.is_valid(self) -> Bool {
  for part in I {
    if not @by[part].agrees_with(@by_id) { return false }
  }

  is_keyed_by_id(@by_id) and @by_id.has_ids_from_one_until(@next_id)
}

// Whether each index has the same key function and ordering as one of these.
pub spec fn Collection.has_indexes_like(self, indexes: I) -> Bool {
  for part in I {
    if not @by[part].is_like(indexes[part]) { return false }
  }

  true
}

// Returns the record that has this id, found by a scan.
pub spec fn Collection.record_of(self, id: Id<R>) -> R? { @by_id.row_of(id)?.record }

// Whether each id whose record had been removed from an earlier collection is still out of use.
pub spec fn Collection.revives_no_id_of(self, before: Collection<R, I>) -> Bool {
  every id: Id<R> {
    if before.has_retired(id) { @has_retired(id) }
  }
}

pub spec fn count_inserts<R: Owned>(changes: [Change<R>]) -> Int {
  changes.count(change => change is :insert(_))
}

// A batch's end result. Returns the record that would have this id if the changes were made one by
// one, with no regard for the indexes.
pub spec fn Collection.record_after(self, changes: [Change<R>], id: Id<R>) -> R? {
  last = changes.last() else return @record_of(id)
  earlier = changes[..changes.size - 1]
  match last {
    :insert(record) if Int(id) == Int(@next_id) + count_inserts(earlier) => record
    :replace(named, record) if named == id => record
    :remove(named) if named == id => none
    else => @record_after(earlier, id)
  }
}

// Whether every change finds the record that it names.
pub spec fn Collection.finds_all(self, changes: [Change<R>]) -> Bool {
  every at in 0..changes.size, id: Id<R> { not @misses_at(changes, at, id) }
}

// Whether this is the first id that a change names and doesn't find.
pub spec fn Collection.misses_first(self, changes: [Change<R>], id: Id<R>) -> Bool {
  any at in 0..changes.size { @misses_at(changes, at, id) and @finds_all(changes[..at]) }
}

// Whether a batch's end result has two records that some index forbids.
pub spec fn Collection.clashes_after(self, changes: [Change<R>]) -> Bool {
  @first_clashing_index(id => @record_after(changes, id)) is not none
}

// Whether a conflict names the first index with a clash in a batch's end result, and two different
// records that clash in it.
pub spec fn Collection.is_real_after(self, changes: [Change<R>], conflict: Conflict<R>) -> Bool {
  @is_real(conflict, id => @record_after(changes, id))
}

// Returns the record that has this id, found by a scan.
pub spec fn Saved.record_of(self, id: Id<R>) -> R? {
  @rows.first_where(row => row.id == id)?.record
}

// Whether a range includes the record that has this id.
pub spec fn Range.includes(self, id: Id<R>) -> Bool {
  any at in @start..@end { @rows.items()[at].id == id }
}

// A range visits its index's entries by key and then by id, or in just the opposite order.
pub proof fn is_in_order<R: Owned, K: Owned, P: Owned>(
  range: Range<R, K, P>,
  earlier: Int,
  later: Int,
) {
  claim if range.rows.is_sorted()
      and earlier < later
      and range.entry_at(earlier) is some(a)
      and range.entry_at(later) is some(b) {
    if range.is_reversed { range.rows.goes_before(b, a) } else { range.rows.goes_before(a, b) }
  }

  // Where a record has just one key, this says the same by id, so that a proof can get from the
  // rows to their keys.
  claim if range.rows.is_single_keyed()
      and earlier < later
      and range.get(earlier) is some(a)
      and range.get(later) is some(b) {
    range.rows.entry_of(a.id) is some(first)
      and range.rows.entry_of(b.id) is some(second)
      and identical((first.row.value, second.row.value), (a, b))
      and if range.is_reversed {
        range.rows.goes_before(second, first)
      } else {
        range.rows.goes_before(first, second)
      }
  }
}

// The claims about lookups say what a range includes, and this ties that to what a caller can read.
pub proof fn gets_what_it_includes<R: Owned, K: Owned, P: Owned>(range: Range<R, K, P>, id: Id<R>) {
  claim range.includes(id) == any at in 0..range.size() { range.get(at)?.id == id }

  prove every at in range.start..range.end {
    range.get(if range.is_reversed { range.end - 1 - at } else { at - range.start })?.id
      == range.rows.items()[at].id
  }
}
