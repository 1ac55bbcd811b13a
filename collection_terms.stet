// The private terms that the claims about a collection and its batches are written in. The public
// ones are in public_terms.stet. None of this is compiled.

part of multiindex

spec fn is_keyed_by_id<R: Owned>(stored: ById<R>) -> Bool {
  stored.is_single_keyed()
    and (every a: Id<R>, b: Id<R> { stored.precedes(a, b) == (a < b) })
    and every id: Id<R> { (stored.entry_of(id)?.key else id) == id }
}

spec fn SortedRows.has_ids_from_one_until(self, next_id: Id<R>) -> Bool {
  Int(next_id) >= 1 and every id: Id<R> { 1 <= Int(id) < Int(next_id) or @entry_of(id) is none }
}

// Returns the first index that would have two records that it forbids. `record_at` gives the
// record that each id would have.
spec fn Collection.first_clashing_index(self, record_at: fn(Id<R>) -> R?) -> Text? {
  for part in I {
    if any a: Id<R>, b: Id<R> {
      a != b
        and record_at(a) is some(first)
        and record_at(b) is some(second)
        and @by[part].forbids(first, second)
    } {
      return if I.facts.is_tuple { "{part.index}" } else { "{part.name}" }
    }
  }

  none
}

// Whether the index that has this name rules out having both of these records.
spec fn Collection.forbids_in(self, index: Text, a: R, b: R) -> Bool {
  for part in I {
    if index == (if I.facts.is_tuple { "{part.index}" } else { "{part.name}" }) {
      return @by[part].forbids(a, b)
    }
  }

  false
}

// Whether a claimant is the record that would have this id. It hides an id that's not in use yet.
spec fn Collection.is_claimant(self, claimant: Claimant<R>, id: Id<R>, record: R?) -> Bool {
  identical(record, some(claimant.record))
    and if id < @next_id { claimant.id == id } else { claimant.id is none }
}

// Whether a conflict names the first index with a clash, and two different records that clash in
// it.
spec fn Collection.is_real(self, conflict: Conflict<R>, record_at: fn(Id<R>) -> R?) -> Bool {
  @first_clashing_index(record_at) == conflict.index
    and @forbids_in(conflict.index, conflict.first.record, conflict.second.record)
    and any a: Id<R>, b: Id<R> {
      a != b
        and @is_claimant(conflict.first, a, record_at(a))
        and @is_claimant(conflict.second, b, record_at(b))
    }
}

// Whether the only difference from an earlier collection is what one id refers to.
spec fn Collection.differs_only_at(self, before: Collection<R, I>, id: Id<R>, record: R?) -> Bool {
  every each_id: Id<R> {
    identical(@record_of(each_id), if each_id == id { record } else { before.record_of(each_id) })
  }
}

// Whether an id's record has been removed.
spec fn Collection.has_retired(self, id: Id<R>) -> Bool { id < @next_id and @record_of(id) is none }

spec fn Change.names(self, id: Id<R>) -> Bool {
  match self {
    :insert(_) => false
    :replace(named, _) | :remove(named) => named == id
  }
}

// Whether the change at this position names a record that isn't there when its turn comes.
spec fn Collection.misses_at(self, changes: [Change<R>], at: Int, id: Id<R>) -> Bool {
  0 <= at < changes.size and changes[at].names(id) and @record_after(changes[..at], id) is none
}

// Whether a draft has the same end result as these changes.
spec fn Collection.is_draft_of(self, draft: Draft<R>, changes: [Change<R>]) -> Bool {
  every id: Id<R> {
    identical(draft.record_of(@by_id, id), @record_after(changes, id))
  }
}
