// The terms that the claims about indexes are written in. None of this is compiled.
//
// `is_valid` is a condition of each claim, and not a claim on the type, since a user would
// otherwise have to prove it for each ordering of theirs before they could release.

part of multiindex

spec fn SortedRows.items(self) -> [Entry<R, K>] { @entries.items() }

// Whether the user's function is a strict weak ordering, as a sort needs.
spec fn SortedRows.has_lawful_ordering(self) -> Bool {
  (every a: K, b: K { not (@precedes(a, b) and @precedes(b, a)) })
    and every a: K, b: K, c: K { not @precedes(a, c) or @precedes(a, b) or @precedes(b, c) }
}

spec fn SortedRows.goes_before(self, a: Entry<R, K>, b: Entry<R, K>) -> Bool {
  @precedes(a.key, b.key) or (not @precedes(b.key, a.key) and a.id < b.id)
}

spec fn SortedRows.is_valid(self) -> Bool {
  @has_lawful_ordering() and every j in 0..@entries.size {
    every i in 0..j {
      @goes_before(@items()[i], @items()[j]) and @items()[i].id != @items()[j].id
    }
  }
}

spec fn SortedRows.entry_of(self, id: Id<R>) -> Entry<R, K>? {
  @items().first_where(entry => entry.id == id)
}

spec fn SortedRows.differs_only_at(
  self,
  before: SortedRows<R, K>,
  id: Id<R>,
  entry: Entry<R, K>?,
) -> Bool {
  every each_id: Id<R> {
    identical(@entry_of(each_id), if each_id == id { entry } else { before.entry_of(each_id) })
  }
}

spec fn Edit.is_for(self, id: Id<R>) -> Bool {
  (@before?.id else id) == id and (@after?.id else id) == id
}

// Whether a range includes the entry at this position in its index.
spec fn Range.covers(self, at: Int) -> Bool { @start <= at < @end }

// Whether a range has exactly those of a wider one's entries whose keys pass a test, in the same
// direction.
spec fn Range.is_part_of(self, wider: Range<R, K>, passes: fn(K) -> Bool) -> Bool {
  identical(@rows, wider.rows)
    and @is_reversed == wider.is_reversed
    and if @rows.is_valid() {
      every at, entry in @rows.items() { @covers(at) == (wider.covers(at) and passes(entry.key)) }
    }
}
