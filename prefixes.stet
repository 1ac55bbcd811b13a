// Finding rows by the first parts of a compound key.
//
// The index compares the parts from left to right. So rows that tie on one part are consecutive,
// and are in the order of the next, and a prefix narrows a range by one part at a time. There's a
// method for each length, since a parameter can't have several types.
//
// Each method's steps show that the rows to drop are at the ends of the range. Keep them even if
// the proofs pass here without them: they're proved again in a user's project, and may fail there.

part of multiindex

// Keeps the rows whose key has this first part. Each part of a prefix is matched whole, by that
// part's own ordering.
pub fn Range.with_prefix<R, K, P: TwoOrMoreParts<K>>(self, first: P.First) -> Range<R, K, P> {
  from self

  claim if @rows.goes_by_parts() {
    result.is_part_of(self, key => has_first(@rows.parts, key, first))
  }

  claim if @rows.goes_by_parts() {
    result.has_ids_of(self, key => has_first(@rows.parts, key, first))
  }

  spec is_sorted = @rows.goes_by_parts() and @rows.is_sorted()
  prove if is_sorted { @is_split_by(key => @rows.parts.first_is_before(key, first)) }
  prove if is_sorted {
    @is_split_by(key => not @rows.parts.first_is_after(key, first))
  }

  @trimmed(
    key => @rows.parts.first_is_before(key, first),
    key => @rows.parts.first_is_after(key, first),
  )
}

// Keeps the rows whose key has these first two parts.
pub fn Range.with_prefix_of_two<R, K, P: ThreeOrMoreParts<K>>(
  self,
  first: P.First,
  second: P.Second,
) -> Range<R, K, P> {
  from self

  claim if @rows.goes_by_parts() {
    result.is_part_of(self, key => {
      has_first(@rows.parts, key, first) and has_second(@rows.parts, key, second)
    })
  }

  claim if @rows.goes_by_parts() {
    result.has_ids_of(self, key => {
      has_first(@rows.parts, key, first) and has_second(@rows.parts, key, second)
    })
  }

  wider = @with_prefix(first)
  spec is_sorted = @rows.goes_by_parts() and @rows.is_sorted()
  prove if is_sorted {
    every i in wider.start..wider.end, j in wider.start..wider.end {
      share_first(@rows.parts, @rows.items()[i].key, @rows.items()[j].key)
    }
  }

  prove if is_sorted {
    wider.is_split_by(key => @rows.parts.second_is_before(key, second))
  }

  prove if is_sorted {
    wider.is_split_by(key => not @rows.parts.second_is_after(key, second))
  }

  wider.trimmed(
    key => @rows.parts.second_is_before(key, second),
    key => @rows.parts.second_is_after(key, second),
  )
}

// Keeps the rows whose key has these first three parts.
pub fn Range.with_prefix_of_three<R, K, P: FourOrMoreParts<K>>(
  self,
  first: P.First,
  second: P.Second,
  third: P.Third,
) -> Range<R, K, P> {
  from self

  claim if @rows.goes_by_parts() {
    result.is_part_of(self, key => {
      has_first(@rows.parts, key, first)
        and has_second(@rows.parts, key, second)
        and has_third(@rows.parts, key, third)
    })
  }

  claim if @rows.goes_by_parts() {
    result.has_ids_of(self, key => {
      has_first(@rows.parts, key, first)
        and has_second(@rows.parts, key, second)
        and has_third(@rows.parts, key, third)
    })
  }

  wider = @with_prefix_of_two(first, second)
  spec is_sorted = @rows.goes_by_parts() and @rows.is_sorted()
  prove if is_sorted {
    every i in wider.start..wider.end, j in wider.start..wider.end {
      share_first_two(@rows.parts, @rows.items()[i].key, @rows.items()[j].key)
    }
  }

  prove if is_sorted {
    wider.is_split_by(key => @rows.parts.third_is_before(key, third))
  }

  prove if is_sorted {
    wider.is_split_by(key => not @rows.parts.third_is_after(key, third))
  }

  wider.trimmed(
    key => @rows.parts.third_is_before(key, third),
    key => @rows.parts.third_is_after(key, third),
  )
}

// Drops the rows whose keys are too early or too late, which have to be at the ends of this range.
fn Range.trimmed(self, is_early: fn(K) -> Bool, is_late: fn(K) -> Bool) -> Range<R, K, P> {
  from self

  claim identical(result.rows, @rows) and result.is_reversed == @is_reversed
  claim if @is_split_by(is_early) and @is_split_by(key => not is_late(key)) {
    every at, entry in @rows.items() {
      result.covers(at) == (@covers(at) and not is_early(entry.key) and not is_late(entry.key))
    }
  }

  @within(
    @rows.entries.partition_point_in(@start, @end, entry => is_early(entry.key)),
    @rows.entries.partition_point_in(@start, @end, entry => not is_late(entry.key)),
  )
}

// The claims above are written in terms of these definitions.

// Whether the entries are ordered by the parts of their keys, and each part's ordering is lawful.
spec fn SortedRows.goes_by_parts<R, K, P: TwoOrMoreParts<K>>(self) -> Bool {
  @parts.are_lawful() and every a: K, b: K { @precedes(a, b) == @parts.precedes(a, b) }
}

// Whether a range's keys that pass a test come before all those that don't, in the index's order.
spec fn Range.is_split_by(self, passes: fn(K) -> Bool) -> Bool {
  every j in @start..@end {
    every i in @start..j {
      passes(@rows.items()[i].key) or not passes(@rows.items()[j].key)
    }
  }
}

// Says what `is_part_of` does, but by id, which saves a user's proof a long search for each
// record's position. It says nothing where a record has several entries.
spec fn Range.has_ids_of(self, wider: Range<R, K, P>, passes: fn(K) -> Bool) -> Bool {
  not wider.rows.is_single_keyed() or every id: Id<R> {
    @includes(id)
      == (wider.includes(id) and wider.rows.entry_of(id) is some(entry) and passes(entry.key))
  }
}
