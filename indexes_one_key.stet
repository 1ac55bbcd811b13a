// The kinds of index in which a record has at most one key.

part of multiindex

// An index in which no two records have the same key.
pub type Unique<R: Owned, K: Owned, P: Owned = WholeKey> {
  key_of: fn(R) -> K?,
  sorted: SortedRows<R, K, P>,
}

pub fn Unique.new<R, K, P: NoParts>(
  take key_of: fn(R) -> K,
  take precedes: fn(K, K) -> Bool,
) -> Unique<R, K, P> {
  Unique.partial(required_key(_, key_of), precedes)
}

// Makes an index that skips each record for which `key_of` returns none.
pub fn Unique.partial<R, K, P: NoParts>(
  take key_of: fn(R) -> K?,
  take precedes: fn(K, K) -> Bool,
) -> Unique<R, K, P> {
  Unique { key_of, sorted: SortedRows.new(precedes, P.new()) }
}

// Makes an index that has an ordering for each part of its key.
pub fn Unique.compound<R, K, P: TwoOrMoreParts<K>>(
  take key_of: fn(R) -> K,
  take parts: P,
) -> Unique<R, K, P> {
  Unique.partial_compound(required_key(_, key_of), parts)
}

pub fn Unique.partial_compound<R, K, P: TwoOrMoreParts<K>>(
  take key_of: fn(R) -> K?,
  take parts: P,
) -> Unique<R, K, P> {
  Unique { key_of, sorted: SortedRows.new(parts.ordering(), parts) }
}

pub fn Unique.get(self, key: K) -> read Row<R>? {
  from self

  claim if @sorted.is_single_keyed() and result is some(row) {
    identical(@sorted.row_of(row.id)?.value, some(row))
  }

  claim if @sorted.is_single_keyed() and @sorted.shares_no_key_by_id() {
    every id: Id<R> {
      (result?.id == id)
        == (@sorted.entry_of(id) is some(entry) and @sorted.is_same_key(entry.key, key))
    }
  }

  (try @sorted.first_with(key)).row.value
}

pub fn Unique.rows(self) -> Range<R, K, P> { @sorted.range() }

pub Unique<R, K, P> is RecordIndex<R> {
  spec fn is_like(self, other: Unique<R, K, P>) -> Bool {
    identical(@key_of, other.key_of) and @sorted.is_ordered_like(other.sorted)
  }

  spec fn forbids(self, a: R, b: R) -> Bool {
    @key_of(a) is some(first) and @key_of(b) is some(second) and @sorted.is_same_key(first, second)
  }

  spec fn agrees_with(self, stored: ById<R>) -> Bool {
    @sorted.mirrors(stored, @key_of) and @sorted.shares_no_key_by_id()
  }

  fn check_edits(self, edits: Edits<R>) -> Clash<R>? {
    claim every stored: ById<R> {
      if @agrees_with(stored) and are_filed_by_id(edits) {
        if result is some(clash) { @is_real(clash, stored, edits) } else { @allows(stored, edits) }
      }
    }

    // The searches below go by entries, and not by ids.
    proof each_entry_is_found_by_id(@sorted)
    prove if @sorted.is_single_keyed() and @sorted.shares_no_key_by_id() { @sorted.shares_no_key() }
    arrivals = @arrivals(edits)
    @sorted.find_taken_key(arrivals, edits) else @sorted.find_repeated_key(arrivals)
  }

  fn make_edits(edit self, edits: Edits<R>) {
    claim every stored: ById<R>, next: ById<R> {
      if (old self).agrees_with(stored)
          and leads_to(stored, edits, next)
          and (old self).allows(stored, edits) {
        @agrees_with(next)
      }
    }

    @sorted.make_edits(edits, row => @key_of(row.record))
  }

  fn clear(edit self) { @sorted.entries = Tree.new() }
}

// Returns the entries that the edited records would have.
fn Unique.arrivals(self, edits: Edits<R>) -> List<Entry<R, K>> {
  claim if are_filed_by_id(edits) { has_distinct_ids(result) }
  claim if are_filed_by_id(edits) {
    every entry in result { identical(some(entry), @arrival_for(edits, entry.id)) }
  }

  claim every id, _ in edits {
    if @arrival_for(edits, id) is some(entry) { is_among(entry, result) }
  }

  var entries = List<Entry<R, K>>()
  for _, change in edits {
    invariant if are_filed_by_id(edits) {
      every entry in entries {
        not _rest.has(entry.id) and identical(some(entry), @arrival_for(edits, entry.id))
      }
    }

    if entry_for(change.after, row => @key_of(row.record)) is some(entry) { entries.push(entry) }
  }

  entries
}

// Returns the entry that the edits give a record, or none if they leave it alone or without one.
spec fn Unique.arrival_for(self, edits: Edits<R>, id: Id<R>) -> Entry<R, K>? {
  entry_for(edits.get(id)?.after, row => @key_of(row.record))
}

// An index in which any number of records may have the same key.
pub type Grouped<R: Owned, K: Owned, P: Owned = WholeKey> {
  key_of: fn(R) -> K?,
  sorted: SortedRows<R, K, P>,
}

pub fn Grouped.new<R, K, P: NoParts>(
  take key_of: fn(R) -> K,
  take precedes: fn(K, K) -> Bool,
) -> Grouped<R, K, P> {
  Grouped.partial(required_key(_, key_of), precedes)
}

// Makes an index that skips each record for which `key_of` returns none.
pub fn Grouped.partial<R, K, P: NoParts>(
  take key_of: fn(R) -> K?,
  take precedes: fn(K, K) -> Bool,
) -> Grouped<R, K, P> {
  Grouped { key_of, sorted: SortedRows.new(precedes, P.new()) }
}

// Makes an index that has an ordering for each part of its key.
pub fn Grouped.compound<R, K, P: TwoOrMoreParts<K>>(
  take key_of: fn(R) -> K,
  take parts: P,
) -> Grouped<R, K, P> {
  Grouped.partial_compound(required_key(_, key_of), parts)
}

pub fn Grouped.partial_compound<R, K, P: TwoOrMoreParts<K>>(
  take key_of: fn(R) -> K?,
  take parts: P,
) -> Grouped<R, K, P> {
  Grouped { key_of, sorted: SortedRows.new(parts.ordering(), parts) }
}

// Returns the rows that have this key, in the order that their records were inserted.
pub fn Grouped.group(self, key: K) -> Range<R, K, P> {
  from self

  claim result.is_part_of(@rows(), other => @sorted.is_same_key(other, key))

  @rows().at_or_after(key).at_or_before(key)
}

pub fn Grouped.rows(self) -> Range<R, K, P> { @sorted.range() }

pub Grouped<R, K, P> is RecordIndex<R> {
  spec fn is_like(self, other: Grouped<R, K, P>) -> Bool {
    identical(@key_of, other.key_of) and @sorted.is_ordered_like(other.sorted)
  }

  spec fn forbids(self, _a: R, _b: R) -> Bool { false }
  spec fn agrees_with(self, stored: ById<R>) -> Bool { @sorted.mirrors(stored, @key_of) }

  fn check_edits(self, edits: Edits<R>) -> Clash<R>? {
    // Nothing can clash, but a key function that's going to panic has to do so now.
    for _, change in edits {
      if change.after is some(row) { _ = @key_of(row.record) }
    }

    none
  }

  fn make_edits(edit self, edits: Edits<R>) {
    claim every stored: ById<R>, next: ById<R> {
      if (old self).agrees_with(stored) and leads_to(stored, edits, next) { @agrees_with(next) }
    }

    @sorted.make_edits(edits, row => @key_of(row.record))
  }

  fn clear(edit self) { @sorted.entries = Tree.new() }
}

fn required_key<R, K: Owned>(record: R, take key_of: fn(R) -> K) -> K? { key_of(record) }
