// The kinds of index in which a record has a list of keys. They're types of their own, so that an
// index with one key for each record never has to build a list.

part of multiindex

// An index in which a record has any number of keys, and no two records share one.
pub type MultiUnique<R: Owned, K: Owned, P: Owned = WholeKey> {
  lister: KeyLister<R, K>,
  sorted: SortedRows<R, K, P>,
}

pub fn MultiUnique.new<R, K, P: NoParts>(
  take keys_of: fn(R) -> List<K>,
  take precedes: fn(K, K) -> Bool,
) -> MultiUnique<R, K, P> {
  MultiUnique { lister: KeyLister { keys_of }, sorted: SortedRows.new(precedes, P.new()) }
}

// Makes an index that has an ordering for each part of its keys.
pub fn MultiUnique.compound<R, K, P: TwoOrMoreParts<K>>(
  take keys_of: fn(R) -> List<K>,
  take parts: P,
) -> MultiUnique<R, K, P> {
  MultiUnique { lister: KeyLister { keys_of }, sorted: SortedRows.new(parts.ordering(), parts) }
}

pub fn MultiUnique.get(self, key: K) -> read Row<R>? {
  from self

  claim if @sorted.is_sorted() {
    identical(
      result,
      @sorted.items().first_where(entry => @sorted.is_same_key(entry.key, key))?.row.value,
    )
  }

  (try @sorted.first_with(key)).row.value
}

pub fn MultiUnique.rows(self) -> Range<R, K, P> { @sorted.range() }

pub MultiUnique<R, K, P> is RecordIndex<R> {
  spec fn is_like(self, other: MultiUnique<R, K, P>) -> Bool {
    identical(@lister, other.lister) and @sorted.is_ordered_like(other.sorted)
  }

  spec fn forbids(self, a: R, b: R) -> Bool {
    any first in @lister.keys_of(a), second in @lister.keys_of(b) {
      @sorted.is_same_key(first, second)
    }
  }

  spec fn agrees_with(self, stored: ById<R>) -> Bool {
    @sorted.mirrors_each(stored, @lister) and @sorted.shares_no_key()
  }

  fn check_edits(self, edits: Edits<R>) -> Clash<R>? {
    claim every stored: ById<R> {
      if @agrees_with(stored) and are_filed_by_id(edits) {
        if result is some(clash) { @is_real(clash, stored, edits) } else { @allows(stored, edits) }
      }
    }

    arrivals = @arrivals(edits)

    // An edited record's keys are among the arrivals, and any other's are in the index.
    prove every stored: ById<R>, id: Id<R> {
      if @agrees_with(stored)
          and are_filed_by_id(edits)
          and row_after(stored, edits, id) is some(row) {
        if edits.has(id) {
          @sorted.has_every_key_in(arrivals, id, @lister.keys_of(row.record))
        } else {
          @sorted.has_every_key_in(@sorted.items(), id, @lister.keys_of(row.record))
        }
      }
    }

    // The claim is about records' lists of keys, but the searches below only see entries.
    prove every stored: ById<R>, a: Id<R>, b: Id<R> {
      if @agrees_with(stored)
          and are_filed_by_id(edits)
          and a != b
          and @forbids_rows(row_after(stored, edits, a), row_after(stored, edits, b)) {
        @sorted.has_clash(arrivals, edits)
      }
    } by {
      if row_after(stored, edits, a) is some(first)
          and row_after(stored, edits, b) is some(second) {
        // Each list has an entry that ties with the shared key, so those two entries tie.
        shared_key_is_a_clash(
          @sorted,
          arrivals,
          edits,
          a,
          @lister.keys_of(first.record),
          b,
          @lister.keys_of(second.record),
        )
      }
    }

    @sorted.find_taken_key(arrivals, edits) else @sorted.find_repeated_key(arrivals)
  }

  fn make_edits(edit self, edits: Edits<R>) {
    claim every stored: ById<R>, next: ById<R> {
      if (old self).agrees_with(stored)
          and leads_to(stored, edits, next)
          and (old self).allows(stored, edits) {
        @agrees_with(next)
      }
    } by {
      // Without these steps the search is long, and may fail in a user's project.
      prove @sorted.mirrors_each(next, @lister)

      // Each entry is under a key of the row that its record is left with.
      prove every entry in @sorted.items() {
        @sorted.has(entry) and @sorted.is_due(entry, row_after(stored, edits, entry.id), @lister)
      }

      // So two entries that tied would be of two records that the index forbids.
      prove every a in @sorted.items(), b in @sorted.items() {
        if @sorted.is_same_key(a.key, b.key) {
          (old self).forbids_rows(row_after(stored, edits, a.id), row_after(stored, edits, b.id))
        }
      }
    }

    @sorted.make_edits_to_each(edits, @lister)
  }

  fn clear(edit self) { @sorted.entries = Tree.new() }
}

// Returns the entries that the edited records would have.
fn MultiUnique.arrivals(self, edits: Edits<R>) -> List<Entry<R, K>> {
  spec is_ready = are_filed_by_id(edits) and @sorted.has_lawful_ordering()

  claim if is_ready { @sorted.has_no_repeat_in(result) }
  claim if is_ready {
    every entry in result {
      edits.get(entry.id) is some(change) and @sorted.is_due(entry, change.after, @lister)
    }
  }

  claim every id, change in edits {
    if is_ready and change.after is some(row) {
      @sorted.has_every_key_in(result, id, @lister.keys_of(row.record))
    }
  }

  var entries = List<Entry<R, K>>()
  for _, change in edits {
    invariant if is_ready {
      every entry in entries {
        not _rest.has(entry.id)
          and edits.get(entry.id) is some(done)
          and @sorted.is_due(entry, done.after, @lister)
      }
    }

    invariant every id, done in edits {
      if is_ready and not _rest.has(id) and done.after is some(row) {
        @sorted.has_every_key_in(entries, id, @lister.keys_of(row.record))
      }
    }

    entries.append(@sorted.entries_for(change.after, @lister))
  }

  entries
}

// An index in which a record has any number of keys, and any number of records may share one.
pub type MultiGrouped<R: Owned, K: Owned, P: Owned = WholeKey> {
  lister: KeyLister<R, K>,
  sorted: SortedRows<R, K, P>,
}

pub fn MultiGrouped.new<R, K, P: NoParts>(
  take keys_of: fn(R) -> List<K>,
  take precedes: fn(K, K) -> Bool,
) -> MultiGrouped<R, K, P> {
  MultiGrouped { lister: KeyLister { keys_of }, sorted: SortedRows.new(precedes, P.new()) }
}

// Makes an index that has an ordering for each part of its keys.
pub fn MultiGrouped.compound<R, K, P: TwoOrMoreParts<K>>(
  take keys_of: fn(R) -> List<K>,
  take parts: P,
) -> MultiGrouped<R, K, P> {
  MultiGrouped { lister: KeyLister { keys_of }, sorted: SortedRows.new(parts.ordering(), parts) }
}

// Returns a row for each record that has this key, in the order that they were inserted.
pub fn MultiGrouped.group(self, key: K) -> Range<R, K, P> {
  from self

  claim result.is_part_of(@rows(), other => @sorted.is_same_key(other, key))

  @rows().at_or_after(key).at_or_before(key)
}

pub fn MultiGrouped.rows(self) -> Range<R, K, P> { @sorted.range() }

pub MultiGrouped<R, K, P> is RecordIndex<R> {
  spec fn is_like(self, other: MultiGrouped<R, K, P>) -> Bool {
    identical(@lister, other.lister) and @sorted.is_ordered_like(other.sorted)
  }

  spec fn forbids(self, _a: R, _b: R) -> Bool { false }
  spec fn agrees_with(self, stored: ById<R>) -> Bool { @sorted.mirrors_each(stored, @lister) }

  fn check_edits(self, edits: Edits<R>) -> Clash<R>? {
    // Nothing can clash, but a key function that's going to panic has to do so now.
    for _, change in edits {
      if change.after is some(row) { _ = @lister.keys_of(row.record) }
    }

    none
  }

  fn make_edits(edit self, edits: Edits<R>) {
    claim every stored: ById<R>, next: ById<R> {
      if (old self).agrees_with(stored) and leads_to(stored, edits, next) { @agrees_with(next) }
    }

    @sorted.make_edits_to_each(edits, @lister)
  }

  fn clear(edit self) { @sorted.entries = Tree.new() }
}
