// The two searches for a clash, which both kinds of unique index make. An arrival is an entry that
// an edited record would have.

part of multiindex

// Returns a row that the edits leave alone, and an arrival that wants its key. A row that's being
// edited doesn't count, since it's among the arrivals if it keeps its key.
fn SortedRows.find_taken_key(self, arrivals: [Entry<R, K>], edits: Edits<R>) -> Clash<R>? {
  claim if @is_sorted() and @shares_no_key() {
    if result is some(clash) {
      any holder in @items(), arrival in arrivals {
        not edits.has(holder.id)
          and @is_same_key(holder.key, arrival.key)
          and identical(clash, (holder.row, arrival.row))
      }
    } else {
      every arrival in arrivals, holder in @items() {
        edits.has(holder.id) or not @is_same_key(holder.key, arrival.key)
      }
    }
  }

  for arrival in arrivals {
    if @first_with(arrival.key) is some(holder) and not edits.has(holder.id) {
      return (holder.row, arrival.row)
    }
  }

  none
}

// Returns two of these entries that have the same key under this ordering.
fn SortedRows.find_repeated_key(self, take entries: List<Entry<R, K>>) -> Clash<R>? {
  claim if @has_lawful_ordering() and @has_no_repeat_in(old entries) {
    if result is some(clash) {
      any a in old entries, b in old entries {
        a.id != b.id and @is_same_key(a.key, b.key) and identical(clash, (a.row, b.row))
      }
    } else {
      every a in old entries, b in old entries { a.id == b.id or not @is_same_key(a.key, b.key) }
    }
  }

  entries.sort_with((a, b) => @precedes(a.key, b.key))
  for at in 1..entries.size {
    if not @precedes(entries[at - 1].key, entries[at].key) {
      return (entries[at - 1].row, entries[at].row)
    }
  }

  // The prover doesn't find this step by itself if the keys are floats.
  prove if @has_lawful_ordering() {
    every j in 0..entries.size {
      every i in 0..j { @precedes(entries[i].key, entries[j].key) }
    }
  }

  none
}

// The claims above are written in terms of these definitions.

// Whether no two records have the same key, however many keys each has.
spec fn SortedRows.shares_no_key(self) -> Bool {
  every a in @items(), b in @items() { a.id == b.id or not @is_same_key(a.key, b.key) }
}

// The same, where a record has at most one key. A Unique keeps it in this shape because a user's
// proof starts from ids. With the one above, some of proved.stet fails in a user's project.
spec fn SortedRows.shares_no_key_by_id(self) -> Bool {
  every a: Id<R>, b: Id<R> {
    a == b
      or not (@entry_of(a) is some(first)
        and @entry_of(b) is some(second)
        and @is_same_key(first.key, second.key))
  }
}

// Whether an arrival shares its key with another record's arrival, or with an entry that stays.
spec fn SortedRows.has_clash(self, arrivals: [Entry<R, K>], edits: Edits<R>) -> Bool {
  (any a in arrivals, b in arrivals { a.id != b.id and @is_same_key(a.key, b.key) })
    or any arrival in arrivals, holder in @items() {
      not edits.has(holder.id) and @is_same_key(holder.key, arrival.key)
    }
}

// If two records' lists share a key, then so do two of their entries.
proof fn shared_key_is_a_clash<R: Owned, K: Owned, P: Owned>(
  rows: SortedRows<R, K, P>,
  arrivals: [Entry<R, K>],
  edits: Edits<R>,
  a: Id<R>,
  a_keys: [K],
  b: Id<R>,
  b_keys: [K],
) {
  require rows.has_lawful_ordering(), rows.shares_no_key(), a != b
  require rows.has_every_key_in(if edits.has(a) { arrivals } else { rows.items() }, a, a_keys)
  require rows.has_every_key_in(if edits.has(b) { arrivals } else { rows.items() }, b, b_keys)
  require any first in a_keys, second in b_keys { rows.is_same_key(first, second) }
  claim rows.has_clash(arrivals, edits)

  a_entries = if edits.has(a) { arrivals } else { rows.items() }
  b_entries = if edits.has(b) { arrivals } else { rows.items() }

  // The shared key ties with one of `a`'s entries,
  prove any x in a_entries, key in b_keys { x.id == a and rows.is_same_key(x.key, key) }

  // and so that entry ties with one of `b`'s.
  prove any x in a_entries, y in b_entries {
    x.id == a and y.id == b and rows.is_same_key(x.key, y.key)
  }
}
