// Editing sorted rows in which a record has at most one entry.

part of multiindex

// Two entries may have the same key partway through, as they do in a swap.
fn SortedRows.make_edits(edit self, edits: Edits<R>, key_of: fn(Row<R>) -> K?) {
  spec is_up_to_date = (old self).is_single_keyed()
    and are_filed_by_id(edits)
    and every id, change in edits {
      identical((old self).entry_of(id), entry_for(change.before, key_of))
    }

  claim @is_ordered_like(old self)
  claim if is_up_to_date {
    @is_single_keyed() and every id: Id<R> {
      identical(
        @entry_of(id),
        if edits.get(id) is some(change) {
          entry_for(change.after, key_of)
        } else {
          (old self).entry_of(id)
        },
      )
    }
  }

  for _, change in edits {
    invariant if is_up_to_date {
      @is_single_keyed() and every other: Id<R> {
        identical(
          @entry_of(other),
          if not _rest.has(other) and edits.get(other) is some(done) {
            entry_for(done.after, key_of)
          } else {
            (old self).entry_of(other)
          },
        )
      }
    }

    @exchange(entry_for(change.before, key_of), entry_for(change.after, key_of))
  }
}

// Replaces a record's entry. Either one is none if the index skips the record, or there's no
// record.
fn SortedRows.exchange(edit self, leaving: Entry<R, K>?, take arriving: Entry<R, K>?) {
  claim @is_ordered_like(old self)
  claim every id: Id<R> {
    if (old self).is_single_keyed()
        and identical((old self).entry_of(id), leaving)
        and ((old arriving)?.id else id) == id {
      @is_single_keyed() and every other: Id<R> {
        identical(
          @entry_of(other),
          if other == id { old arriving } else { (old self).entry_of(other) },
        )
      }
    }
  } by {
    each_entry_is_found_by_id(old self)
    prove every other: Entry<R, K> {
      other.id != id or (old self).has(other) == identical(some(other), leaving)
    }

    prove @is_sorted()
    prove @differs_only_at(old self, id, old arriving)
    changes_one_record(old self, self, id, old arriving)
  }

  entry = take arriving else {
    if leaving is some(earlier) { @remove(earlier) }
    return
  }

  if leaving is some(earlier) {
    if @is_same_key(earlier.key, entry.key) { return @overwrite(entry) }
    @remove(earlier)
  }

  @add(entry)
}

fn entry_for<R: Owned, K: Owned>(row: Frozen<Row<R>>?, key_of: fn(Row<R>) -> K?) -> Entry<R, K>? {
  present = try row
  Entry { key: try key_of(present.value), id: present.id, row: present }
}
