# Notes

## Open questions
- **Should `with_prefix` change, so that it's always right and always fast?** It sees only a closure and an ordering, and has to learn what they do from a few rows. So it can still give wrong rows, against SPEC.md, for a closure that isn't a prefix, if your own ordering doesn't compare the parts from left to right, or the closure changes a piece of one part of several. Some valid calls have to scan (README.md, Cost). There are two ways out:
  - Check every row on every call. No caller changes, but a call takes about 20 ms at 200,000 rows, where most now take under 1 µs.
  - Have a compound index declare an ordering for each part, and have `with_prefix` take the prefix itself. The mistake then wouldn't compile and nothing would scan, but every caller would have to change. Taking the prefix itself isn't enough alone, since the ordering may compare another part first.

## Rules that must always hold
1. A lookup by key, range or group finds exactly what a scan of all the records would, in the index's order. A `with_prefix` that isn't given a prefix panics, and doesn't return other rows. README.md says which keys and orderings that's certain for.
2. No two records ever share a key in a unique index.
3. An edit or a batch that's refused changes nothing.
4. A conflict is real: the two records that it names would have shared a key in the index that it names. Only a batch's end result counts, so two records can swap a key.
5. An edit changes only the records that it names, and a removed record's id never finds another record.
6. Editing one record takes logarithmic time for each index, whatever order the keys come in and however large a group is.

## Other rules
- `insert` and `apply` choose the ids, so records can't be loaded under ids of the user's choosing. They count up from 1 in the order of insertion, and a refused edit uses none up.
- Rows with the same key come in the order of their ids, even after a record leaves a group and comes back.
- A batch's changes count in order. A record's last change wins, and a change to a record that the batch has already removed fails with `Missing`.
- `Missing` is reported before any conflict. If several indexes have a clash, the conflict names the first that's declared.
- A conflict names one clash. An edit with several shows the next once the first is mended.
- A conflict's `first` is the record that already has the key, unless both were edited. Then it's the one that the batch named first.
- A conflict's message has the ids and the index's name, but no keys or records, since those may not be fit for a log.
- Bounds that cross give an empty range, and a bound or a prefix never widens a range or turns it round.
- A new collection is empty, even if its indexes were copied from one that has records.
- If a key function panics on a record, it does so before anything has changed.
- The indexes may be a tuple, and a conflict then names one by its position, from "0".
