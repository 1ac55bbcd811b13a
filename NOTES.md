# Notes

## Open questions
None.

## Rules that must always hold
1. A lookup by key, range, group or prefix finds exactly what a scan of all the records would, in the index's order. That holds of every prefix that compiles, whatever the rows are.
2. No two records ever share any key in a unique index. A record never clashes with itself.
3. An edit or a batch that's refused changes nothing, so it neither takes nor frees any key.
4. A conflict is real: the two records that it names would have shared a key in the index that it names. Only a batch's end result counts, so two records can swap a key.
5. An edit changes only the records that it names, and a removed record's id never finds another record, even after saving and loading. The one exception is data whose next id was lowered or lost, but is still above every id.
6. Editing one record takes logarithmic time for each key that it had or gets in each index, whatever order the keys come in and however large a group is. So does loading, for each key. That doesn't count a copy of the collection, which takes linear time.
7. Every lookup takes logarithmic time, whatever its key's parts are and however many rows match. So does each step from one key to the next.
8. A prefix never panics, and an ordering is given only values that came from a record's key or from the caller.
9. After any edits, an index has exactly one row for each different key of each record, and no other. Of keys that tie in a record's list, it has the first.
10. Going through a range key by key visits exactly that range's rows, in the same order.
11. Loading what was saved gives exactly the same records under the same ids, and all of these rules hold of a loaded collection.
12. Loading never panics on bad data. That covers only loading, and not the edits after it.
13. Data loads only if its next id is above every record's id, and no new record gets an id below that next id.
14. Everything that saving has written still loads, and a program that has recorded its saved types compiles with nothing to confirm or give up.
15. Under the package's orderings of floats, every lookup agrees with a scan, whatever the keys are.

## Other rules
- `insert` and `apply` choose the ids. They count up in the order of insertion, from 1 in a new collection, and a refused edit uses none up.
- Data that has no rows loads whatever its next id is, and counts on from 1 if that's below 1.
- An id that's bad in several ways is named as below 1 if it is, and otherwise as too high.
- Rows with the same key come in the order of their ids, even after a record leaves a group and comes back.
- A batch's changes count in order. A record's last change wins, and a change to a record that the batch has already removed fails with `Missing`.
- `Missing` is reported before any conflict. If several indexes have a clash, the conflict names the first that's declared.
- A conflict names one clash. An edit with several shows the next once the first is mended. Which one comes first doesn't depend on the order of a record's list of keys.
- A conflict's `first` is the record that already has the key, unless both were edited. Then it's the one that the batch named first.
- A conflict's message has the ids and the index's name, but no keys or records, since those may not be fit for a log.
- Bounds that cross give an empty range, and a bound or a prefix never widens a range or turns it round.
- A new collection is empty, even if its indexes were copied from one that has records.
- If a key function panics on a record, it does so before anything has changed.
- The indexes may be a tuple, and a conflict then names one by its position, from "0".
- In the range of all a collection's rows, a row's key is its id.
