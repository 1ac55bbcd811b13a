# Notes

## Open questions
None.

## Rules that must always hold
1. A lookup by key, range, group or prefix finds exactly what a scan of all the records would, in the index's order, and so does going through a range key by key. That holds of every prefix that compiles, and of every float under the package's orderings of floats.
2. After any edits, an index has exactly one row for each different key of each record, and no other. Of keys that tie in a record's list, it has the first.
3. No two records ever share any key in a unique index. A record never clashes with itself.
4. An edit changes only the records that it names. An edit or a batch that's refused changes nothing, so it neither takes nor frees any key or id. If a key function panics on a record, it does so before anything has changed.
5. A conflict is real: the two records that it names would have shared a key in the index that it names. Only a batch's end result counts, so two records can swap a key.
6. A removed record's id never finds another record, even after saving and loading: data loads only if its next id is above every record's id, and no new record gets an id below that next id. The one exception is data whose next id was lowered or lost, but is still above every id.
7. Loading what any version saved gives exactly the same records under the same ids, and all of these rules hold of a loaded collection.
8. Loading never panics on bad data, though an edit after it may. A prefix never panics, and an ordering is given only values that came from a record's key or from the caller.
9. Every lookup takes logarithmic time, and so does each step from one key to the next. Editing or loading a record takes logarithmic time for each key that it had or gets in each index. That holds whatever the keys and their parts are, whatever order they come in and however many rows match. It doesn't count a copy of the collection, which takes linear time.

## Other rules
- Ids count up in the order of insertion, in a batch too.
- Data that has no rows loads whatever its next id is, and counts on from 1 if that's below 1.
- An id that's bad in several ways is named as below 1 if it is, and otherwise as too high.
- A conflict names one clash. An edit with several shows the next once the first is mended. Which one comes first doesn't depend on the order of a record's list of keys.
- A conflict's `first` is the record that already has the key, unless both were edited. Then it's the one that the batch named first.
- A conflict's message has the ids and the index's name, but no keys or records, since those may not be fit for a log.
- Bounds that cross give an empty range.
- The indexes may be a tuple, and a conflict then names one by its position, from "0".
- In the range of all a collection's rows, a row's key is its id.
