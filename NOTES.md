# Notes

## Open questions
- **What identifies a record?** SPEC.md names no primary key, so the collection gives each record an id. Records can't be loaded under ids of the user's choosing. A key that has to outlive the collection goes in the record, under a unique index.
- **Should a conflict list every clash?** It names one index and two records. An edit with several clashes shows the next one once the first is mended.

## Rules that must always hold
1. A lookup by key, range or group finds exactly what a scan of all the records would, in the index's order.
2. No two records ever share a key in a unique index.
3. An edit or a batch that's refused changes nothing.
4. A conflict is real: the two records that it names would have shared a key in the index that it names. Only a batch's end result counts, so two records can swap a key.
5. An edit changes only the records that it names, and a removed record's id never finds another record.
6. Editing one record takes logarithmic time for each index, whatever order the keys come in and however large a group is.
