# Reviews

## 2027-01-07, at fdd5a87
**No bug found.**

### For the owner to decide
README.md or NOTES.md names the first five gaps. Each was tried, and could hurt a user.

1. **Hand-edited data can make an insert panic.** `{"rows":[],"next_id":9223372036854775807}` loads, and the first insert then stops with an overflow. The ticket says that bad data never causes a panic, and that a loaded collection can be edited like any other. This is NOTES.md's open question.
2. **A lost `next_id` gives out a removed record's id again, with no warning.** Read `{"rows":[{"id":1,"record":{"email":"a"}}],"nextid":3}` as README.md's example does, with `json.decode`. The misspelled name is skipped, and the next insert gets id 2, so the removed account's orders point at the new one. Leaving `next_id` out, or lowering it, does the same. `json.decode` also drops a record's unknown fields, which the next save erases. Stet's documentation has `json.decode_saved` for such files, and says that it refuses unknown names.
3. **An id from another collection of the same record type edits the wrong record.** With one record in each of `a` and `b`, `b.remove(id from a)` removes and returns `b`'s record.
4. **A NaN key spoils an index that's ordered by `<` on floats.** With NaN stored in a unique one, `get(5.0)` finds that record, and inserting 1.0 is refused as a conflict.
5. **Loading refuses one kind of id that the ticket doesn't list.** An id of 9000000000000000001 fails as `:too_high` unless `next_id` is above it.
6. **A `Saved` inside another record doesn't count as a saved type, though README.md says that a `Saved` does.** That's how accounts and orders would share a file. With `data State is Json { prices: Saved<Price> }`, `stet accept` finds "no saved types to record", and no versions are written. If `Price` later gets an `upgrade`, check refuses the program, unless it also reads a bare `Saved<Price>` somewhere. Then it compiles, and `State` skips the upgrade: an amount of 3 dollars loaded as 3 cents. This is Stet's rule for any outer type, and `is_saved = true` on `State` gave 300, but README.md doesn't mention it.

### What was tried
All of it ran in separate projects that added the package.

- README.md's four examples print what they say, and release. The saving example also builds for JavaScript and Wasm, and passes `stet accept` after its record gets a new version.
- 300,000 random batches matched a scan. They had several compound keys for each record and many ties, and were read through a reversed bound, a prefix, `groups` and `with_keys`. A third were followed by a trip through JSON and a load with the rows shuffled.
- These records came back from JSON: optionals, bytes, infinities, maps, odd text, raw and unknown JSON, ids of other records, and a `Saved` inside another. Records nested up to 600 deep were read in a `Saved` whenever they were read alone. Records and keys that are themselves optional work too.
- Data that was cut short, had a name twice, or had ids that were missing, fractional, negative, repeated or out of range was refused without a panic. Three records that clash gave the two lowest ids.
- 500,000 records load in about 1.2 s, whether their ids are 1 or 2⁴³ apart. A record with 300,000 keys is inserted and updated in 1 s. A large table bound into a key function or an ordering adds no time.

### What's called proved
- Three slips, made together in a scratch copy, left every claim proved: `with_keys()` and `groups()` starting from the reversed range, and `load` naming an id that isn't in the data. The committed code is right in all three. README.md should call those parts only tested.
- README.md offers proved.stet as the way to prove the rules for your own types. Copied into a user's project, all but two of its claims were proved. The search reached its limit on `desks_above`, which the other depends on.

## 2027-01-07, at a926fb5
**No bug found.** This review looked where the one above didn't. The code is the same, so that one's six items still stand.

### For the owner to decide
Both follow from Stet's own rules, so neither counts as a bug. But a user could run into them, and README.md mentions neither.

1. **In `shared_state`, each edit takes linear time.** That's where Stet's guide tells a server to keep its accounts. Each change there copies the state, and copying a collection copies every index. With one unique index, `shared_state.change(Service, (state, _) => state.accounts.insert(account))` took 0.16 ms at 1,000 accounts, 21 ms at 100,000 and 234 ms at a million. Behind a plain `locked port`, the same insert took under 0.03 ms at each size. SPEC.md names an account service as a user, and README.md's "Cost" doesn't say what a copy costs.
2. **Called from JavaScript, a key function that panics loses the whole collection.** NOTES.md says that such a panic comes before anything has changed. But if an exported method inserts the record into a collection in its handle, Stet closes that handle, and every later call throws "The handle is closed". That happened with each of the four kinds of index.

### What was tried
All of it ran in separate projects that added the package.

- **Copies and half-read ranges.** 200,000 random batches went to five copies of a collection that kept branching from each other, some by loading under another copy's indexes. Every copy matched its own list. The indexes were a tuple, with a partial key of four parts and several keys of three, and had ties, NUL and emoji. Lookups chained up to five bounds, prefixes, reversals, `next()` calls and groups.
- **Other targets.** 20,000 of those batches gave the same answers in JavaScript and in Wasm. In JavaScript, test/large.stet's times for each record hardly grow from 10,000 records to 100,000.
- **Several callers.** Four cores raced to insert the same 20,000 emails through a `locked port`, while emptying copies of the collection. Each email went in once, in all five runs.
- **Time and memory.** No kind of lookup slows down when each record holds 20,000 texts. Nor does `pairwise` or a compound index with a table of 100,000 entries bound into it. A million rounds of edits, refused edits and failed loads peaked at the same 14 MB as 10,000 did.
- **Older programs.** One that declares its own `Saved` and `BadId`, and writes rows as JSON, releases with the package from before saving and from after. It prints the same, at the same speed, and needs no `stet accept`.
- **Saved records.** These came back from JSON: tagged and untagged variants, tuples, generic and versioned records, private, renamed and flattened fields, decimals, and ids of their own type. Data whose `rows` is missing, misspelled or null is refused, and isn't read as empty. After `stet accept`, check refuses a renamed or newly required field in either of two saved record types. A `Saved` can be written as `Bytes` only inside a record of the user's own.
- **Going round the indexes.** Swapping, assigning, clearing or moving out `by` doesn't compile. Nor does editing a collection inside its own `update` or a loop over `groups()`.
