# multiindex
This Stet package keeps a set of records under any number of indexes, so that you can find them by key, range or group. An account service could use it to keep emails unique among its active users, and a game to find pieces by square and by owner.

You bring the record type and, for each index, a key function and an ordering. The package keeps the indexes in step with the records. An edit or a batch either updates every index, or changes nothing and names the index and the records that clash.

## A first program
Make a project and add the package to it. These commands suppose that the package is in a folder named multiindex, and that you start in the folder above that.

```sh
stet new chess tool empty
cd chess
stet add ../multiindex you/multiindex
```

Replace src/main.stet with this program.

```stet
import you/multiindex { Collection, Grouped, Unique, ascending }

data Piece { owner: Text, square: Int? }  // A captured piece has no square.

// Each field is an index. Its name is the one that lookups and conflicts use.
data Indexes { square: Unique<Piece, Int>, owner: Grouped<Piece, Text> }

fn square_of(piece: Piece) -> Int? { piece.square }
fn owner_of(piece: Piece) -> Text { piece.owner }

fn main() {
  var board = Collection<Piece, Indexes>.new(Indexes {
    square: Unique.partial(square_of, ascending),
    owner: Grouped.new(owner_of, ascending),
  })

  king = board.insert(Piece { owner: "white", square: 4 })
  rook = board.insert(Piece { owner: "white", square: 7 })

  // This is refused, since the rook is there.
  board.update(king, piece => piece.square = 7) catch problem { Console.print("{problem}") }

  // A batch is judged by its end result, so the two can swap.
  _ = board.apply([
    :replace(king, Piece { owner: "white", square: 7 }),
    :replace(rook, Piece { owner: "white", square: 4 }),
  ])

  if board.by.square.get(7) is some(row) { Console.print("piece {row.id} is on square 7") }
  for row in board.by.owner.group("white") { Console.print("white has piece {row.id}") }
}
```

Then run it.

```sh
stet run
```

It prints these lines.

```text
record 2 and record 1 would share a key in the index square
piece 1 is on square 7
white has piece 1
white has piece 2
```

demo/main.stet is a longer program, with case-blind emails and a compound index. To try it, run `stet run demo/main.stet` in the package's folder.

## Indexes
Declare a record that has a field for each index, and give it to `Collection.new`. A new collection is empty, even if its indexes were copied from one that has records.

| Kind | How to make it |
|-|-|
| Unique | `Unique.new(key_of, ordering)` |
| Grouped | `Grouped.new(key_of, ordering)` |
| Partial | `Unique.partial` or `Grouped.partial`, with a key function that returns none to skip a record |
| Compound | `compound(key_of, parts)` or `partial_compound` of either kind, with a tuple for a key and an ordering for each part (see Prefixes) |
| Several keys | `new(keys_of, ordering)` or `compound(keys_of, parts)` of `MultiUnique` or `MultiGrouped`, with a key function that returns a list (see Several keys) |

Key functions and orderings are named functions, which the index stores. The compiler keeps them from using ports, so they always give the same answer for the same record. It also rejects a key of the wrong type, and an index of another record type.

An ordering is `ascending`, `descending`, `pairwise(_, _, first, second)` for a pair, or your own `fn(K, K) -> Bool`.

For F32 and F64, use `ascending_float` or `descending_float`, which work wherever an ordering does. Rising, NaN comes after infinity, and falling is just the opposite. All NaNs tie, and so do 0.0 and -0.0. For a key that has a float among its parts, pass one of them to `pairwise` or `TwoParts`.

An ordering of your own is your responsibility. It has to act as `<` does on integers, as for a sort, and must not panic. It's given only values from your records' keys and from your lookups. Two keys count as the same if neither comes before the other. One that says a key comes before itself panics at the first insert, but other faults, such as `a < b` on floats that may be NaN, can give wrong answers.

If a key function panics on a record, it does so before anything has changed. **But called from another language, that panic closes the handle that holds the collection,** so every later call fails and the records are lost.

## Edits
The collection gives each record an id, starting from 1. Records are edited only through these calls, so no index can be left behind.

| Call | What it does |
|-|-|
| `insert(record)` | Adds a record and returns its id. |
| `replace(id, record)` | Replaces a record, which keeps its id. |
| `update(id, record => …)` | Replaces a record with an edited copy, unless the closure fails. |
| `remove(id)` | Removes a record and returns it, or returns none. |
| `apply(changes)` | Makes a list of `:insert(record)`, `:replace(id, record)` and `:remove(id)` together, and returns the new ids. |

A batch's changes count in order, but only its end result has to be free of clashes.

A clash fails with `Conflict { index, first, second }`. `first` and `second` each have a `record` as the edit would have left it, and its `id`, which is none for a new one. Naming a record that isn't there fails with `Missing { id }`, except in `remove`.

Each collection numbers its own ids. Nothing notices one from another collection of the same record type, which finds or edits whichever record has that number.

## Lookups
A row has an `id` and a `record`. Lookups borrow rows, and copy none.

| Call | What it returns |
|-|-|
| `get(id)`, `size()` | A record or none, and the number of records |
| `by.NAME.get(key)` | The row with that key in a unique index, or none |
| `by.NAME.group(key)` | The range of rows with that key in a grouped index |
| `by.NAME.rows()`, `rows()` | The range of all an index's rows, or of all the collection's by id |

A range is an iterator, in the index's order. Rows that have the same key come in the order of their ids. A range also has these methods.

| Call | What it returns |
|-|-|
| `size()`, `is_empty()`, `first()`, `last()`, `get(n)` | What a list's would, without visiting the other rows |
| `after(key)`, `at_or_after(key)`, `before(key)`, `at_or_before(key)` | A narrower range, going by the index's ordering |
| `with_prefix(a)`, `with_prefix_of_two(a, b)`, `with_prefix_of_three(a, b, c)` | The rows whose compound key begins with those parts |
| `reversed()` | The same rows, last first |
| `with_keys()` | An iterator of `(key, row)`, which also has `size()`, `first()`, `last()` and `get(n)` |
| `groups()` | An iterator of `(key, rows)`: each different key once, with the range of its rows. Where keys tie, it's that of the first of those rows |

## Several keys
In a `MultiUnique` or a `MultiGrouped`, the key function returns a list of any length. An empty one skips the record.

```stet
import you/multiindex { Collection, MultiGrouped, MultiUnique }

data Account { addresses: List<Text>, tags: List<Text> }
data Indexes { address: MultiUnique<Account, Text>, tag: MultiGrouped<Account, Text> }

fn addresses_of(account: Account) -> List<Text> { account.addresses }
fn tags_of(account: Account) -> List<Text> { account.tags }
fn ignoring_case(a: Text, b: Text) -> Bool { a.lower_ascii() < b.lower_ascii() }

fn main() {
  var accounts = Collection<Account, Indexes>.new(Indexes {
    address: MultiUnique.new(addresses_of, ignoring_case),
    tag: MultiGrouped.new(tags_of, ignoring_case),
  })

  _ = accounts.insert(Account { addresses: ["a@x", "b@x"], tags: ["tea", "jam"] })
  _ = accounts.insert(Account { addresses: ["c@x"], tags: ["TEA", "Tea"] })

  // Prints "record 1 and a new record would share a key in the index address".
  _ = accounts.insert(Account { addresses: ["B@x"], tags: [] }) catch e { Console.print("{e}") }

  // Prints "jam: 1" and then "tea: 2".
  for (tag, rows) in accounts.by.tag.rows().groups() { Console.print("{tag}: {rows.size()}") }

  for (address, row) in accounts.by.address.rows().with_keys() {
    Console.print("{address} is account {row.id}'s")
  }
}
```

Keys that tie in one list count once, and the first is kept. The index has a row for each key of each record, in order of key and then id. So a group has a record once, and a wider range has it once for each of its keys there. In a `MultiUnique`, any of a record's keys finds it, and two records clash if they share any.

## Prefixes
To find rows by how their key begins, give the index an ordering for each part, with `TwoParts`, `ThreeParts` or `FourParts`. It compares the parts from left to right.

```stet
import you/multiindex { Collection, Grouped, ThreeParts, ascending, descending }

data Task { org: Text, due: Int, priority: Int }
data Indexes { agenda: Grouped<Task, (Text, Int, Int), ThreeParts<Text, Int, Int>> }

fn agenda_key(task: Task) -> (Text, Int, Int) { (task.org, task.due, task.priority) }
fn ignoring_case(a: Text, b: Text) -> Bool { a.lower_ascii() < b.lower_ascii() }

fn main() {
  var tasks = Collection<Task, Indexes>.new(Indexes {
    agenda: Grouped.compound(agenda_key, ThreeParts(ignoring_case, ascending, descending)),
  })

  _ = tasks.insert(Task { org: "Acme", due: 12, priority: 1 })
  _ = tasks.insert(Task { org: "Acme", due: 12, priority: 5 })
  _ = tasks.insert(Task { org: "Acme", due: 30, priority: 2 })

  agenda = tasks.by.agenda.rows()
  Console.print("Acme has {agenda.with_prefix("acme").size()} tasks")

  // Prints task 2 and then task 1.
  for row in agenda.with_prefix_of_two("acme", 12) { Console.print("task {row.id} is due") }
}
```

A prefix has the first part, or the first few, up to all but the last. Each is matched whole, by its own ordering. It combines with bounds, `reversed` and other prefixes in any order. To find rows by a later part, give that part an index of its own. To find texts by how they begin, use two bounds.

An index that's made by `new` or `partial` has one ordering of its whole key, even if that's a tuple or the ordering is `pairwise`. It has every other lookup, but a prefix on it doesn't compile.

A compound index's ranges have its three type arguments, as in `Range<Task, (Text, Int, Int), ThreeParts<Text, Int, Int>>`. A function that takes any range is written `fn f<K: Owned, P: Owned>(range: Range<Task, K, P>)`. To take a prefix there, ask for `P: TwoOrMoreParts<K>`, and the prefix is a `P.First`.

## Saving and loading
`save()` returns a `Saved { rows, next_id }`, which is plain data: a copy of each record with its id, and the id that the next record would get. `load(saved, indexes)` makes a collection of the same records under the same ids.

```stet
import json { Json }
import you/multiindex { Collection, Saved, Unique, ascending }

data Account is Json { email: Text }
data Indexes { email: Unique<Account, Text> }
type Accounts = Collection<Account, Indexes>

fn email_of(account: Account) -> Text { account.email }
fn indexes() -> Indexes { Indexes { email: Unique.new(email_of, ascending) } }

fn main() {
  var accounts = Accounts.new(indexes())
  ann = accounts.insert(Account { email: "ann@x" })
  _ = accounts.insert(Account { email: "bo@x" })
  _ = accounts.remove(ann)

  // Prints {"rows":[{"id":2,"record":{"email":"bo@x"}}],"next_id":3}
  text = json.encode(accounts.save())
  Console.print(text)

  // Prints "bo@x is still account 2" and then "cy@x is account 3".
  var loaded = Accounts.load(json.decode_saved<Saved<Account>>(text), indexes())
  if loaded.by.email.get("bo@x") is some(row) { Console.print("bo@x is still account {row.id}") }
  cy = loaded.insert(Account { email: "cy@x" })
  Console.print("cy@x is account {cy}")
}
```

A `Saved` can be written as JSON whenever its records can. On its own, it then counts as one of your saved types, so run `stet accept` before a release. Inside a record of yours, it needs one more line (see Several collections in one file). Other records can be saved and loaded as a value.

Read it with `json.decode_saved`, which refuses a name that it doesn't know, at any depth. `json.decode` would skip a misspelled `next_id`, or a record's field that the next save would then erase. So when you drop a field from a record, list it in the record's line for JSON, as in `removed = ["phone"]`.

The indexes may differ from those at saving, and the rows may be in any order. Data loads only if its `next_id` is above every record's id, and one that's left out counts as 1. New ids count on from it, so none is that of a record that was removed before saving.

That has a limit: a next id that's lowered or lost can't be noticed if it's still above every id. If accounts 1 and 2 were made and 2 was removed, data whose `next_id` was lowered from 3 to 2 loads, and id 2 is given out again. So does data that has no rows and has lost its `next_id`.

| Loading fails with | When |
|-|-|
| `BadId { id, reason }` | An id is `:repeated`, `:below_one`, or `:too_high` because it isn't below `next_id`. It names the lowest bad id, and comes before any conflict |
| `Conflict { index, first, second }` | Two records clash in a unique index. It has both saved ids, the lower one first |

If an id is too high, restore `next_id` from a backup, or raise it above every id that was ever given out, and not just those that are left. A next id at or near the largest Int loads, but once the ids run out an insert panics, before it has changed anything.

### Several collections in one file
Put each `Saved` in a record of your own, and **write `is_saved = true` in that record's line for JSON**, from your first release on. Here a later release has changed its prices from dollars to cents.

```stet
import json { Json }
import you/multiindex { Collection, Saved, Unique, ascending }

data Account is Json { email: Text }
data Price { item: Text, amount: Int }  // It's in cents.

// This is Price as the first release had it, in dollars.
data PriceV1 is Json { item: Text, amount: u32 }

Price is Json {
  version = 2
  fn upgrade(take earlier: PriceV1) -> Price {
    Price { item: earlier.item, amount: Int(earlier.amount) * 100 }
  }
}

// This is the whole file. Without `is_saved`, the upgrade wouldn't run.
data SavedShop { accounts: Saved<Account>, prices: Saved<Price> }
SavedShop is Json { is_saved = true }

data AccountIndexes { email: Unique<Account, Text> }
data PriceIndexes { item: Unique<Price, Text> }
type Accounts = Collection<Account, AccountIndexes>
type Prices = Collection<Price, PriceIndexes>
type Shop { accounts: Accounts, prices: Prices }

fn email_of(account: Account) -> Text { account.email }
fn item_of(price: Price) -> Text { price.item }
fn account_indexes() -> AccountIndexes { AccountIndexes { email: Unique.new(email_of, ascending) } }
fn price_indexes() -> PriceIndexes { PriceIndexes { item: Unique.new(item_of, ascending) } }

fn Shop.to_json(self) -> Text {
  json.encode(SavedShop { accounts: @accounts.save(), prices: @prices.save() })
}

// A function can't fail with both a Conflict<Account> and a Conflict<Price>, so each becomes this.
data BadShop { problem: Text }

fn Shop.from_json(text: Str) -> Shop {
  saved = json.decode_saved<SavedShop>(text)
  accounts = Accounts.load(saved.accounts, account_indexes()) catch e {
    fail BadShop { problem: "in the accounts, {e}" }
  }

  prices = Prices.load(saved.prices, price_indexes()) catch e {
    fail BadShop { problem: "in the prices, {e}" }
  }

  Shop { accounts, prices }
}

fn main() {
  // The first release wrote this. A real program would use `io.read` and `io.save`.
  text = `{"accounts":{"rows":[{"id":1,"record":{"email":"ann@x"}}],"next_id":2},`
    + `"prices":{"rows":[{"id":1,"record":{"item":"tea","amount":3}}],"next_id":2}}`

  // Prints "price 1 is 300 cents".
  shop = Shop.from_json(text)
  for row in shop.prices.rows() { Console.print("price {row.id} is {row.record.amount} cents") }

  // The price is now written with "stet_version":2, so it won't be upgraded twice.
  Console.print(shop.to_json())
}
```

It's the outermost record that decides whether Stet reads and writes versions. If that one doesn't say `is_saved`, the `Saved` inside it doesn't help, and nor does `json.decode_saved`. No upgrade runs, so 3 dollars loads as 3 cents, and no version is written. The compiler lets that pass if the program also reads a `Saved<Price>` on its own somewhere.

If you've released without the line, add it before any record gets a new version, and your files load as they are. If a file was saved without it by a release that had the new version, its prices have no version, and would be multiplied again. Put `"stet_version":2` in each of those that's already in cents, before a release that has the line reads it.

## Cost
Each index is a balanced tree, and they all share one copy of each record. Editing a record takes logarithmic time for each of its old and new keys in each index. So does a lookup, however many rows it finds, each row that's read from a range, and each step from one key to the next. Saving takes logarithmic time for each record, and loading for each key. Copying a collection takes linear time (see Copies).

These rough times for each record are from test/large.stet, which has three indexes and visits the records in random order.

| Records | Insert | Look up | Update | Remove | Save | Load |
|-:|-:|-:|-:|-:|-:|-:|
| 1,000 | 2 µs | 0.3 µs | 3 µs | 2 µs | 0.05 µs | 1 µs |
| 1,000,000 | 5 µs | 2 µs | 14 µs | 12 µs | 0.2 µs | 5 µs |

The package goes through your record of indexes with Stet's *parts*, which are still experimental.

### Copies
**A copy of a collection takes linear time and memory.** It shares the records, but copies every index, with all of its keys. With one index of emails, that's about 0.1 ms at 1,000 records, 20 ms at 100,000 and 200 ms at a million. So edits are only logarithmic if nothing copies the collection for each one. Stet makes a copy, without being asked, in these places:

- **In every `shared_state.change`,** which works on a draft of the state. That's so even if the change doesn't touch the collection. If the collection is a row of a `Table`, it's copied by each change that edits that row.
- When you store a collection and go on using the original: in a `var`, a record, a list or a `take` parameter. That goes for its `by` too, so give `new` and `load` fresh indexes.
- When a function or a port's operation returns a collection that it doesn't own, such as a field of `self`.
- In `Frozen.edit_value`, if another `Frozen` shares the collection.

Passing a collection as a plain or an `edit` parameter copies nothing. `stet check FILE NAME --copies` shows where a function copies.

### Sharing a collection between cores
Keep it behind a `locked port`, and not in `shared_state`. Its methods edit the collection in place, in logarithmic time. They need no draft, since an edit or a batch that's refused changes nothing.

```stet
import cores
import you/multiindex { Collection, Id, Unique, ascending }

data Account { email: Text }
data Indexes { email: Unique<Account, Text> }
type Accounts = Collection<Account, Indexes>

fn email_of(account: Account) -> Text { account.email }
fn indexes() -> Indexes { Indexes { email: Unique.new(email_of, ascending) } }

type Directory { accounts: Accounts }

// Returns none if the email is taken.
fn Directory.sign_up(edit self, take account: Account) -> Id<Account>? {
  @accounts.insert(account) catch _ { none }
}

// This returns a copy of one record, and never the collection.
fn Directory.find(self, email: Text) -> Account? { @accounts.by.email.get(email)?.record }
fn Directory.size(self) -> Size { @accounts.size() }

// Each call holds the lock from start to finish.
locked port Members = Directory { sign_up, find, size }

fn main() {
  // The `with` goes around `cores.each`, or each core would have a collection of its own.
  with Members = Directory { accounts: Accounts.new(indexes()) } {
    // A server would call `http.serve` here, and its handlers would call Members.
    cores.each(2, _ => {
      for n in 0..5000 { _ = Members.sign_up(Account { email: "{n}@x" }) }
    })

    // Prints "5000 accounts", since each email went in once.
    Console.print("{Members.size()} accounts")
  }
}
```

Another core can run between two calls, so test and edit in one method. Unlike `shared_state`, a method that fails doesn't undo its earlier edits, so make those that belong together with one `apply`. And a panic in a method that edits ends the whole process, and not just the request, so your key functions and orderings mustn't panic on any record.

## What's proved and what's only tested
Stet proves generic code only for the types that it's given, so the rules are proved for four sample collections and not for yours. The proofs cover calls that return without a panic.

| Sample | File | Its indexes |
|-|-|-|
| Accounts | proved.stet | A partial unique index of case-blind emails, a grouped index, and a unique index with a key of two parts |
| Prefixes | proved_prefixes.stet | Keys of three and four parts, to cover each length of prefix |
| Several keys | proved_several_keys.stet | Case-blind unique addresses, and grouped clubs |
| Floats | proved_floats.stet | Both orderings of floats, for both sizes |

Below, a rule is proved for the accounts unless another sample is named. The other three are edited only by batches. Code that never looks at a record is proved with plain integers as the records. That goes for a tree's depth, for reading keys, and for the rule that a loop visits just the rows in its range.

That the rules hold for other records, keys and orderings, and that calls don't panic, is only tested. tests/model.tests, tests/several_keys_model.tests, tests/narrowing.tests and tests/parts.tests each compare a collection with a plain list, and tests/crowd.tests does so with thousands of records.

### The indexes agree with the records
**Proved.** After every edit, each index has exactly the records that have a key in it, and no two records share a key in a unique index. With floats, that's so whatever the keys are. With several keys, an index has exactly one row for each different key of each record, under the first of any that tie, and no two records share any key in a unique index.

**Only tested.** Single edits with several keys are only tested (tests/several_keys_model.tests), and so is a record that has 100,000 keys (tests/large.tests). So are the rules that ids start at 1 and that a collection made from used indexes is empty.

### A lookup finds what a scan would
**Proved.**
- A lookup by id, key, group, bound or prefix finds just what a scan would. Rows come in the index's order and then by id, or the opposite once reversed. A bound or a prefix keeps its range's other bounds and its direction. The longer prefixes are proved for their own sample.
- With several keys, a lookup by key or group finds just what a scan would, and a grouped index's rows come in order of key and then id.
- With floats, a lookup by key or group, or of the values that are at least a given one, finds just what a scan would, with NaN as the highest value.
- A step of `groups()` gives the next row's key, and just the rows left that tie with it. No row is skipped, repeated or moved. A step of `with_keys()` gives the next row, with the key that it's under.

**Only tested.**
- With several keys, compound keys, bounds and prefixes are only tested (tests/several_keys.tests).
- With floats, the other bounds, the order of rows, compound keys and several keys are only tested (tests/floats.tests).
- `groups()` and `with_keys()` start with the range that they're called on (tests/narrowing.tests, tests/ranges.tests).
- An ordering is given only values from keys and lookups (tests/prefixes.tests).

### An edit does just what it says, or nothing
**Proved.**
- An edit or a batch that fails changes nothing, with several keys too.
- A batch that's accepted stores its end result, which is what making its changes one by one would leave, and returns the new ids. `insert`, `replace` and `remove` change just the one record, as asked.
- `update` changes no other record. That it stores what its closure made is proved for one closure, which moves a desk and may fail.
- A removed record's id never finds another.

**Only tested.** A key function that panics does so before anything has changed, in each kind of index. So does an insert once the ids run out (multiindex.tests).

### An edit is refused only for a real reason
**Proved.**
- A batch fails with `Missing` exactly when a change names a record that's not there when its turn comes. It names the first such id.
- Any other batch fails with a `Conflict` exactly when two records in its end result would clash, so two records can always swap. With several keys, that's exactly when two would share any key.
- `insert` and `replace` are refused on the same terms. When `update` is refused is proved for the one closure above.
- A `Conflict` names the first index that has a clash, and two different records that clash in it, as the edit would have left them. After `insert`, `replace` or `update`, the edited record is `second`.

**Only tested.** Which of a batch's two records comes first in a `Conflict` is only tested (tests/model.tests). So are the order of a conflict's records with several keys (tests/several_keys.tests), and the wording of messages.

### What was saved loads as it was, and bad data is refused
**Proved.**
- A `Saved` that hasn't been edited always loads under the same indexes, as exactly the same records under the same ids, with several keys too. A record that was removed before saving still never has its id given to another.
- Any data that loads has a next id above all its records' ids, and gives just those records, under their ids. No new record gets an id below that next id.
- The rules above hold of a loaded collection, with several keys too.
- The step inside `load` that checks the data fails with `BadId` exactly when the data has a bad id, and names one. Otherwise it fails with a `Conflict` exactly when two records clash, and names two that do by their saved ids.

**Only tested.**
- `load` itself refuses just the same data in the same way, doesn't panic, names the lowest bad id, and puts the lower id first in a conflict (tests/saving.tests, tests/model.tests).
- Saved data comes back from JSON, and loads under other indexes or with records that have no JSON form (tests/saving.tests).
- The examples of saving refuse a name that they don't know, and a file of several collections is upgraded just once (test/readme.py).
- A program that recorded its saved types with an earlier version has nothing to confirm (test/recorded_types.py).

### Calls take logarithmic time
**Proved.** Every tree stays balanced, so its depth is at most 2.41 × log₂(size + 1).

**Only tested.**
- Edits and lookups take logarithmic time, with one key or several. So does each length of prefix, whichever parts vary, each step from key to key, and saving and loading for each key. test/work.py counts their work at 128 records and at 16,384, and lets it grow 2.5 times. test/large.stet also times saving and loading.
- Two cores that share a million accounts as shown above add each email once, and make 10,000 inserts in under a second (test/readme.py).

### Mistakes are caught
**Checked at run time.** An ordering that says a key comes before itself panics. Nothing checks that your ordering is consistent in other ways.

**Only tested.** The compiler refuses a key function that uses a port, a key or a prefix of the wrong type, `ascending` on a float, a prefix on an ordering of the whole key, and an edit that bypasses the indexes (test/misuse.sh).

### Proving the rules for your own types
Start from the sample that's closest to your collection. Copy its file into your project, change `./multiindex` in its imports to `you/multiindex`, and use it from your main program. `stet prove --thorough` then proves all of it in a few minutes. The terms and lemmas that your own claims can name are in public_terms.stet.

## Working on the package
`stet prove --thorough` checks the proofs, and `stet test --scripts` runs the tests, including the examples on this page. The scripts that end in .py need Python 3.

After changing a claim or a proof, also run slow/samples.py, which takes about 12 minutes. It proves each sample in a new project, both as it is now and as users copied it earlier, so it needs this repository's history. NOTES.md lists the rules that every change has to keep.
