# multiindex
A Stet package that keeps records under any number of typed indexes, so that they can be found by key, range or group. An edit or a batch either updates every index, or changes nothing and names the index and the records that clash.

Add it with `stet add PATH/TO/THIS/FOLDER you/multiindex`.

```stet
import you/multiindex { Collection, Grouped, Unique, ascending }

data Piece { owner: Text, square: Int? }  // A captured piece has no square.

// Each field is an index. Its name is the one that lookups and conflicts use.
data Indexes { square: Unique<Piece, Int>, owner: Grouped<Piece, Text> }

fn square_of(piece: Piece) -> Int? { piece.square }
fn owner_of(piece: Piece) -> Text { piece.owner }

fn main() {
  var board = Collection<Piece, Indexes>.new(Indexes {
    square: Unique.partial(square_of, ascending),
    owner: Grouped.new(owner_of, ascending),
  })

  king = board.insert(Piece { owner: "white", square: 4 })
  rook = board.insert(Piece { owner: "white", square: 7 })

  // Prints "record 2 and record 1 would share a key in the index square".
  board.update(king, piece => piece.square = 7) catch problem { Console.print("{problem}") }

  // A batch is judged by its end result, so the two can swap.
  _ = board.apply([
    :replace(king, Piece { owner: "white", square: 7 }),
    :replace(rook, Piece { owner: "white", square: 4 }),
  ])

  if board.by.square.get(7) is some(row) { Console.print("piece {row.id} is on square 7") }
  for row in board.by.owner.group("white") { Console.print("white has piece {row.id}") }
}
```

demo/main.stet is a longer program, with case-blind emails and a compound index. Build it with `stet build demo/main.stet -o tmp/demo`, and run `tmp/demo`.

## Indexes
| Kind | How to make it |
|-|-|
| Unique | `Unique.new(key_of, ordering)` |
| Grouped | `Grouped.new(key_of, ordering)` |
| Partial | `Unique.partial` or `Grouped.partial`, with a key function that returns none to skip a record |
| Compound | Any of those, with a tuple for a key |

Key functions and orderings are named functions, which the index stores. The compiler keeps them from using ports, so they always give the same answer for the same record. It also rejects a key of the wrong type, and an index of another record type.

An ordering is `ascending`, `descending`, `pairwise(_, _, first, second)` for a pair, or your own `fn(K, K) -> Bool`. Yours has to act as `<` does, as for a sort, and must not panic on any key that its type allows. `with_prefix` gives it keys that are mixed from several rows' parts, so if one part depends on another, say so in a `where` on the key's type. Two keys count as the same if neither comes before the other. One that says a key comes before itself panics at the first insert, but other faults, such as comparing floats that may be NaN, can give wrong answers.

## Edits
| Call | What it does |
|-|-|
| `insert(record)` | Adds a record and returns its id. |
| `replace(id, record)` | Replaces a record, which keeps its id. |
| `update(id, record => …)` | Replaces a record with an edited copy, unless the closure fails. |
| `remove(id)` | Removes a record and returns it, or returns none. |
| `apply(changes)` | Makes a list of `:insert(record)`, `:replace(id, record)` and `:remove(id)` together, and returns the new ids. |

A clash fails with `Conflict { index, first, second }`. `first` and `second` each have a `record` as the edit would have left it, and its `id`, which is none for a new one. Naming a record that isn't there fails with `Missing { id }`, except in `remove`.

Each collection numbers its own ids. Nothing notices one from another collection of the same record type, which finds or edits whichever record has that number.

## Lookups
A row has an `id` and a `record`. Lookups borrow rows, and copy none.

| Call | What it returns |
|-|-|
| `get(id)`, `size()` | A record or none, and the number of records |
| `by.NAME.get(key)` | The row with that key in a unique index, or none |
| `by.NAME.group(key)` | The range of rows with that key in a grouped index |
| `by.NAME.rows()`, `rows()` | The range of all an index's rows, or of all the collection's by id |

A range is an iterator, in the index's order. It also has these:

| Call | What it returns |
|-|-|
| `size()`, `is_empty()`, `first()`, `last()`, `get(n)` | What a list's would, without visiting the other rows |
| `after(key)`, `at_or_after(key)`, `before(key)`, `at_or_before(key)` | A narrower range, going by the index's ordering |
| `with_prefix(key => ("red", key.1))` | The rows whose compound key begins with "red" |
| `reversed()` | The same rows, last first |

`with_prefix` has to fill in the parts that the ordering compares first, or the matches needn't be consecutive. Any other call, such as `key => (key.0, 3)`, panics unless it happens to find just what a scan would. To find rows by a later part, give that part an index of its own.

A key's parts are the fields of a tuple or a `data` record, going into nested ones and through refined types. Anything else, such as a text, an array or a record with private fields, is one part.

That check is complete if the key is all one part. It's also complete if the parts are compared from left to right, as by `ascending`, `descending` and `pairwise`, and the closure overwrites whole parts with fixed values. Otherwise it only tries a few rows, and can miss the mistake and return wrong rows. It makes copies of keys, so code that's generic in its key has to say `K: KeyParts`.

## Cost
Each index is a balanced tree, and they all share one copy of each record. Editing a record takes logarithmic time for each index. So does a lookup, and each row that's read from a range.

The exception is `with_prefix`. It looks at six rows to learn which parts were filled in, and tries rows one by one where those can't tell it:

- If the key is all one part, it tries the whole index. To find texts by how they begin, use two bounds.
- If the key has three or more parts, the six may agree on a later one, such as a flag. It may then try each row that it found, or the whole index if a part after that one was filled in.
- If it fills in a part but not an earlier one, and the key's `where` keeps the two from being mixed, it tries the whole index.

Finding keys of two parts by their first always takes logarithmic time.

These rough times are from test/large.stet, which has three indexes and visits the records in random order.

| Records | Insert | Look up | Update | Remove |
|-:|-:|-:|-:|-:|
| 1,000 | 2 µs | 0.3 µs | 3 µs | 2 µs |
| 1,000,000 | 5 µs | 2 µs | 14 µs | 12 µs |

The package goes through your record of indexes with Stet's *parts*, which are still experimental.

## What's proved
Stet proves generic code for the types that it's given. These are proved for the sample collection in proved.stet, and for calls that return without a panic. The sample has a partial unique index of case-blind emails, a grouped index, and a second unique index with a compound key. That file also shows how to prove them for your own types.

- After every edit, each index has exactly the records that have a key in it, and no two records share a key in a unique index.
- A lookup by id, key, group, bound or prefix finds just what a scan would. Rows come in the index's order and then by id, or the opposite once reversed. A bound or a prefix keeps its range's other bounds and its direction. For `with_prefix`, that's proved of closures that fill in the sample key's first part. Refusing one that isn't a prefix is only tested.
- A batch is judged by its end result, which is what making its changes one by one would leave. It fails with `Missing` exactly when a change names a record that's not there at that point, and names the first such id. Otherwise it fails with a `Conflict` exactly when two records in the end result would clash, and otherwise it stores that result and returns the new ids. So two records can always swap.
- `insert` and `replace` are refused on the same terms. They and `remove` change just the one record, as asked.
- `update` changes no other record. That it stores what its closure made, and when it's refused, are proved for one closure, which moves a desk and may fail.
- A `Conflict` names the first index that has a clash, and two different records that clash in it, as the edit would have left them. After `insert`, `replace` or `update`, the edited record is `second`.
- An edit or a batch that fails changes nothing, and a removed record's id never finds another.
- Every tree stays balanced, so its depth is at most 2.41 × log₂(size + 1).

The depth, and that a loop visits just the rows that a range includes, are proved for records that are plain integers, since that code never looks at a record.

## What's checked at run time
An ordering that says a key comes before itself panics, and so does a `with_prefix` that's seen not to be a prefix. Nothing checks that your ordering is consistent in other ways.

## What's only tested
| What | Where |
|-|-|
| Edits and lookups take logarithmic time. Their work is counted at 128 records and at 16,384, and may grow 2.5 times | test/work.py |
| Calls don't panic, and the rules hold for other records, keys and orderings | tests/model.tests, tests/narrowing.tests, and with thousands of records tests/crowd.tests, which each compare with a list |
| Which of a batch's two records comes first in a `Conflict` | tests/model.tests |
| A `with_prefix` on later parts panics or gives a scan's rows, for tuples, records and keys of one part | multiindex.tests |
| A key function that panics does so before anything has changed | multiindex.tests |
| Ids start at 1, a collection made from used indexes is empty, and the wording of messages | The example tests |
| The compiler refuses a key function that uses a port, a key of the wrong type, and an edit that bypasses the indexes | test/misuse.sh |

`stet test --scripts` runs them all. test/work.py needs Python 3.
