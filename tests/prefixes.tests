// Lookups by prefix, on rows that are chosen to mislead them.

import multiindex { Collection, Grouped, Range, TwoParts, ascending }

data ByKey<K: Owned, P: Owned> { key: Grouped<K, K, P> }

fn itself<K: Owned + Copy>(key: K) -> K { key }

// Returns a collection whose records are their own keys, with ids from 1.
fn stored<K: Owned + Copy, P: Owned>(
  take index: Grouped<K, K, P>,
  keys: [K],
) -> Collection<K, ByKey<K, P>> {
  var records = Collection<K, ByKey<K, P>>.new(ByKey { key: index })
  for key in keys { _ = records.insert(key) }
  records
}

fn ids<K: Owned, P: Owned>(range: Range<K, K, P>) -> List<Int> { range.map(row => Int(row.id)) }

fn one_to_forty() -> List<Int> { List.filled_by(40, n => n + 1) }

// A worker and a day.
type Shift = (Int, Int)

fn shifts() -> List<Shift> {
  one_to_forty().map(day => (if day == 20 { 8 } else { 7 }, day))
}

fn day_first(a: Shift, b: Shift) -> Bool { (a.1, a.0) < (b.1, b.0) }

test "a worker's shifts leave out another's in their midst" {
  rota = stored(
    Grouped<Shift, Shift, TwoParts<Int, Int>>.compound(itself, TwoParts(ascending, ascending)),
    shifts(),
  )
  all = rota.by.key.rows()
  expect all.with_prefix(7).map(row => row.record.1) == one_to_forty().filter(day => day != 20)
  expect all.with_prefix(8).map(row => row.record.1) == [20]
  expect all.with_prefix(9).is_empty()
}

// test/misuse.sh shows that a prefix doesn't compile here.
test "an index with an ordering of the whole key keeps its other lookups" {
  rota = stored(Grouped<Shift, Shift>.new(itself, day_first), shifts())
  expect ids(rota.by.key.group((8, 20))) == [20]
  expect ids(rota.by.key.rows().after((7, 19)).before((7, 22))) == [20, 21]
}

// A name and a version.
type File = (Text, Int)

fn files() -> List<File> {
  one_to_forty().map(n => ("{n.zero_pad(2)}.{if n == 7 { "png" } else { "txt" }}", n))
}

test "a file is found only if its name matches" {
  folder = stored(
    Grouped<File, File, TwoParts<Text, Int>>.compound(itself, TwoParts(ascending, ascending)),
    files(),
  )
  expect folder.by.key.rows().with_prefix("07.png").map(row => row.record.1) == [7]
  expect folder.by.key.rows().with_prefix(each("07", "07.txt", "")).is_empty()
}
