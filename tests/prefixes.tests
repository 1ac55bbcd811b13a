// Lookups by prefix, on rows that are chosen to mislead them.

import multiindex { Collection, Grouped, Range, ascending }

data ByKey<K: Owned, P: Owned> { key: Grouped<K, K, P> }

fn itself<K: Owned + Copy>(key: K) -> K { key }

// Returns a collection whose records are their own keys, with ids from 1.
fn stored<K: Owned + Copy, P: Owned>(
  take index: Grouped<K, K, P>,
  keys: [K],
) -> Collection<K, ByKey<K, P>> {
  var records = Collection<K, ByKey<K, P>>.new(ByKey { key: index })
  for key in keys { _ = records.insert(key) }
  records
}

fn one_to_forty() -> List<Int> { List.filled_by(40, n => n + 1) }

// Each is a worker and a day.
fn shifts() -> List<(Int, Int)> {
  one_to_forty().map(day => (if day == 20 { 8 } else { 7 }, day))
}

fn day_first(a: (Int, Int), b: (Int, Int)) -> Bool { (a.1, a.0) < (b.1, b.0) }

test "a worker's shifts leave out another's in their midst" {
  rota = stored(Grouped<(Int, Int), (Int, Int)>.new(itself, day_first), shifts())
  expect rota.by.key.rows().with_prefix(key => (7, key.1)).size() == 39
}

// Each is a name and a version.
fn files() -> List<(Text, Int)> {
  one_to_forty().map(n => ("{n.zero_pad(2)}.{if n == 7 { "png" } else { "txt" }}", n))
}

test "a file is found only if its name matches" {
  folder = stored(Grouped<(Text, Int), (Text, Int)>.new(itself, ascending), files())
  expect folder.by.key.rows().with_prefix(key => (key.0.replace(".png", ".txt"), key.1)).size()
    == 39
}
