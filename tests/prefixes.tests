// Examples of lookups by prefix. parts.tests and narrowing.tests compare generated ones with a
// scan.

import multiindex {
  Collection, Conflict, FourParts, Grouped, Id, Range, ThreeParts, TwoParts, Unique,
}
import multiindex { ascending, descending }
import ./helpers { ids, ignoring_case, itself }

data ByKey<K: Owned, P: Owned> { key: Grouped<K, K, P> }

// Returns a collection whose records are their own keys, with ids from 1.
fn stored<K: Owned + Copy, P: Owned>(
  take index: Grouped<K, K, P>,
  keys: [K],
) -> Collection<K, ByKey<K, P>> {
  var records = Collection<K, ByKey<K, P>>.new(ByKey { key: index })
  for key in keys { _ = records.insert(key) }
  records
}

fn one_to_forty() -> List<Int> { List.filled_by(40, n => n + 1) }

// A worker and a day.
type Shift = (Int, Int)

fn shifts() -> List<Shift> {
  one_to_forty().map(day => (if day == 20 { 8 } else { 7 }, day))
}

fn day_first(a: Shift, b: Shift) -> Bool { (a.1, a.0) < (b.1, b.0) }

test "a worker's shifts leave out another's in their midst" {
  rota = stored(
    Grouped<Shift, Shift, TwoParts<Int, Int>>.compound(itself, TwoParts(ascending, ascending)),
    shifts(),
  )
  all = rota.by.key.rows()
  expect all.with_prefix(7).map(row => row.record.1) == one_to_forty().filter(day => day != 20)
  expect all.with_prefix(8).map(row => row.record.1) == [20]
  expect all.with_prefix(9).is_empty()
}

// test/misuse.sh shows that a prefix doesn't compile here.
test "an index with an ordering of the whole key keeps its other lookups" {
  rota = stored(Grouped<Shift, Shift>.new(itself, day_first), shifts())
  expect ids(rota.by.key.group((8, 20))) == [20]
  expect ids(rota.by.key.rows().after((7, 19)).before((7, 22))) == [20, 21]
}

// A name and a version.
type File = (Text, Int)

fn files() -> List<File> {
  one_to_forty().map(n => ("{n.zero_pad(2)}.{if n == 7 { "png" } else { "txt" }}", n))
}

test "a file is found only if its name matches" {
  folder = stored(
    Grouped<File, File, TwoParts<Text, Int>>.compound(itself, TwoParts(ascending, ascending)),
    files(),
  )
  expect folder.by.key.rows().with_prefix("07.png").map(row => row.record.1) == [7]
  expect folder.by.key.rows().with_prefix(each("07", "07.txt", "")).is_empty()
}

// A team and its points.
type Score = (Text, Int)

test "a prefix matches by its part's ordering, and combines with other steps in any order" {
  best = each(9, Int.max_value())
  scores = stored(
    Grouped<Score, Score, TwoParts<Text, Int>>.compound(
      itself,
      TwoParts(ignoring_case, descending),
    ),
    [("Red", 5), ("blue", 9), ("RED", best), ("red", 5)],
  )

  all = scores.by.key.rows()
  red = all.with_prefix("rEd")
  expect ids(red) == [3, 1, 4]
  expect ids(red.reversed()) == [4, 1, 3] and ids(all.reversed().with_prefix("rEd")) == [4, 1, 3]
  expect ids(red.after(("red", best))) == [1, 4]
  expect ids(all.after(("red", best)).with_prefix("rEd")) == [1, 4]
  expect ids(all.before(("red", 5)).with_prefix("rEd")) == [3]
  expect red.after(("red", best)).with_prefix("blue").is_empty()
  expect all.before(("blue", 0)).with_prefix("rEd").is_empty()
  expect all.with_prefix(each("", "green", "z")).is_empty()
  expect ids(scores.by.key.group(("RED", 5)).with_prefix("red")) == [1, 4]
}

type Place = (Int, Int, Int)

data Person { place: Place, is_active: Bool = true }
data ByPlace { place: Unique<Person, Place, ThreeParts<Int, Int, Int>> }

fn active_place(person: Person) -> Place? {
  if person.is_active { person.place } else { none }
}

test "a prefix of a partial unique index follows the edits that are accepted" {
  var people = Collection<Person, ByPlace>.new(ByPlace {
    place: Unique.partial_compound(active_place, ThreeParts(ascending, ascending, ascending)),
  })

  for place in [(1, 1, 1), (1, 1, 2), (1, 2, 1)] { _ = people.insert(Person { place }) }
  idle = people.insert(Person { place: (1, 1, 1), is_active: false })
  expect ids(people.by.place.rows().with_prefix_of_two(1, 1)) == [1, 2]

  expect people.update(idle, person => person.is_active = true) fails Conflict(conflict)
    and conflict.first.id == Id<Person>(1)
    and conflict.second.id == Id<Person>(4)
  expect ids(people.by.place.rows().with_prefix_of_two(1, 1)) == [1, 2]

  _ = people.apply([
    :replace(Id(2), Person { place: (1, 2, 1) }),
    :replace(Id(3), Person { place: (1, 1, 2) }),
  ])
  expect ids(people.by.place.rows().with_prefix_of_two(1, 1)) == [1, 3]
  expect ids(people.by.place.rows().with_prefix(1)) == [1, 3, 2]
}

type Four = (Int, Int, Int, Int)

test "a key of four parts has prefixes of one, two and three" {
  index = Grouped<Four, Four, FourParts<Int, Int, Int, Int>>.compound(
    itself,
    FourParts(ascending, ascending, descending, ascending),
  )

  empty = stored(index, [])
  expect empty.by.key.rows().with_prefix(1).is_empty()
  expect empty.by.key.rows().with_prefix_of_two(1, 1).is_empty()
  expect empty.by.key.rows().with_prefix_of_three(1, 1, 2).is_empty()

  numbers = stored(index, [(1, 1, 1, 1), (1, 1, 2, 2), (1, 1, 2, 1), (1, 2, 2, 1)])
  all = numbers.by.key.rows()
  expect ids(all.with_prefix(1)) == [3, 2, 1, 4]
  expect ids(all.with_prefix_of_two(1, 1)) == [3, 2, 1]
  expect ids(all.with_prefix_of_three(1, 1, 2)) == [3, 2]
}

type Nested = ((Int, Int), Int?, Text)

fn none_first(a: Int?, b: Int?) -> Bool {
  b is some(later) and (a is none or a is some(earlier) and earlier < later)
}

test "a part that's a tuple or an optional is matched whole" {
  index = Grouped<Nested, Nested, ThreeParts<(Int, Int), Int?, Text>>.compound(
    itself,
    ThreeParts(ascending, none_first, ascending),
  )

  nested = stored(index, [((1, 1), 5, "a"), ((1, 2), none, "b"), ((1, 1), none, "c")])
  expect ids(nested.by.key.rows().with_prefix((1, 1))) == [3, 1]
  expect ids(nested.by.key.rows().with_prefix_of_two((1, 1), none)) == [3]
}

// It panics on any number but those that are given.
fn only_among(a: Int, b: Int, known: [Int]) -> Bool {
  if not known.has(a) or not known.has(b) { panic("an ordering was given a value from elsewhere") }
  a < b
}

test "an ordering is given only its own part of a key or of the prefix" {
  index = Grouped<Place, Place, ThreeParts<Int, Int, Int>>.compound(
    itself,
    ThreeParts(only_among(_, _, [1, 2, 3]), only_among(_, _, [4, 5, 6]), only_among(_, _, [7])),
  )

  places = stored(index, [(1, 4, 7), (1, 6, 7), (3, 4, 7), (3, 6, 7)])
  (a, b) = (each(1, 2, 3), each(4, 5, 6))
  expect places.by.key.rows().with_prefix_of_two(a, b).size()
    == if a == 2 or b == 5 { 0 } else { 1 }
}
