// Narrows, reverses and reads a range in any order, and does the same to a list by filtering it.

import multiindex { Collection, Grouped, Id, Range, ThreeParts, ascending, descending }
import ./helpers { by_halves, itself }

// A stored number is from 1 to 4, so a bound can also be outside them all.
type Stored = Int where 1 <= it <= 4
type Number = Int where 0 <= it <= 5
type Bound = (Number, Number, Bool)
type Key = (Int, Int, Bool)
type Parts = ThreeParts<Int, Int, Bool>

data Indexes { key: Grouped<Key, Key, Parts> }

// A key's place in the index's order.
fn rank(key: Key) -> Int {
  key.0 / 2 * 100 - key.1 * 10 + if key.2 { 1 } else { 0 }
}

type Step =
  | after(Bound)
  | at_or_after(Bound)
  | before(Bound)
  | at_or_before(Bound)
  | first_part(Number)
  | two_parts(Number, Number)
  | stay
  | reverse
  | read_one

fn range_after(take range: Range<Key, Key, Parts>, step: Step) -> Range<Key, Key, Parts> {
  from range

  match step {
    :after(bound) => range.after(bound)
    :at_or_after(bound) => range.at_or_after(bound)
    :before(bound) => range.before(bound)
    :at_or_before(bound) => range.at_or_before(bound)
    :first_part(a) => range.with_prefix(a)
    :two_parts(a, b) => range.with_prefix_of_two(a, b)
    :stay => range
    :reverse => range.reversed()
    :read_one => {
      var rest = range
      _ = rest.next()
      rest
    }
  }
}

data Line { id: Id<Key>, key: Key }

fn list_after(lines: [Line], step: Step) -> List<Line> {
  match step {
    :after(bound) => lines.filter(line => rank(line.key) > rank(bound))
    :at_or_after(bound) => lines.filter(line => rank(line.key) >= rank(bound))
    :before(bound) => lines.filter(line => rank(line.key) < rank(bound))
    :at_or_before(bound) => lines.filter(line => rank(line.key) <= rank(bound))
    :first_part(a) => lines.filter(line => line.key.0 / 2 == a / 2)
    :two_parts(a, b) => lines.filter(line => line.key.0 / 2 == a / 2 and line.key.1 == b)
    :stay => copy lines
    :reverse => lines.reversed()
    :read_one => copy lines[min(1, lines.size)..]
  }
}

fn expect_keys(range: Range<Key, Key, Parts>, lines: [Line]) {
  keyed = range.with_keys()
  expect keyed.map(((key, row)) => Line { id: row.id, key }) == lines
  expect keyed.size() == lines.size
  expect keyed.last().map(((key, row)) => Line { id: row.id, key }) == lines.last()
  for at in -1..=lines.size {
    expect keyed.get(at).map(((key, row)) => Line { id: row.id, key }) == lines.get(at)
  }
}

fn expect_groups(range: Range<Key, Key, Parts>, lines: [Line]) {
  var groups = range.groups()
  for run in lines.chunks_by(line => rank(line.key)) {
    (key, rows) = groups.next() else panic("a key was left out")
    expect key == run[0].key
    expect rows.map(row => Line { id: row.id, key: row.record }) == run
  }

  expect groups.next() is none
}

fn expect_agreement(keys: [Key], steps: [Step]) {
  var stored = Collection<Key, Indexes>.new(Indexes {
    key: Grouped.compound(itself, ThreeParts(by_halves, descending, ascending)),
  })

  var lines = List<Line>()
  for key in keys { lines.push(Line { id: stored.insert(key), key }) }
  lines.sort_by(line => rank(line.key))

  var range = stored.by.key.rows()
  for step in steps {
    range = range_after(range, step)
    lines = list_after(lines, step)
    expect (copy range).map(row => Line { id: row.id, key: row.record }) == lines
    expect range.size() == lines.size and range.is_empty() == lines.is_empty()
    expect range.first()?.id == lines.first()?.id and range.last()?.id == lines.last()?.id
    for at in -1..=lines.size { expect range.get(at)?.id == lines.get(at)?.id }
    expect_keys(range, lines)
    expect_groups(range, lines)
  }
}

test "any chain of steps agrees with a list" (
  keys: List<(Stored, Stored, Bool)>,
  steps: List<Step>,
) {
  expect_agreement(keys.map(((a, b, c)) => (Int(a), Int(b), c)), steps)
}

// A generated chain often empties its range early, so this tries each pair on a full one.
test "every pair of steps agrees with a list, in either direction" {
  var steps: List<Step> = [:stay, :read_one]
  for a in [0, 2, 4] {
    bound: Bound = (a, 2, false)
    steps += [:first_part(a), :two_parts(a, 2), :after(bound), :at_or_after(bound)]
    steps += [:before(bound), :at_or_before(bound)]
  }

  keys = List.filled_by(32, n => (1 + n % 4, 1 + n / 4 % 4, n < 16))
  direction: Step = each(:stay, :reverse)
  expect_agreement(keys, [direction, each(steps), each(steps)])
}
