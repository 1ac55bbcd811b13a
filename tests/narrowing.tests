// Narrows, reverses and reads a range in any order, and does the same to a list by filtering it.

import multiindex { Collection, Grouped, Id, Range, ascending, descending, pairwise }

// A stored number is from 1 to 4, so a bound can also be outside them all.
type Stored = Int where 1 <= it <= 4
type Number = Int where 0 <= it <= 5
type Key = (Int, Int)

data Indexes { pair: Grouped<Key, Key> }

fn itself(key: Key) -> Key { key }

// Keys that differ can tie under this ordering.
fn by_halves(a: Int, b: Int) -> Bool { a / 2 < b / 2 }

// A key's place in the index's order.
fn rank(key: Key) -> Int { key.0 / 2 * 10 - key.1 }

type Step =
  | after(Number, Number)
  | at_or_after(Number, Number)
  | before(Number, Number)
  | at_or_before(Number, Number)
  | first_part(Number)
  | both_parts(Number, Number)
  | no_part
  | reverse
  | read_one

fn range_after(take range: Range<Key, Key>, step: Step) -> Range<Key, Key> {
  from range

  match step {
    :after(a, b) => range.after((a, b))
    :at_or_after(a, b) => range.at_or_after((a, b))
    :before(a, b) => range.before((a, b))
    :at_or_before(a, b) => range.at_or_before((a, b))
    :first_part(a) => range.with_prefix(key => (a, key.1))
    :both_parts(a, b) => range.with_prefix(_ => (a, b))
    :no_part => range.with_prefix(key => key)
    :reverse => range.reversed()
    :read_one => {
      var rest = range
      _ = rest.next()
      rest
    }
  }
}

data Line { id: Id<Key>, key: Key }

fn list_after(lines: [Line], step: Step) -> List<Line> {
  match step {
    :after(a, b) => lines.filter(line => rank(line.key) > rank((a, b)))
    :at_or_after(a, b) => lines.filter(line => rank(line.key) >= rank((a, b)))
    :before(a, b) => lines.filter(line => rank(line.key) < rank((a, b)))
    :at_or_before(a, b) => lines.filter(line => rank(line.key) <= rank((a, b)))
    :first_part(a) => lines.filter(line => line.key.0 / 2 == a / 2)
    :both_parts(a, b) => lines.filter(line => rank(line.key) == rank((a, b)))
    :no_part => copy lines
    :reverse => lines.reversed()
    :read_one => copy lines[min(1, lines.size)..]
  }
}

fn expect_agreement(keys: [Key], steps: [Step]) {
  var pairs = Collection<Key, Indexes>.new(Indexes {
    pair: Grouped.new(itself, pairwise(_, _, by_halves, descending)),
  })

  var lines = List<Line>()
  for key in keys { lines.push(Line { id: pairs.insert(key), key }) }
  lines.sort_by(line => rank(line.key))

  var range = pairs.by.pair.rows()
  for step in steps {
    range = range_after(range, step)
    lines = list_after(lines, step)
    expect (copy range).map(row => Line { id: row.id, key: row.record }) == lines
    expect range.size() == lines.size and range.is_empty() == lines.is_empty()
    expect range.first()?.id == lines.first()?.id and range.last()?.id == lines.last()?.id
    for at in -1..=lines.size { expect range.get(at)?.id == lines.get(at)?.id }
  }
}

test "any chain of steps agrees with a list" (keys: List<(Stored, Stored)>, steps: List<Step>) {
  expect_agreement(keys.map(((a, b)) => (Int(a), Int(b))), steps)
}

// A generated chain often empties its range early, so this tries each pair on a full one.
test "every pair of steps agrees with a list, in either direction" {
  var steps: List<Step> = [:no_part, :read_one]
  for a in [0, 2, 4] {
    steps += [:first_part(a), :both_parts(a, 2), :after(a, 2), :at_or_after(a, 2)]
    steps += [:before(a, 2), :at_or_before(a, 2)]
  }

  keys = List.filled_by(16, n => (1 + n % 4, 1 + n / 4))
  direction: Step = each(:no_part, :reverse)
  expect_agreement(keys, [direction, each(steps), each(steps)])
}
