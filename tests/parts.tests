// Compares indexes that have an ordering for each part with a list, for keys of each length and
// each choice of orderings.

import multiindex { Collection, FourParts, Grouped, Range, ThreeParts, TwoParts, Unique }
import ./helpers { ids }

type Digit = Int where 0 <= it < 4
type Digits = (Digit, Digit, Digit, Digit)

// Digits that differ can tie by halves.
type Order = rising | falling | by_halves
type Orders = (Order, Order, Order, Order)

fn precedes(a: Int, b: Int, order: Order) -> Bool {
  match order {
    :rising => a < b
    :falling => a > b
    :by_halves => a / 2 < b / 2
  }
}

data Indexes {
  two: Grouped<Digits, (Int, Int), TwoParts<Int, Int>>,
  three: Grouped<Digits, (Int, Int, Int), ThreeParts<Int, Int, Int>>,  // It's partial.
  four: Unique<Digits, (Int, Int, Int, Int), FourParts<Int, Int, Int, Int>>,
}

type Stored = Collection<Digits, Indexes>

fn first_two(digits: Digits) -> (Int, Int) { (digits.0, digits.1) }
fn all_four(digits: Digits) -> (Int, Int, Int, Int) { digits }

fn first_three(digits: Digits) -> (Int, Int, Int)? {
  if digits.3 == 0 { none } else { (digits.0, digits.1, digits.2) }
}

// The model goes by ranks, which sort as plain numbers do.
data Line { id: Int, ranks: List<Int>, is_skipped: Bool }

fn ranks_of(digits: Digits, orders: Orders) -> List<Int> {
  [(digits.0, orders.0), (digits.1, orders.1), (digits.2, orders.2), (digits.3, orders.3)].map(
    ((digit, order)) => match order {
      :rising => Int(digit)
      :falling => 3 - digit
      :by_halves => if digit < 2 { 0 } else { 1 }
    }
  )
}

// Returns a collection and its model. A record is refused if it ties with another on every part.
fn stored_both_ways(records: [Digits], orders: Orders) -> (Stored, List<Line>) {
  (a, b) = (precedes(_, _, orders.0), precedes(_, _, orders.1))
  (c, d) = (precedes(_, _, orders.2), precedes(_, _, orders.3))
  var lines = List<Line>()
  var stored = Stored.new(Indexes {
    two: Grouped.compound(first_two, TwoParts(a, b)),
    three: Grouped.partial_compound(first_three, ThreeParts(a, b, c)),
    four: Unique.compound(all_four, FourParts(a, b, c, d)),
  })

  for record in records {
    ranks = ranks_of(record, orders)
    if lines.any(line => line.ranks == ranks) {
      expect stored.insert(record) fails _
    } else {
      lines.push(Line { id: Int(stored.insert(record)), ranks, is_skipped: record.3 == 0 })
    }
  }

  (stored, lines)
}

// Returns the ids that a scan finds for the index of this many parts, in that index's order.
fn scan(lines: [Line], parts: Size, prefix: [Int]) -> List<Int> {
  lines
    .filter(line => not (parts == 3 and line.is_skipped) and line.ranks[..prefix.size] == prefix)
    .sorted_by(line => copy line.ranks[..parts])
    .map(line => line.id)
}

fn expect_lookups_match_scans(stored: Stored, lines: [Line], sought: Digits, orders: Orders) {
  (two, three, four) = (stored.by.two.rows(), stored.by.three.rows(), stored.by.four.rows())
  expect ids(two) == scan(lines, 2, [])
  expect ids(three) == scan(lines, 3, [])
  expect ids(four) == scan(lines, 4, [])

  (a, b, c, _) = sought
  ranks = ranks_of(sought, orders)
  expect ids(stored.by.two.group((a, b))) == scan(lines, 2, ranks[..2])
  expect ids(stored.by.three.group((a, b, c))) == scan(lines, 3, ranks[..3])
  expect stored.by.four.get(sought).map(row => Int(row.id)) == scan(lines, 4, ranks).first()

  expect ids(two.with_prefix(a)) == scan(lines, 2, ranks[..1])
  expect ids(three.with_prefix(a)) == scan(lines, 3, ranks[..1])
  expect ids(three.with_prefix_of_two(a, b)) == scan(lines, 3, ranks[..2])
  expect ids(four.with_prefix(a)) == scan(lines, 4, ranks[..1])
  expect ids(four.with_prefix_of_two(a, b)) == scan(lines, 4, ranks[..2])
  expect ids(four.with_prefix_of_three(a, b, c)) == scan(lines, 4, ranks[..3])
  expect ids(four.reversed().with_prefix_of_three(a, b, c).with_prefix(a))
    == scan(lines, 4, ranks[..3]).reversed()
}

test "lookups agree with a scan" (records: List<Digits>, orders: Orders, sought: Digits) {
  (stored, lines) = stored_both_ways(records, orders)
  for digits in records + [sought] { expect_lookups_match_scans(stored, lines, digits, orders) }
}

// Generated keys seldom agree on three parts, so this stores every key.
test "so do those in a full index" (orders: Orders, sought: Digits) {
  records = List<Digits>.filled_by(256, n => (n % 4, n / 64, n / 4 % 4, n / 16 % 4))
  (stored, lines) = stored_both_ways(records, orders)
  expect_lookups_match_scans(stored, lines, sought, orders)
}
