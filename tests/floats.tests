// Indexes whose keys are floats, which may be NaN, infinite or either zero.

import json
import multiindex { Collection, Grouped, Id, MultiGrouped, Range, Row, Saved, TwoParts, Unique }
import multiindex { ascending, ascending_float, descending_float, pairwise }
import ./helpers { ids, itself }

data ByValue<F: Owned> { value: Unique<F, F> }

// `of` converts to the size of float that's being tested.
fn expect_a_place_for_nan<F: Number>(of: fn(F64) -> F) {
  var readings =
    Collection<F, ByValue<F>>.new(ByValue { value: Unique.new(itself, ascending_float) })
  for value in [F64.nan(), 1.0, -F64.infinity(), F64.infinity(), 0.0] {
    _ = readings.insert(of(value))
  }

  expect ids(readings.by.value.rows()) == [3, 5, 2, 4, 1]
  expect ids(readings.by.value.rows().at_or_after(of(1.0))) == [2, 4, 1]
  expect readings.by.value.get(of(5.0)) is none
  expect readings.by.value.get(of(F64.nan()))?.id == Id<F>(1)

  other_nan = F64.from_bits(F64.nan().bits() ^ (1 << 63))
  expect readings.insert(of(other_nan)) fails conflict and conflict.first.id == Id<F>(1)
  expect readings.insert(of(-0.0)) fails conflict and conflict.first.id == Id<F>(5)
}

test "NaN comes after infinity, all NaNs tie, and so do both zeros" {
  expect_a_place_for_nan(value => value)
  expect_a_place_for_nan(value => F32(value))
}

type Score = (Text, F64)
data ByScore { score: Grouped<Score, Score, TwoParts<Text, F64>> }

test "a float can be a falling part of a compound key" {
  var scores = Collection<Score, ByScore>.new(ByScore {
    score: Grouped.compound(itself, TwoParts(ascending, descending_float)),
  })

  nan = F64.nan()
  for (team, value) in [("red", 1.5), ("red", nan), ("blue", 2.0), ("red", 7.0), ("red", nan)] {
    _ = scores.insert((team, value))
  }

  expect ids(scores.by.score.rows().with_prefix("red")) == [2, 5, 4, 1]
  _ = scores.remove(Id(2))
  expect ids(scores.by.score.rows().with_prefix("red")) == [5, 4, 1]
}

// The model never compares floats. It goes by each value's rank, and values of one rank tie.
table Value      | rank: Int | bits: u64 {
  minus_infinity | 0         | 0xFFF0_0000_0000_0000
  minus_one      | 1         | 0xBFF0_0000_0000_0000
  minus_zero     | 2         | 0x8000_0000_0000_0000
  zero           | 2         | 0
  one            | 3         | 0x3FF0_0000_0000_0000
  infinity       | 4         | 0x7FF0_0000_0000_0000
  nan            | 5         | 0x7FF8_0000_0000_0000
  minus_nan      | 5         | 0xFFF8_0000_0000_0000
  signaling_nan  | 5         | 0x7FF0_0000_0000_0001
}

fn Value.wide(self) -> F64 { F64.from_bits(@bits) }
fn Value.narrow(self) -> F32 { F32(@wide()) }

data Reading { x: Value, y: Value }

data Indexes {
  x: Unique<Reading, F64>,
  y: Grouped<Reading, F32>,
  pair: Grouped<Reading, (F32, F64)>,
  parts: Grouped<Reading, (F32, F64), TwoParts<F32, F64>>,
  both: MultiGrouped<Reading, F64>,
}

type Readings = Collection<Reading, Indexes>

fn x_of(reading: Reading) -> F64 { reading.x.wide() }
fn y_of(reading: Reading) -> F32 { reading.y.narrow() }
fn y_and_x(reading: Reading) -> (F32, F64) { (y_of(reading), x_of(reading)) }
fn both_of(reading: Reading) -> List<F64> { [reading.x.wide(), reading.y.wide()] }

fn indexes() -> Indexes {
  Indexes {
    x: Unique.new(x_of, ascending_float),
    y: Grouped.new(y_of, descending_float),
    pair: Grouped.new(y_and_x, pairwise(_, _, ascending_float, descending_float)),
    parts: Grouped.compound(y_and_x, TwoParts(ascending_float, descending_float)),
    both: MultiGrouped.new(both_of, ascending_float),
  }
}

fn expect_scan<K: Owned, P: Owned>(
  range: Range<Reading, K, P>,
  rows: [Row<Reading>],
  passes: fn(Reading) -> Bool,
) {
  expect ids(range) == rows.filter(row => passes(row.record)).map(row => Int(row.id))
}

fn expect_lookups_match_scans(by: Indexes, rows: [Row<Reading>]) {
  by_x = rows.sorted_by(row => row.record.x.rank)
  by_y = rows.sorted_by(row => -row.record.y.rank)
  by_y_and_x = rows.sorted_by(row => (row.record.y.rank, -row.record.x.rank))
  expect_scan(by.pair.rows(), by_y_and_x, _ => true)
  expect by.y.rows().groups().count() == Set.of(rows.map(row => row.record.y.rank)).size

  for key in Value.all {
    expect by.x.get(key.wide()) == rows.first_where(row => row.record.x.rank == key.rank)
    expect_scan(by.x.rows().at_or_after(key.wide()), by_x, found => found.x.rank >= key.rank)
    expect_scan(by.x.rows().before(key.wide()), by_x, found => found.x.rank < key.rank)
    expect_scan(by.y.group(key.narrow()), rows, found => found.y.rank == key.rank)
    expect_scan(by.y.rows().after(key.narrow()), by_y, found => found.y.rank < key.rank)
    expect_scan(by.y.rows().at_or_before(key.narrow()), by_y, found => found.y.rank >= key.rank)
    expect_scan(
      by.parts.rows().with_prefix(key.narrow()),
      by_y_and_x,
      found => found.y.rank == key.rank,
    )
    expect_scan(
      by.both.group(key.wide()),
      rows,
      found => found.x.rank == key.rank or found.y.rank == key.rank,
    )
  }
}

// Each step inserts a reading, or if its x is taken, removes the reading that has it.
test "every lookup by a float agrees with a scan" (steps: List<Reading>) {
  var readings = Readings.new(indexes()), rows = List<Row<Reading>>()
  for record in steps {
    if rows.find_where(row => row.record.x.rank == record.x.rank) is some(at) {
      holder = rows.remove(at)
      expect readings.insert(record) fails conflict and conflict.first.id == holder.id
      expect readings.remove(holder.id) == holder.record
    } else {
      rows.push(Row { id: readings.insert(record), record })
    }

    expect_lookups_match_scans(readings.by, rows)
  }
}

type Celsius = distinct F64

test "a distinct float has the same orderings" { expect_a_place_for_nan(value => Celsius(value)) }

data ByEach { value: MultiGrouped<List<F64>, F64> }
type Series = Collection<List<F64>, ByEach>

fn expect_first_of_each_tie(series: Series) {
  keyed = series.by.value.rows().with_keys()
  expect ids(series.by.value.rows()) == [1, 2, 2, 1]

  // `==` can't tell the two zeros apart.
  expect keyed.map(((key, _)) => key.bits())[..3]
    == [Value.minus_zero.bits, Value.zero.bits, Value.infinity.bits]
  expect keyed.last() is some((key, _)) and key.is_nan()
}

test "of floats that tie in a list, the first is kept, and it comes back from JSON" {
  var series = Series.new(ByEach { value: MultiGrouped.new(itself, ascending_float) })
  _ = series.insert([F64.nan(), -0.0, 0.0, F64.nan()])
  _ = series.insert([F64.infinity(), 0.0, -0.0])
  expect_first_of_each_tie(series)

  saved = json.decode_saved<Saved<List<F64>>>(json.encode(series.save()))
  expect_first_of_each_tie(Series.load(saved, series.by))
}
