import random
import sim
import tasks

data NoIndexes {}

test "a record is found by its id until it's removed" {
  var names = Collection<Text, NoIndexes>.new(NoIndexes {})
  gull = names.insert("gull")
  tern = names.insert("tern")
  names.replace(gull, "herring gull")
  expect names.get(gull) == "herring gull" and names.size() == 2

  expect names.remove(tern) == "tern"
  expect names.insert("skua") != tern
  expect names.get(tern) is none and names.remove(tern) is none
  expect names.replace(tern, "auk") fails Missing { .. }
  expect "{Missing { id: tern }}" == "there is no record 2"
}

test "rows come in the order that they were inserted, or its reverse" {
  var numbers = Collection<Int, NoIndexes>.new(NoIndexes {})
  expect numbers.rows().first() is none and numbers.rows().list().is_empty()

  for number in [30, 10, 20] { _ = numbers.insert(number) }
  rows = numbers.rows()
  expect rows.map(row => row.record) == [30, 10, 20]
  expect rows.reversed().map(row => row.record) == [20, 10, 30]
  expect rows.last()?.record == 20 and rows.reversed().last()?.record == 30
  expect rows.get(1)?.record == 10 and rows.get(3) is none and rows.get(-1) is none
}

data ByShare { share: Grouped<Int, Int> }

fn share_of(people: Int) -> Int { 100 / people }

fn check_party_of(people: Int) {
  parties = Collection<Int, ByShare>.new(ByShare { share: Grouped.new(share_of, ascending) })
  var draft = parties.draft()
  _ = draft.insert(people)
  parties.check(draft)
}

test "a key function that panics does so in the check, before any index is changed" {
  sim.allow_panics(1)
  check_party_of(1)
  expect tasks.isolated(() => check_party_of(0)) fails tasks.StopReport { .. }
}

fn at_most(a: Int, b: Int) -> Bool { a <= b }

test "an ordering that isn't strict is caught by the first insert" {
  sim.allow_panics(1)
  expect tasks.isolated(() => {
    var parties = Collection<Int, ByShare>.new(ByShare { share: Grouped.new(share_of, at_most) })
    parties.insert(1)
  }) fails tasks.StopReport { .. }
}

data ByKey<K: Owned> { key: Grouped<K, K> }

fn itself<K: Owned + Copy>(key: K) -> K { key }

// Returns false if `fill_in` was refused. Otherwise the rows have to be those that a scan finds.
fn expect_scan_or_refusal<K: KeyParts + Ordered + Key>(
  keys: [K],
  fill_in: pure fn(K) -> K,
) -> Bool {
  var stored = Collection<K, ByKey<K>>.new(ByKey { key: Grouped.new(itself, ascending) })
  for key in keys { _ = stored.insert(key) }
  if stored.by.key.sorted.find_prefix(fill_in) is none { return false }

  found = stored.by.key.rows().with_prefix(fill_in).map(row => row.record)
  expect found == keys.filter(key => fill_in(key) == key).sorted()
  true
}

test "on every small index of pairs, a later part gives a scan's rows or is refused" {
  number = each(0..=3)
  for chosen in 0..1 << 9 {
    var keys = List<(Int, Int)>()
    for bit in 0..9 {
      if (chosen >> bit) % 2 == 1 { keys.push((bit / 3, bit % 3)) }
    }

    _ = expect_scan_or_refusal(keys, key => (key.0, number))
    expect expect_scan_or_refusal(keys, key => (number, key.1))
  }
}

type Digit = Int where 0 <= it < 3
type Digits = (Digit, Digit, Digit, Digit)

// The ways that a key can hold four digits. Each of them sorts by the digits from left to right.
type Shape = flat | nested | record | record_in_tuple | refined | checked | hidden | array | number

data Fields { a: Digit, b: Digit, c: Digit, d: Digit }
data Inner { b: Digit, c: Digit }
type Refined = (Digit, Digit, Digit, Digit) where it.0 + it.3 < 5

// A key that's mixed from two of these may break the rule.
data Checked { digits: Digits, total: Int } where total == digits.0 + digits.1 + digits.2 + digits.3

// Its field is private, so a trait can't reach it.
type Hidden { digits: Digits }

Fields is Ordered
Inner is Ordered
Checked is Ordered
Hidden is Ordered

fn try_every_choice(shape: Shape, keys: [Digits], wanted: Digits) {
  match shape {
    :flat => try_as<Digits>(keys, wanted, key => key, key => key)
    :nested =>
      try_as(keys, wanted, ((a, b, c, d)) => ((a, b), (c, d)), (((a, b), (c, d))) => (a, b, c, d))
    :record => try_as(
      keys,
      wanted,
      ((a, b, c, d)) => Fields { a, b, c, d },
      key => (key.a, key.b, key.c, key.d),
    )
    :record_in_tuple => try_as(
      keys,
      wanted,
      ((a, b, c, d)) => (a, Inner { b, c }, d),
      ((a, inner, d)) => (a, inner.b, inner.c, d),
    )
    :refined => try_as<Refined>(keys, wanted, key => key, key => key)
    :checked => try_as(
      keys,
      wanted,
      digits => Checked { digits, total: digits.0 + digits.1 + digits.2 + digits.3 },
      key => key.digits,
    )
    :hidden => try_as(keys, wanted, digits => Hidden { digits }, key => key.digits)
    :array => try_as<[Digit; 4]>(
      keys,
      wanted,
      ((a, b, c, d)) => [a, b, c, d],
      key => (key[0], key[1], key[2], key[3]),
    )
    :number => try_as<Int>(
      keys,
      wanted,
      ((a, b, c, d)) => a * 27 + b * 9 + c * 3 + d,
      key => (key / 27, key / 9 % 3, key / 3 % 3, key % 3),
    )
  }
}

// Tries each of the 16 choices of digits to fill in, and expects a true prefix to be accepted.
fn try_as<K: KeyParts + Ordered + Key>(
  keys: [Digits],
  wanted: Digits,
  pack: pure fn(Digits) -> K,
  unpack: pure fn(K) -> Digits,
) {
  packed = keys.map(pack)
  for choice in 0..16 {
    is_prefix = [0b0000, 0b1000, 0b1100, 0b1110, 0b1111].has(choice)
    expect expect_scan_or_refusal(packed, key => pack(filled(unpack(key), wanted, choice)))
      or not is_prefix
  }
}

fn filled(key: Digits, wanted: Digits, choice: Int) -> Digits {
  (
    if (choice & 0b1000) != 0 { wanted.0 } else { key.0 },
    if (choice & 0b0100) != 0 { wanted.1 } else { key.1 },
    if (choice & 0b0010) != 0 { wanted.2 } else { key.2 },
    if (choice & 0b0001) != 0 { wanted.3 } else { key.3 },
  )
}

test "any choice of parts gives a scan's rows or is refused" (keys: List<Digits>, wanted: Digits) {
  for shape in Shape.all { try_every_choice(shape, keys, wanted) }
}

fn mostly_one(edit rng: random.Rng, rarity: Int) -> Digit {
  if rng.below(rarity) == 0 { rng.below(3) } else { 1 }
}

// These are the hardest, since the rows that are tried may all agree on a part.
test "so does any choice among keys that are mostly alike" (seed: u64) {
  var rng = random.new(seed)
  rarities = List.filled_by(4, _ => 1 + rng.below(3) * 4)
  keys = List.filled_by(30, _ => {
    digits = rarities.map(rarity => mostly_one(edit rng, rarity))
    (digits[0], digits[1], digits[2], digits[3])
  })

  for shape in Shape.all { try_every_choice(shape, keys, (1, 1, 1, 1)) }
}

test "a later part is refused even if only one row doesn't have it" {
  odd_one = each(1..39)
  keys = List.filled_by(40, number => (number, number != odd_one))
  expect not expect_scan_or_refusal(keys, key => (key.0, true))
}

test "a later part is refused even if all the rows have the same first part" {
  keys = [(1, 1, 1), (1, 0, 1), (1, 1, 1), (1, 1, 0)]
  expect not expect_scan_or_refusal(keys, key => (key.0, key.1, 1))
}

data Stay { arrival: Int, departure: Int } where arrival < departure

Stay is Ordered

test "a record that has a rule is found by its first field, and refused by a later one" {
  stays = List.filled_by(16, number => Stay { arrival: number / 4, departure: 5 + number % 4 })
  expect expect_scan_or_refusal(stays, stay => Stay { ..stay, arrival: 2 })
  expect not expect_scan_or_refusal(stays, stay => Stay { ..stay, departure: 6 })
}

// A stay can't take a field from just any other, so some of the keys that are tried can't be made.
test "on every small index of stays, a field gives a scan's rows or is refused" {
  var stays = List<Stay>()
  for departure in 1..=5 {
    for arrival in 0..min(departure, 3) { stays.push(Stay { arrival, departure }) }
  }

  departure = each(3..=5)
  for chosen in 0..1 << 12 {
    var keys = List<Stay>()
    for bit in 0..12 {
      if (chosen >> bit) % 2 == 1 { keys.push(stays[bit]) }
    }

    _ = expect_scan_or_refusal(keys, stay => Stay { ..stay, departure })
    expect expect_scan_or_refusal(keys, stay => Stay { ..stay, arrival: 0 })
  }
}
