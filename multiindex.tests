import sim
import tasks

data NoIndexes {}

test "a record is found by its id until it's removed" {
  var names = Collection<Text, NoIndexes>.new(NoIndexes {})
  gull = names.insert("gull")
  tern = names.insert("tern")
  names.replace(gull, "herring gull")
  expect names.get(gull) == "herring gull" and names.size() == 2

  expect names.remove(tern) == "tern"
  expect names.insert("skua") != tern
  expect names.get(tern) is none and names.remove(tern) is none
  expect names.replace(tern, "auk") fails Missing { .. }
  expect "{Missing { id: tern }}" == "there is no record 2"
}

test "rows come in the order that they were inserted, or its reverse" {
  var numbers = Collection<Int, NoIndexes>.new(NoIndexes {})
  expect numbers.rows().first() is none and numbers.rows().list().is_empty()

  for number in [30, 10, 20] { _ = numbers.insert(number) }
  rows = numbers.rows()
  expect rows.map(row => row.record) == [30, 10, 20]
  expect rows.reversed().map(row => row.record) == [20, 10, 30]
  expect rows.last()?.record == 20 and rows.reversed().last()?.record == 30
  expect rows.get(1)?.record == 10 and rows.get(3) is none and rows.get(-1) is none
}

data ByShare { share: Grouped<Int, Int> }

fn share_of(people: Int) -> Int { 100 / people }

fn check_party_of(people: Int) {
  parties = Collection<Int, ByShare>.new(ByShare { share: Grouped.new(share_of, ascending) })
  var draft = parties.draft()
  _ = draft.insert(people)
  parties.check(draft)
}

test "a key function that panics does so in the check, before any index is changed" {
  sim.allow_panics(1)
  check_party_of(1)
  expect tasks.isolated(() => check_party_of(0)) fails tasks.StopReport { .. }
}

test "the last ids can be loaded, and then an insert panics while it's still a draft" {
  sim.allow_panics(2)
  last = Id<Text>(Int.max_value() - 1)
  var names = Collection<Text, NoIndexes>.load(Saved { rows: [], next_id: last }, NoIndexes {})
  expect names.insert("gull") == last

  full = Collection<Text, NoIndexes>.load(names.save(), NoIndexes {})
  expect full.get(last) == "gull"
  expect tasks.isolated(() => {
    var draft = full.draft()
    draft.insert("tern")
  }) fails tasks.StopReport { .. }

  expect tasks.isolated(() => {
    var again = copy full
    again.insert("tern")
  }) fails tasks.StopReport { .. }
}

fn at_most(a: Int, b: Int) -> Bool { a <= b }

test "an ordering that isn't strict is caught by the first insert" {
  sim.allow_panics(1)
  expect tasks.isolated(() => {
    var parties = Collection<Int, ByShare>.new(ByShare { share: Grouped.new(share_of, at_most) })
    parties.insert(1)
  }) fails tasks.StopReport { .. }
}
