import runtime
import sim
import tasks
import ./tests/helpers { itself }

data NoIndexes {}

test "a record is found by its id until it's removed" {
  var names = Collection<Text, NoIndexes>.new(NoIndexes {})
  gull = names.insert("gull")
  tern = names.insert("tern")
  names.replace(gull, "herring gull")
  expect names.get(gull) == "herring gull" and names.size() == 2

  expect names.remove(tern) == "tern"
  expect names.insert("skua") != tern
  expect names.get(tern) is none and names.remove(tern) is none
  expect names.replace(tern, "auk") fails Missing { .. }
  expect "{Missing { id: tern }}" == "there is no record 2"
}

test "rows come in the order that they were inserted, or its reverse" {
  var numbers = Collection<Int, NoIndexes>.new(NoIndexes {})
  expect numbers.rows().first() is none and numbers.rows().list().is_empty()

  for number in [30, 10, 20] { _ = numbers.insert(number) }
  rows = numbers.rows()
  expect rows.map(row => row.record) == [30, 10, 20]
  expect rows.reversed().map(row => row.record) == [20, 10, 30]
  expect rows.last()?.record == 20 and rows.reversed().last()?.record == 30
  expect rows.get(1)?.record == 10 and rows.get(3) is none and rows.get(-1) is none
}

fn share_of(people: Int) -> Int {
  if people == 0 { panic("there's nobody to share with") }
  100 / people
}

fn shares_of(people: Int) -> List<Int> { [share_of(people)] }

// This isn't strict, so an index that has it panics as soon as it's given a row.
fn at_most(a: Int, b: Int) -> Bool { a <= b }

// Returns the message that a call panics with.
fn panic_of<E: Copy>(call: concurrent fn() fails E) -> Text? {
  tasks.isolated(() => call()) catch _ { return runtime.last_stop()?.message }
  none
}

// A test can't look at a collection after a panic, so this shows in two ways that the panic comes
// first: it's in the check, which only reads, and an earlier index hasn't been given the row.
fn expect_early_panic<X: Copy + RecordIndex<Int>>(take index: X) {
  sim.allow_panics(2)
  tripwire = Grouped<Int, Int>.new(itself, at_most)
  parties = Collection<Int, (Grouped<Int, Int>, X)>.new((tripwire, index))
  people = each(0, 1)
  in_check = panic_of(() => {
    var draft = parties.draft()
    _ = draft.insert(people)
    parties.check(draft)
  })

  in_insert = panic_of(() => {
    var edited = copy parties
    _ = edited.insert(people)
  })

  if people == 0 {
    expect in_check == "there's nobody to share with" and in_insert == in_check
  } else {
    expect in_check is none and in_insert == "an index's ordering has to be strict, as `<` is"
  }
}

test "a key function that panics does so before anything has changed, in each kind of index" {
  each(
    expect_early_panic(Unique<Int, Int>.new(share_of, ascending)),
    expect_early_panic(Grouped<Int, Int>.new(share_of, ascending)),
    expect_early_panic(MultiUnique<Int, Int>.new(shares_of, ascending)),
    expect_early_panic(MultiGrouped<Int, Int>.new(shares_of, ascending)),
  )
}

test "the last ids can be loaded, and then an insert panics while it's still a draft" {
  sim.allow_panics(2)
  last = Id<Text>(Int.max_value() - 1)
  var names = Collection<Text, NoIndexes>.load(Saved { rows: [], next_id: last }, NoIndexes {})
  expect names.insert("gull") == last

  full = Collection<Text, NoIndexes>.load(names.save(), NoIndexes {})
  expect full.get(last) == "gull"
  expect tasks.isolated(() => {
    var draft = full.draft()
    draft.insert("tern")
  }) fails tasks.StopReport { .. }

  expect tasks.isolated(() => {
    var again = copy full
    again.insert("tern")
  }) fails tasks.StopReport { .. }
}

data ByShare { share: Grouped<Int, Int> }

test "an ordering that isn't strict is caught by the first insert" {
  sim.allow_panics(1)
  expect tasks.isolated(() => {
    var parties = Collection<Int, ByShare>.new(ByShare { share: Grouped.new(share_of, at_most) })
    parties.insert(1)
  }) fails tasks.StopReport { .. }
}
