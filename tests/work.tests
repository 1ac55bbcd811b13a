// The calls whose work test/work.py counts, on a small collection and on a large one. Each checks
// its own result, so that a call can't pass for cheap by doing nothing.

import multiindex { Change, Collection, Conflict, Grouped, Id, Missing, Unique }
import multiindex { FourParts, ThreeParts, TwoParts, ascending, descending }
import multiindex { MultiGrouped, MultiUnique, RecordIndex }
import random

data Ticket { seat: Int, is_used: Bool = false }

data Span { first: Int, last: Int } where first < last

Span is Ordered

data Indexes {
  seat: Unique<Ticket, Int>,
  is_used: Grouped<Ticket, Bool>,     // One group has every record.
  unused_seat: Grouped<Ticket, Int>,  // It's partial, and each group has one record.

  // Each prefix has half of the records.
  aisle: Unique<Ticket, (Int, Int), TwoParts<Int, Int>>,

  // Every key has the same first part.
  place: Unique<Ticket, (Bool, Int, Int), ThreeParts<Bool, Int, Int>>,

  // In each of these, one part is a record that has a rule.
  spot: Unique<Ticket, (Int, Span), TwoParts<Int, Span>>,
  span: Unique<Ticket, (Span, Int), TwoParts<Span, Int>>,
}

type Tickets = Collection<Ticket, Indexes>

fn seat_of(ticket: Ticket) -> Int { ticket.seat }
fn is_used(ticket: Ticket) -> Bool { ticket.is_used }
fn aisle_and_seat(ticket: Ticket) -> (Int, Int) { (ticket.seat % 2, ticket.seat) }
fn place_of(ticket: Ticket) -> (Bool, Int, Int) { (ticket.is_used, ticket.seat % 2, ticket.seat) }
fn span_of(ticket: Ticket) -> Span { Span { first: ticket.seat, last: ticket.seat + 1 } }
fn aisle_and_span(ticket: Ticket) -> (Int, Span) { (ticket.seat % 2, span_of(ticket)) }
fn span_and_seat(ticket: Ticket) -> (Span, Int) { (span_of(ticket), ticket.seat) }

fn unused_seat(ticket: Ticket) -> Int? {
  if ticket.is_used { none } else { ticket.seat }
}

// The order in which the keys come in.
type Arrival = rising | falling | shuffled

// Returns a ticket for each seat from 0, with ids from 1.
fn sold(size: Size, arrival: Arrival) -> Tickets {
  var seats = List.filled_by(size, seat => seat), rng = random.new(1)
  match arrival {
    :rising => {}
    :falling => seats.reverse()
    :shuffled => rng.shuffle(edit seats)
  }

  var tickets = Tickets.new(Indexes {
    seat: Unique.new(seat_of, ascending),
    is_used: Grouped.new(is_used, ascending),
    aisle: Unique.compound(aisle_and_seat, TwoParts(ascending, descending)),
    place: Unique.compound(place_of, ThreeParts(ascending, ascending, ascending)),
    spot: Unique.compound(aisle_and_span, TwoParts(ascending, ascending)),
    span: Unique.compound(span_and_seat, TwoParts(ascending, ascending)),
    unused_seat: Grouped.partial(unused_seat, descending),
  })

  for seat in seats {
    _ = tickets.insert(Ticket { seat }) catch _ { panic("these don't clash") }
  }

  tickets
}

type Call =
  | insert
  | replace
  | update
  | remove
  | batch_insert
  | batch_replace
  | batch_remove
  | batch_swap
  | refused_insert
  | refused_batch
  | missing_record
  | rows_by_id
  | get_by_key
  | group
  | bounds
  | prefix
  | long_prefix
  | shared_prefix
  | record_prefix
  | first_rows

// Makes a call about the first, the middle and the last record.
fn make(edit tickets: Tickets, call: Call) {
  size = tickets.size()
  for number in [1, size / 2, size] { make_about(edit tickets, call, Id(number), size + number) }
}

fn make_about(edit tickets: Tickets, call: Call, id: Id<Ticket>, free_seat: Int) {
  size = tickets.size()
  ticket = copy (tickets.get(id) else panic("it was sold"))
  spare = Ticket { seat: free_seat }
  match call {
    :insert => expect tickets.get(tickets.insert(spare)) == spare
    :replace => {
      tickets.replace(id, spare)
      expect tickets.get(id) == spare
    }
    :update => {
      tickets.update(id, record => record.is_used = true)
      expect tickets.get(id)?.is_used == true
    }
    :remove => expect tickets.remove(id) == ticket
    :batch_insert => expect tickets.apply([:insert(spare)]).size == 1
    :batch_replace => expect tickets.apply([:replace(id, spare)]) == [] and tickets.get(id) == spare
    :batch_remove => expect tickets.apply([:remove(id)]) == [] and tickets.get(id) is none
    :batch_swap => {
      other = copy (tickets.get(Id(2)) else panic("it was sold"))
      _ = tickets.apply([:replace(id, other), :replace(Id(2), ticket)])
      expect tickets.get(id) == other
    }
    :refused_insert => expect tickets.insert(ticket) fails Conflict { .. }
    :refused_batch => expect tickets.apply([:insert(spare), :insert(spare)]) fails Conflict { .. }
    :missing_record => expect tickets.apply([:remove(id), :remove(Id(0))]) fails Missing { .. }
    :rows_by_id => expect tickets.rows().at_or_after(id).first()?.record == ticket
    :get_by_key => expect tickets.by.seat.get(ticket.seat)?.id == id
    :group => expect tickets.by.is_used.group(false).get(Int(id) - 1)?.id == id
    :bounds => {
      all = tickets.by.seat.rows()
      expect all.before(ticket.seat).size() + all.after(ticket.seat).size() == size - 1
    }
    :prefix => {
      aisle = tickets.by.aisle.rows().with_prefix(ticket.seat % 2)
      expect aisle.size() == size / 2
    }
    :long_prefix => {
      aisle = tickets.by.place.rows().with_prefix_of_two(false, ticket.seat % 2)
      expect aisle.size() == size / 2
    }
    :shared_prefix => {
      expect tickets.by.place.rows().with_prefix(false).size() == size
    }
    :record_prefix => {
      aisle = tickets.by.spot.rows().with_prefix(ticket.seat % 2)
      expect aisle.size() == size / 2
      expect tickets.by.span.rows().with_prefix(span_of(ticket)).size() == 1
    }
    :first_rows => {
      var rows = tickets.by.seat.rows().reversed()
      expect rows.next()?.record.seat == size - 1 and rows.last()?.record.seat == 0
    }
  }
}

// Gives every record the next one's seat, in a single batch.
fn rotate_seats(edit tickets: Tickets) {
  size = tickets.size()
  last = tickets.by.seat.get(size - 1)?.id
  _ = tickets.apply(tickets.rows().map(row => {
    Change<Ticket>.replace(row.id, Ticket { seat: (row.record.seat + 1) % size })
  }))

  expect tickets.by.seat.get(0)?.id == last
}

fn save_and_load<R: Owned + Copy, I: Copy + record of RecordIndex<R>>(original: Collection<R, I>) {
  expect Collection<R, I>.load(original.save(), original.by).size() == original.size()
}

test "each call that's measured does its job" {
  var tickets = sold(16, each(Arrival.all))
  save_and_load(tickets)
  rotate_seats(edit tickets)
  make(edit tickets, each(Call.all))
}

data Task { org: Int, due: Int, is_done: Bool = false }

data TaskIndexes {
  flag_last: Grouped<Task, (Int, Int, Bool), ThreeParts<Int, Int, Bool>>,
  flag_between: Grouped<Task, (Int, Bool, Int), ThreeParts<Int, Bool, Int>>,
}

type Tasks = Collection<Task, TaskIndexes>

fn flag_last(task: Task) -> (Int, Int, Bool) { (task.org, task.due, task.is_done) }
fn flag_between(task: Task) -> (Int, Bool, Int) { (task.org, task.is_done, task.due) }

// Returns tasks in four orgs, none of which is done.
fn planned(size: Size) -> Tasks {
  var tasks = Tasks.new(TaskIndexes {
    flag_last: Grouped.compound(flag_last, ThreeParts(ascending, ascending, ascending)),
    flag_between: Grouped.compound(flag_between, ThreeParts(ascending, ascending, ascending)),
  })

  for n in 0..size {
    _ = tasks.insert(Task { org: n % 4, due: n % 365 }) catch _ { panic("no index is unique") }
  }

  tasks
}

type Search = org | org_and_due | org_before_flag | org_and_flag

fn count_tasks(tasks: Tasks, search: Search) -> Size {
  (last, between) = (tasks.by.flag_last.rows(), tasks.by.flag_between.rows())
  count = match search {
    :org => last.with_prefix(2).size()
    :org_and_due => last.with_prefix_of_two(2, 0).size()
    :org_before_flag => between.with_prefix(2).size()
    :org_and_flag => between.with_prefix_of_two(2, false).size()
  }

  // Task 730 is org 2's first that's due on day 0, and there's another every 4 * 365.
  expect count
    == if search is :org_and_due { (tasks.size() + 729) / 1460 } else { tasks.size() / 4 }
  count
}

test "100,000 tasks are counted by a prefix" {
  tasks = planned(100_000)
  expect Search.all.map(search => count_tasks(tasks, search)) == [25_000, 68, 25_000, 25_000]
}

type Digits = (Int, Int, Int, Int)

data DigitIndexes {
  two: Grouped<Digits, (Int, Int), TwoParts<Int, Int>>,
  three: Grouped<Digits, (Int, Int, Int), ThreeParts<Int, Int, Int>>,
  four: Grouped<Digits, Digits, FourParts<Int, Int, Int, Int>>,
}

type Numbers = Collection<Digits, DigitIndexes>

fn first_two(digits: Digits) -> (Int, Int) { (digits.0, digits.1) }
fn first_three(digits: Digits) -> (Int, Int, Int) { (digits.0, digits.1, digits.2) }
fn all_four(digits: Digits) -> Digits { digits }

// How many values a part takes. It grows so that squaring the collection about squares each range
// that a later part is sought in, as test/work.py supposes, and doesn't far more than square it.
fn values_at(size: Size) -> Int { size.isqrt().isqrt() }

// Each of the four bits of `varied` says whether that part takes every value, or is always 1.
fn counted(size: Size, varied: Int) -> Numbers {
  var numbers = Numbers.new(DigitIndexes {
    two: Grouped.compound(first_two, TwoParts(ascending, ascending)),
    three: Grouped.compound(first_three, ThreeParts(ascending, ascending, ascending)),
    four: Grouped.compound(all_four, FourParts(ascending, ascending, ascending, ascending)),
  })

  values = values_at(size)
  for n in 0..size {
    digits =
      [0, 1, 2, 3].map(at => if (varied >> at) % 2 == 1 { n / values.pow(at) % values } else { 1 })
    _ = numbers.insert((digits[0], digits[1], digits[2], digits[3])) catch _ {
      panic("no index is unique")
    }
  }

  numbers
}

type Prefix = one_of_two | one_of_three | two_of_three | one_of_four | two_of_four | three_of_four

fn count_ones(numbers: Numbers, prefix: Prefix) {
  (two, three, four) = (numbers.by.two.rows(), numbers.by.three.rows(), numbers.by.four.rows())
  count = match prefix {
    :one_of_two => two.with_prefix(1).size()
    :one_of_three => three.with_prefix(1).size()
    :two_of_three => three.with_prefix_of_two(1, 1).size()
    :one_of_four => four.with_prefix(1).size()
    :two_of_four => four.with_prefix_of_two(1, 1).size()
    :three_of_four => four.with_prefix_of_three(1, 1, 1).size()
  }

  // The matches grow with the collection, so visiting them would show.
  expect count >= numbers.size() / values_at(numbers.size()).pow(3)
}

test "each prefix that's measured finds its share of the rows" {
  count_ones(counted(81, each(0..16)), each(Prefix.all))
}

data GroupedLists { key: MultiGrouped<List<Int>, Int> }
data UniqueLists { key: MultiUnique<List<Int>, Int> }
type Lists = Collection<List<Int>, GroupedLists>

fn all_keys(keys: List<Int>) -> List<Int> { keys }

fn tagged(size: Size) -> Lists {
  var lists = Lists.new(GroupedLists { key: MultiGrouped.new(all_keys, ascending) })
  for n in 0..size {
    _ = lists.insert([n % 10, 10 + n % 7, n % 10]) catch _ { panic("no index is unique") }
  }

  lists
}

type ListCall = group | key_at | count_keys | count_keys_reversed | replace

fn make_on_lists(edit lists: Lists, call: ListCall) {
  size = lists.size()
  match call {
    :group => expect lists.by.key.group(3).size() == (size + 6) / 10
    :key_at => expect lists.by.key.rows().with_keys().get(size) is some((key, _)) and key == 10
    :count_keys | :count_keys_reversed => {
      all = if call is :count_keys { lists.by.key.rows() } else { lists.by.key.rows().reversed() }
      counts = all.groups().map(((_, rows)) => rows.size())
      expect counts.size == 17 and counts.sum() == 2 * size
    }
    :replace => {
      for number in [1, size / 2, size] { lists.replace(Id(number), [3, 99, 12]) }
      expect lists.by.key.group(99).size() == 3
    }
  }
}

test "100,000 records have 200,000 rows under 17 keys, and one more can have 100,000 keys" {
  set_time_limit(120s)
  var lists = tagged(100_000)
  counts = lists.by.key.rows().groups().map(((_, rows)) => rows.size())
  expect counts.size == 17 and counts[3] == 10_000 and counts[10] == 14_286

  id = lists.insert(List.filled_by(100_000, n => 100 + n))
  lists.replace(id, List.filled_by(100_000, n => 101 + n))
  expect lists.by.key.group(100).is_empty() and lists.by.key.rows().size() == 300_000
  _ = lists.remove(id)
  expect lists.by.key.rows().size() == 200_000
}

test "a record can have 100,000 keys in a unique index" {
  var lists = Collection<List<Int>, UniqueLists>.new(UniqueLists {
    key: MultiUnique.new(all_keys, ascending),
  })

  id = lists.insert(List.filled_by(100_000, n => 100 + n))
  lists.replace(id, List.filled_by(100_000, n => 101 + n))
  expect lists.by.key.get(100) is none and lists.by.key.get(100_100)?.id == id
  _ = lists.remove(id)
  expect lists.by.key.rows().is_empty()
}
