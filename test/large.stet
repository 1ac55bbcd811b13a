// Edits a large collection in the ways that would make a naive index take quadratic time, checks
// the results, and prints how long each took. An argument sets the number of records.

import multiindex { Change, Collection, Grouped, Id, Saved, Unique, ascending }
import random

data Ticket { seat: Int, code: Text, is_used: Bool = false }

data Indexes {
  seat: Unique<Ticket, Int>,       // Its keys arrive in order.
  code: Unique<Ticket, Text>,      // Its keys arrive in no order.
  is_used: Grouped<Ticket, Bool>,  // Its groups are huge.
}

type Tickets = Collection<Ticket, Indexes>
data WrongResult { step: Text }
data SavedOrLoadedTooSlowly {}
data ExpectedAtLeastTwoRecords {}

fn seat_of(ticket: Ticket) -> Int { ticket.seat }
fn code_of(ticket: Ticket) -> Text { ticket.code }
fn is_used(ticket: Ticket) -> Bool { ticket.is_used }

fn indexes() -> Indexes {
  Indexes {
    seat: Unique.new(seat_of, ascending),
    code: Unique.new(code_of, ascending),
    is_used: Grouped.new(is_used, ascending),
  }
}

// `work` returns true if its results were right.
fn timed<E>(step: Str, size: Size, work: fn() -> Bool fails E) {
  start = Clock.monotonic()
  if not work() { fail WrongResult { step } }
  Console.print("{step}: {(Clock.monotonic() - start).micros() * 1000 / size} ns a record")
}

fn save_and_load(tickets: Tickets) {
  size = tickets.size()
  start = Clock.monotonic()
  var saved = Saved<Ticket> { rows: [] }
  timed("save", size, () => {
    saved = tickets.save()
    saved.rows.size == size
  })

  timed("load", size, () => Tickets.load(saved, indexes()).by.code.rows().size() == size)
  if Clock.monotonic() - start >= 10s * size.ceil_div(100_000) { fail SavedOrLoadedTooSlowly {} }
}

fn main() {
  size = match Env.args() {
    [] => 200_000
    [count] if count.to_int() is some(number) and number >= 2 => number
    else => fail ExpectedAtLeastTwoRecords {}
  }

  var rng = random.new(1), shuffled = List.filled_by(size, number => number)
  rng.shuffle(edit shuffled)
  var ids = List<Id<Ticket>>()
  var tickets = Tickets.new(indexes())

  timed("insert", size, () => {
    for seat, number in shuffled { ids.push(tickets.insert(Ticket { seat, code: "T{number}" })) }
    tickets.size() == size
  })

  timed("look up", size, () => shuffled.all(seat => tickets.by.seat.get(seat)?.id == ids[seat]))
  timed("scan", size, () => tickets.by.code.rows().all(row => not row.record.is_used))

  timed("update", size, () => {
    for seat in shuffled { tickets.update(ids[seat], ticket => ticket.is_used = true) }
    tickets.by.is_used.group(true).size() == size
  })

  timed("rotate every key in one batch", size, () => {
    _ = tickets.apply(tickets.rows().map(row => {
      Change<Ticket>.replace(row.id, Ticket { ..row.record, seat: (row.record.seat + 1) % size })
    }))

    tickets.by.seat.get(0)?.id == ids.last()
  })

  save_and_load(tickets)

  timed("remove", size, () => {
    shuffled.all(seat => tickets.remove(ids[seat]) is not none)
      and tickets.by.code.rows().is_empty()
  })
}
