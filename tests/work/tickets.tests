// Every kind of edit and lookup, on indexes with one key for each record, for test/work.py to
// measure.

import multiindex { Change, Collection, Conflict, Grouped, Id, Missing, Unique }
import multiindex { ThreeParts, TwoParts, ascending, descending }
import random
import ../helpers { save_and_load }

data Ticket { seat: Int, is_used: Bool = false }

data Span { first: Int, last: Int } where first < last

Span is Ordered

data Indexes {
  seat: Unique<Ticket, Int>,
  is_used: Grouped<Ticket, Bool>,     // One group has every record.
  unused_seat: Grouped<Ticket, Int>,  // It's partial, and each group has one record.

  // Each prefix has half of the records.
  aisle: Unique<Ticket, (Int, Int), TwoParts<Int, Int>>,

  // Every key has the same first part.
  place: Unique<Ticket, (Bool, Int, Int), ThreeParts<Bool, Int, Int>>,

  // In each of these, one part is a record that has a rule.
  spot: Unique<Ticket, (Int, Span), TwoParts<Int, Span>>,
  span: Unique<Ticket, (Span, Int), TwoParts<Span, Int>>,
}

type Tickets = Collection<Ticket, Indexes>

fn seat_of(ticket: Ticket) -> Int { ticket.seat }
fn is_used(ticket: Ticket) -> Bool { ticket.is_used }
fn aisle_and_seat(ticket: Ticket) -> (Int, Int) { (ticket.seat % 2, ticket.seat) }
fn place_of(ticket: Ticket) -> (Bool, Int, Int) { (ticket.is_used, ticket.seat % 2, ticket.seat) }
fn span_of(ticket: Ticket) -> Span { Span { first: ticket.seat, last: ticket.seat + 1 } }
fn aisle_and_span(ticket: Ticket) -> (Int, Span) { (ticket.seat % 2, span_of(ticket)) }
fn span_and_seat(ticket: Ticket) -> (Span, Int) { (span_of(ticket), ticket.seat) }

fn unused_seat(ticket: Ticket) -> Int? {
  if ticket.is_used { none } else { ticket.seat }
}

// The order in which the keys come in.
type Arrival = rising | falling | shuffled

// Returns a ticket for each seat from 0, with ids from 1.
fn sold(size: Size, arrival: Arrival) -> Tickets {
  var seats = List.filled_by(size, seat => seat), rng = random.new(1)
  match arrival {
    :rising => {}
    :falling => seats.reverse()
    :shuffled => rng.shuffle(edit seats)
  }

  var tickets = Tickets.new(Indexes {
    seat: Unique.new(seat_of, ascending),
    is_used: Grouped.new(is_used, ascending),
    aisle: Unique.compound(aisle_and_seat, TwoParts(ascending, descending)),
    place: Unique.compound(place_of, ThreeParts(ascending, ascending, ascending)),
    spot: Unique.compound(aisle_and_span, TwoParts(ascending, ascending)),
    span: Unique.compound(span_and_seat, TwoParts(ascending, ascending)),
    unused_seat: Grouped.partial(unused_seat, descending),
  })

  for seat in seats {
    _ = tickets.insert(Ticket { seat }) catch _ { panic("these don't clash") }
  }

  tickets
}

type Call =
  | insert
  | replace
  | update
  | remove
  | batch_insert
  | batch_replace
  | batch_remove
  | batch_swap
  | refused_insert
  | refused_batch
  | missing_record
  | rows_by_id
  | get_by_key
  | group
  | bounds
  | prefix
  | long_prefix
  | shared_prefix
  | record_prefix
  | first_rows

// Makes a call about the first, the middle and the last record.
fn make(edit tickets: Tickets, call: Call) {
  size = tickets.size()
  for number in [1, size / 2, size] { make_about(edit tickets, call, Id(number), size + number) }
}

fn make_about(edit tickets: Tickets, call: Call, id: Id<Ticket>, free_seat: Int) {
  size = tickets.size()
  ticket = copy (tickets.get(id) else panic("it was sold"))
  spare = Ticket { seat: free_seat }
  match call {
    :insert => expect tickets.get(tickets.insert(spare)) == spare
    :replace => {
      tickets.replace(id, spare)
      expect tickets.get(id) == spare
    }
    :update => {
      tickets.update(id, record => record.is_used = true)
      expect tickets.get(id)?.is_used == true
    }
    :remove => expect tickets.remove(id) == ticket
    :batch_insert => expect tickets.apply([:insert(spare)]).size == 1
    :batch_replace => expect tickets.apply([:replace(id, spare)]) == [] and tickets.get(id) == spare
    :batch_remove => expect tickets.apply([:remove(id)]) == [] and tickets.get(id) is none
    :batch_swap => {
      other = copy (tickets.get(Id(2)) else panic("it was sold"))
      _ = tickets.apply([:replace(id, other), :replace(Id(2), ticket)])
      expect tickets.get(id) == other
    }
    :refused_insert => expect tickets.insert(ticket) fails Conflict { .. }
    :refused_batch => expect tickets.apply([:insert(spare), :insert(spare)]) fails Conflict { .. }
    :missing_record => expect tickets.apply([:remove(id), :remove(Id(0))]) fails Missing { .. }
    :rows_by_id => expect tickets.rows().at_or_after(id).first()?.record == ticket
    :get_by_key => expect tickets.by.seat.get(ticket.seat)?.id == id
    :group => expect tickets.by.is_used.group(false).get(Int(id) - 1)?.id == id
    :bounds => {
      all = tickets.by.seat.rows()
      expect all.before(ticket.seat).size() + all.after(ticket.seat).size() == size - 1
    }
    :prefix => {
      aisle = tickets.by.aisle.rows().with_prefix(ticket.seat % 2)
      expect aisle.size() == size / 2
    }
    :long_prefix => {
      aisle = tickets.by.place.rows().with_prefix_of_two(false, ticket.seat % 2)
      expect aisle.size() == size / 2
    }
    :shared_prefix => {
      expect tickets.by.place.rows().with_prefix(false).size() == size
    }
    :record_prefix => {
      aisle = tickets.by.spot.rows().with_prefix(ticket.seat % 2)
      expect aisle.size() == size / 2
      expect tickets.by.span.rows().with_prefix(span_of(ticket)).size() == 1
    }
    :first_rows => {
      var rows = tickets.by.seat.rows().reversed()
      expect rows.next()?.record.seat == size - 1 and rows.last()?.record.seat == 0
    }
  }
}

// Gives every record the next one's seat, in a single batch.
fn rotate_seats(edit tickets: Tickets) {
  size = tickets.size()
  last = tickets.by.seat.get(size - 1)?.id
  _ = tickets.apply(tickets.rows().map(row => {
    Change<Ticket>.replace(row.id, Ticket { seat: (row.record.seat + 1) % size })
  }))

  expect tickets.by.seat.get(0)?.id == last
}

test "each call that's measured does its job" {
  var tickets = sold(16, each(Arrival.all))
  save_and_load(tickets)
  rotate_seats(edit tickets)
  make(edit tickets, each(Call.all))
}
