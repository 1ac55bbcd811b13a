// Compares a collection of thousands of records with a list, through batches of up to hundreds of
// changes. model.tests tries more of the odd cases, but only has room for a few dozen records.

import multiindex { Change, Collection, Conflict, Grouped, Id, Missing, Range, Row, Unique }
import multiindex { TwoParts, ascending, descending }
import random { Rng }
import ./helpers { ignoring_case }

data Account { email: Text, team: Int, desk: Int, is_active: Bool }

data Indexes {
  team: Grouped<Account, Int>,
  email: Unique<Account, Text>,
  desk: Unique<Account, (Int, Int), TwoParts<Int, Int>>,
}

type Accounts = Collection<Account, Indexes>

const teams = 7

fn team_of(account: Account) -> Int { account.team }
fn team_and_desk(account: Account) -> (Int, Int) { (account.team, account.desk) }

fn active_email(account: Account) -> Text? {
  if account.is_active { account.email } else { none }
}

// Id n is at position n - 1, and a removed record leaves none there.
type Model = List<Account?>

fn model_after(model: Model, changes: [Change<Account>]) -> Model fails Missing<Account> {
  var next = copy model
  for change in changes {
    match change {
      :insert(record) => next.push(record)
      :replace(id, record) => next[position_in(next, id)] = record
      :remove(id) => next[position_in(next, id)] = none
    }
  }

  next
}

fn position_in(model: Model, id: Id<Account>) -> Int fails Missing<Account> {
  if model.get(Int(id) - 1) is not some(some(_)) { fail Missing { id } }
  Int(id) - 1
}

fn rows_of(model: Model) -> List<Row<Account>> {
  var rows = List<Row<Account>>()
  for at, slot in model {
    if slot is some(record) { rows.push(Row { id: Id(at + 1), record }) }
  }

  rows
}

// Returns what no other record may share with this one in an index.
fn claim_in(index: Str, account: Account) -> Text? {
  if index == "desk" { return "{account.team}/{account.desk}" }
  if account.is_active { account.email.upper_ascii() } else { none }
}

fn first_index_with_clash(model: Model) -> Text? {
  for index in ["email", "desk"] {
    claims = model.filter_map(slot => claim_in(index, try slot))
    if Set.of(claims).size < claims.size { return index }
  }

  none
}

fn expect_rows<K: Owned, P: Owned>(range: Range<Account, K, P>, expected: [Row<Account>]) {
  expect range.map(row => Row { ..row }) == expected
}

fn expect_lookups_match_scans(accounts: Accounts, model: Model, edit rng: Rng) {
  rows = rows_of(model)
  active = rows.filter(row => row.record.is_active).sorted_by(row => row.record.email.upper_ascii())
  by_desk = rows.sorted_by(row => (row.record.team, -row.record.desk))
  expect accounts.size() == rows.size
  expect_rows(accounts.rows(), rows)
  expect_rows(accounts.by.team.rows(), rows.sorted_by(row => -row.record.team))
  expect_rows(accounts.by.email.rows(), active)
  expect_rows(accounts.by.desk.rows(), by_desk)
  for at, slot in model { expect accounts.get(Id(at + 1)) == slot }
  for row in active {
    expect accounts.by.email.get(row.record.email.upper_ascii()) == row
  }

  team = Int(rng.below(teams))
  desk = rng.choice(rows)?.record.desk else 0
  expect_rows(accounts.by.team.group(team), rows.filter(row => row.record.team == team))
  expect_rows(
    accounts.by.desk.rows().after((team, desk)).reversed().with_prefix(team),
    by_desk.filter(row => row.record.team == team and row.record.desk < desk).reversed(),
  )
}

// Its keys are almost certainly free.
fn stranger(edit rng: Rng) -> Account {
  Account {
    email: "{if rng.below(2) == 0 { "a" } else { "A" }}{rng.below(1 << 40)}",
    team: rng.below(teams),
    desk: rng.below(1 << 40),
    is_active: rng.below(4) > 0,
  }
}

// Returns changes that can be accepted in any order: inserts, removals, and a ring of records that
// each take the next one's keys.
fn good_changes(model: Model, is_growing: Bool, edit rng: Rng) -> List<Change<Account>> {
  var rows = rows_of(model)
  rng.shuffle(edit rows)
  scale = rng.choice([2, 30, 400]) else 0
  var changes = List<Change<Account>>()
  for _ in 0..rng.below(if is_growing { 2 * scale } else { 2 }) {
    changes.push(:insert(stranger(edit rng)))
  }

  ring = rows.split_off(rows.size - min(rows.size, rng.below(scale)))
  for at, row in ring {
    changes.push(:replace(row.id, ring[(at + 1) % ring.size].record))
  }

  for row in rows.first_items(rng.below(if is_growing { scale / 2 } else { 3 * scale })) {
    changes.push(:remove(row.id))
  }

  changes
}

// Returns a change that's likely to be refused.
fn bad_change(model: Model, edit rng: Rng) -> Change<Account> {
  other = stranger(edit rng)
  holder = rng.choice(rows_of(model))?.record else other
  match rng.below(3) {
    0 => :insert(Account { ..other, email: holder.email.upper_ascii(), is_active: true })
    1 => :replace(Id(1 + rng.below(model.size + 1)), Account { ..holder, is_active: false })
    else => :remove(Id(model.size + 1000))
  }
}

// Returns "accepted", "missing" or the name of the index that had a clash.
fn apply_to_both(edit accounts: Accounts, edit model: Model, changes: [Change<Account>]) -> Text {
  next = model_after(model, changes) catch expected {
    expect accounts.apply(changes) fails Missing(missing) and missing == expected
    return "missing"
  }

  inserted = accounts.apply(changes) catch Conflict(conflict) {
    expect conflict.index == first_index_with_clash(next)
    (first, second) = (conflict.first, conflict.second)
    expect first != second
    expect claim_in(conflict.index, first.record) is some(key)
      and claim_in(conflict.index, second.record) == key
    for claimant in [first, second] {
      expect if claimant.id is some(id) {
        Int(id) <= model.size and next[Int(id) - 1] == claimant.record
      } else {
        next[model.size..].has(claimant.record)
      }
    }

    return conflict.index
  }

  expect first_index_with_clash(next) is none
  expect inserted == List.filled_by(next.size - model.size, n => Id<Account>(model.size + n + 1))
  model = next
  "accepted"
}

fn edit_one_in_both(edit accounts: Accounts, edit model: Model, edit rng: Rng) {
  record = stranger(edit rng)
  at = rng.below(model.size + 1)
  if model.get(at) is not some(some(_)) {
    model.push(record)
    expect accounts.insert(record) == Id<Account>(model.size)
  } else if rng.below(3) == 0 {
    expect accounts.remove(Id(at + 1)) == model[at].take()
  } else if edit model[at] is some(stored) {
    accounts.update(Id(at + 1), account => account.team = record.team)
    stored.team = record.team
  }
}

test "a collection that grows to thousands of records and shrinks again agrees with a list" {
  set_time_limit(120s)
  var rng = random.new(1), model = Model(), outcomes = Set<Text>(), largest = 0
  var accounts = Accounts.new(Indexes {
    team: Grouped.new(team_of, descending),
    email: Unique.partial(active_email, ignoring_case),
    desk: Unique.compound(team_and_desk, TwoParts(ascending, descending)),
  })

  for round in 0..120 {
    var changes = good_changes(model, round < 70, edit rng)
    if rng.below(3) == 0 { changes.push(bad_change(model, edit rng)) }
    rng.shuffle(edit changes)
    outcomes.add(apply_to_both(edit accounts, edit model, changes))
    for _ in 0..20 { edit_one_in_both(edit accounts, edit model, edit rng) }
    expect_lookups_match_scans(accounts, model, edit rng)
    largest = max(largest, accounts.size())
  }

  expect largest > 4000 and accounts.size() < largest / 4
  expect outcomes.keys().sorted() == ["accepted", "desk", "email", "missing"]
}
