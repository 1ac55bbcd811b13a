// Compares a collection with a plain list of records, which is scanned for every lookup and copied
// for every edit. The model's keys and orderings are written apart from the indexes' own.

import multiindex {
  Change, Claimant, Collection, Conflict, Grouped, Id, Missing, Range, Row, Unique,
}
import multiindex { BadId, Saved, TwoParts, ascending, descending }
import random
import ./helpers { by_halves }

// The numbers are few, so that records often clash.
type Small = Int where 0 <= it < 12
type Team = Int where 0 <= it < 3

data Member { badge: Small, team: Team, desk: Small, is_active: Bool }

data Indexes {
  team: Grouped<Member, Int>,
  badge: Unique<Member, Int>,
  idle_desk: Grouped<Member, Int>,
  desk: Unique<Member, (Int, Int), TwoParts<Int, Int>>,
}

type Members = Collection<Member, Indexes>

fn team_of(member: Member) -> Int { member.team }

fn active_badge(member: Member) -> Int? {
  if member.is_active { member.badge } else { none }
}

fn idle_desk(member: Member) -> Int? {
  if member.is_active { none } else { member.desk }
}

fn team_and_desk(member: Member) -> (Int, Int) { (member.team, member.desk) }

fn no_members() -> Members {
  Members.new(Indexes {
    team: Grouped.new(team_of, descending),
    badge: Unique.partial(active_badge, by_halves),
    idle_desk: Grouped.partial(idle_desk, by_halves),
    desk: Unique.compound(team_and_desk, TwoParts(ascending, descending)),
  })
}

type Model { rows: List<Row<Member>> = [], inserted: Int = 0 }

// Returns the model as the changes would leave it, whether or not that has a clash.
fn Model.after(self, changes: [Change<Member>]) -> Model fails Missing<Member> {
  var next = copy self
  for change in changes {
    match change {
      :insert(record) => {
        next.inserted += 1
        next.rows.push(Row { id: Id(next.inserted), record })
      }
      :replace(id, record) => next.rows[next.position_of(id)].record = record
      :remove(id) => _ = next.rows.remove(next.position_of(id))
    }
  }

  next
}

fn Model.first_missing(self, changes: [Change<Member>]) -> Id<Member>? {
  _ = @after(changes) catch missing { return missing.id }
  none
}

fn Model.position_of(self, id: Id<Member>) -> Int fails Missing<Member> {
  @rows.find_where(row => row.id == id) else fail Missing { id }
}

fn clash_in(index: Str, a: Member, b: Member) -> Bool {
  match index {
    "badge" => a.is_active and b.is_active and a.badge / 2 == b.badge / 2
    "desk" => a.team == b.team and a.desk == b.desk
    else => false
  }
}

fn Model.first_index_with_clash(self) -> Str? {
  from constants

  for index in ["badge", "desk"] {
    if @rows.any(a => @rows.any(b => a.id != b.id and clash_in(index, a.record, b.record))) {
      return index
    }
  }

  none
}

// Returns the position of the first change that names or inserts a record, or -1 if none does.
fn Model.first_mention(self, changes: [Change<Member>], id: Id<Member>) -> Int {
  var inserted = @inserted
  for at, change in changes {
    match change {
      :insert(_) => {
        inserted += 1
        if Int(id) == inserted { return at }
      }
      :replace(named, _) | :remove(named) => if named == id { return at }
    }
  }

  -1
}

fn expect_real_conflict(conflict: Conflict<Member>, before: Model, changes: [Change<Member>]) {
  after = before.after(changes)
  expect conflict.index == after.first_index_with_clash()
  claimants = after.rows.map(row => Claimant {
    id: if Int(row.id) <= before.inserted { row.id } else { none },
    record: row.record,
  })

  // They're two different records, and the first was either left alone or named earlier.
  first = claimants.find(conflict.first) else panic("the first record isn't in the end result")
  second = claimants.find_last_where(claimant => claimant == conflict.second)
    else panic("the second record isn't in the end result")
  expect before.first_mention(changes, after.rows[first].id)
    < before.first_mention(changes, after.rows[second].id)
  expect clash_in(conflict.index, conflict.first.record, conflict.second.record)
}

fn expect_rows<K: Owned, P: Owned>(range: Range<Member, K, P>, expected: [Row<Member>]) {
  expect range.map(row => Row { ..row }) == expected
  expect range.reversed().map(row => Row { ..row }) == expected.reversed()
  expect range.size() == expected.size and range.last() == expected.last()
}

fn expect_lookups_match_scans(members: Members, model: Model) {
  rows = model.rows
  expect members.size() == rows.size
  expect_rows(members.rows(), rows)
  for id in 0..=model.inserted + 1 {
    expect members.get(Id(id)) == rows.first_where(row => Int(row.id) == id)?.record
  }

  active = rows.filter(row => row.record.is_active).sorted_by(row => row.record.badge / 2)
  idle = rows.filter(row => not row.record.is_active).sorted_by(row => row.record.desk / 2)
  by_desk = rows.sorted_by(row => (row.record.team, -row.record.desk))
  expect_rows(members.by.team.rows(), rows.sorted_by(row => -row.record.team))
  expect_rows(members.by.badge.rows(), active)
  expect_rows(members.by.desk.rows(), by_desk)

  for key in 0..=12 {
    expect members.by.badge.get(key) == active.first_where(row => row.record.badge / 2 == key / 2)

    range = members.by.idle_desk.rows()
    expect_rows(members.by.idle_desk.group(key), idle.filter(row => row.record.desk / 2 == key / 2))
    expect_rows(range.after(key), idle.filter(row => row.record.desk / 2 > key / 2))
    expect_rows(range.before(key), idle.filter(row => row.record.desk / 2 < key / 2))
    expect_rows(
      range.at_or_after(4).at_or_before(key),
      idle.filter(row => 2 <= row.record.desk / 2 <= key / 2),
    )
  }

  for team in 0..=3 {
    mates = by_desk.filter(row => row.record.team == team)
    expect_rows(members.by.team.group(team), rows.filter(row => row.record.team == team))
    expect_rows(members.by.desk.rows().with_prefix(team), mates)
    expect members.by.desk.get((team, 5)) == mates.first_where(row => row.record.desk == 5)
  }
}

// Makes a lone change through its own method, and any others as a batch.
fn send(edit members: Members, changes: [Change<Member>]) -> List<Id<Member>> {
  match changes {
    [:insert(record)] => return [members.insert(record)]
    [:replace(id, record)] => members.replace(id, record)
    [:remove(id)] => {
      expected = members.get(id)
      expect members.remove(id) == expected
      if expected is none { fail Missing { id } }
    }
    else => return members.apply(changes)
  }

  []
}

// Returns true if the changes were accepted.
fn apply_to_both(edit members: Members, edit model: Model, changes: [Change<Member>]) -> Bool {
  inserted = send(edit members, changes) catch problem {
    match problem {
      Missing(missing) => expect model.first_missing(changes) == missing.id
      Conflict(conflict) => expect_real_conflict(conflict, model, changes)
    }

    return false
  }

  next = model.after(changes)
  expect next.first_index_with_clash() is none
  expect inserted
    == List.filled_by(next.inserted - model.inserted, n => Id<Member>(model.inserted + n + 1))
  model = next
  true
}

// A Small here picks one of the stored records, or now and then an id that may not be in use.
type Step = insert(Member) | replace(Small, Member) | remove(Small) | swap(Small, Small)

fn Model.pick(self, choice: Small) -> Row<Member> {
  if choice > 0 and not @rows.is_empty() { return @rows[choice % @rows.size] }
  Row { id: Id(@inserted / 2 + 1), record: Member { badge: 0, team: 0, desk: 0, is_active: true } }
}

fn Model.changes_for(self, step: Step) -> List<Change<Member>> {
  match step {
    :insert(record) => [:insert(record)]
    :replace(choice, record) => [:replace(@pick(choice).id, record)]
    :remove(choice) => [:remove(@pick(choice).id)]
    :swap(a, b) => [:replace(@pick(a).id, @pick(b).record), :replace(@pick(b).id, @pick(a).record)]
  }
}

// Returns how many of the batches were accepted.
fn run(batches: [List<Step>], reloads: Bool = false) -> Int {
  var members = no_members(), model = Model {}, accepted = 0
  for steps in batches {
    changes = steps.flat_map(step => model.changes_for(step))
    if apply_to_both(edit members, edit model, changes) { accepted += 1 }
    if reloads { members = Members.load(members.save(), members.by) }
    expect_lookups_match_scans(members, model)
  }

  accepted
}

test "single edits agree with the model" (steps: List<Step>) {
  _ = run(steps.map(step => [step].list()))
}

test "batches agree with the model" (batches: List<List<Step>>) { _ = run(batches) }

fn random_step(edit rng: random.Rng) -> Step {
  member = Member {
    badge: rng.below(12),
    team: rng.below(3),
    desk: rng.below(12),
    is_active: rng.below(3) == 0,
  }

  match rng.below(8) {
    0..=3 => :insert(member)
    4 | 5 => :replace(rng.below(12), member)
    6 => :remove(rng.below(12))
    else => :swap(rng.below(12), rng.below(12))
  }
}

test "a long run, which both accepts and refuses many batches, agrees with the model" {
  var rng = random.new(each(1, 2, 3))
  batches = List.filled_by(400, _ => List.filled_by(1 + rng.below(3), _ => random_step(edit rng)))
  expect 80 < run(batches) < 320
}

test "saving and loading after each batch changes no answer" (batches: List<List<Step>>) {
  _ = run(batches, reloads: true)
}

fn lowest_bad_id(saved: Saved<Member>) -> Id<Member>? {
  ids = saved.rows.map(row => row.id)
  ids.filter(id => Int(id) < 1 or id >= saved.next_id or ids.count(other => other == id) > 1).min()
}

// Returns none if the data was refused, as it should have been.
fn checked_load(saved: Saved<Member>) -> Members? {
  bad_id = lowest_bad_id(saved)
  clashing_index = Model { rows: saved.rows }.first_index_with_clash()
  members = Members.load(saved, no_members().by) catch problem {
    match problem {
      BadId(bad) => expect bad_id == bad.id
      Conflict(conflict) => {
        expect bad_id is none and conflict.index == clashing_index
        expect clash_in(conflict.index, conflict.first.record, conflict.second.record)
        expect conflict.first.id is some(first)
          and conflict.second.id is some(second)
          and first < second
          and saved.rows.has(Row { id: first, record: conflict.first.record })
          and saved.rows.has(Row { id: second, record: conflict.second.record })
      }
    }

    return none
  }

  expect bad_id is none and clashing_index is none
  expect_rows(members.rows(), saved.rows.sorted_by(row => row.id))
  members
}

test "any data is loaded or refused as the model says" (saved: Saved<Member>) {
  _ = checked_load(saved)
}

// Half of these are above every Small, so that much of the data loads.
type NextId = Int where 0 <= it < 24

test "data with small ids loads as a collection that agrees with the model" (
  rows: List<(Small, Member)>,
  next_id: NextId,
  steps: List<Step>,
) {
  saved = Saved<Member> {
    rows: rows.map(((id, record)) => Row<Member> { id: Id(id), record }),
    next_id: Id(next_id),
  }

  var members = checked_load(saved) else return
  var model = Model { rows: saved.rows.sorted_by(row => row.id), inserted: max(next_id - 1, 0) }
  expect_lookups_match_scans(members, model)
  for step in steps {
    _ = apply_to_both(edit members, edit model, model.changes_for(step))
    expect_lookups_match_scans(members, model)
  }
}
