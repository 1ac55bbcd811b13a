// Examples of saving a collection and loading it again.

import json { Json }
import multiindex { BadId, Collection, Conflict, Id, IdProblem, Range, RecordIndex, Row, Saved }
import multiindex { Grouped, MultiGrouped, MultiUnique, Unique, ascending }
import ./helpers { ids, ignoring_case, itself }

data Account { email: Text, team: Text = "red", tags: List<Text> = [], is_active: Bool = true }

Account is Json

data Indexes {
  email: Unique<Account, Text>,
  team: Grouped<Account, Text>,
  tags: MultiGrouped<Account, Text>,
}

data UniqueTeams {
  email: Unique<Account, Text>,
  team: Unique<Account, Text>,
  tags: MultiGrouped<Account, Text>,
}

data UniqueTags {
  email: Unique<Account, Text>,
  team: Grouped<Account, Text>,
  tags: MultiUnique<Account, Text>,
}

data OnlyTeams { team: Grouped<Account, Text> }

type Accounts = Collection<Account, Indexes>

fn active_email(account: Account) -> Text? {
  if account.is_active { account.email } else { none }
}

fn email_of(account: Account) -> Text { account.email }
fn team_of(account: Account) -> Text { account.team }
fn tags_of(account: Account) -> List<Text> { account.tags }

fn indexes() -> Indexes {
  Indexes {
    email: Unique.partial(active_email, ignoring_case),
    team: Grouped.new(team_of, ascending),
    tags: MultiGrouped.new(tags_of, ignoring_case),
  }
}

fn unique_teams() -> UniqueTeams {
  Indexes { email, tags, .. } = indexes()
  UniqueTeams { email, team: Unique.new(team_of, ascending), tags }
}

fn unique_tags() -> UniqueTags {
  Indexes { email, team, .. } = indexes()
  UniqueTags { email, team, tags: MultiUnique.new(tags_of, ignoring_case) }
}

// Returns accounts 1, 3 and 4.
fn three_accounts() -> Accounts {
  var accounts = Accounts.new(indexes())
  _ = accounts.insert(Account { email: "a@x", tags: ["tea", "Jam"] })
  _ = accounts.insert(Account { email: "b@x", team: "blue", tags: ["tea"] })
  _ = accounts.insert(Account { email: "c@x", tags: ["jam", "JAM"] })
  _ = accounts.insert(Account { email: "A@X", team: "blue", is_active: false })
  _ = accounts.remove(Id(2))
  accounts
}

fn expect_three_accounts(accounts: Accounts) {
  original = three_accounts()
  expect ids(accounts.rows()) == [1, 3, 4]
  expect original.rows().all(row => accounts.get(row.id) == row.record)
  expect accounts.by.email.get("C@X")?.id == Id<Account>(3)
  expect accounts.by.email.get("A@X")?.id == Id<Account>(1)
  expect ids(accounts.by.team.group("red")) == [1, 3]
  expect accounts.by.tags.rows().with_keys().map(((tag, row)) => "{tag} {row.id}")
    == ["Jam 1", "jam 3", "tea 1"]
}

fn through_json<R: Owned + Json>(saved: Saved<R>) -> Saved<R> {
  json.decode_saved<Saved<R>>(json.encode(saved))
}

test "the records are loaded under the same ids, whichever order they're in" {
  var saved = three_accounts().save()
  if each(false, true) { saved.rows.reverse() }
  expect_three_accounts(Accounts.load(saved, indexes()))
  expect_three_accounts(Accounts.load(through_json(saved), indexes()))
}

test "a loaded collection can be edited, apart from the one that was saved" {
  original = three_accounts()
  var loaded = Accounts.load(original.save(), original.by)
  expect loaded.insert(Account { email: "C@x" }) fails conflict
    and conflict.first.id == Id<Account>(3)
    and conflict.second.id is none
  expect loaded.insert(Account { email: "b@x" }) == Id<Account>(5)

  _ = loaded.apply([
    :replace(Id(1), Account { email: "c@x", tags: ["tea", "Jam"] }),
    :replace(Id(3), Account { email: "a@x", tags: ["jam", "JAM"] }),
  ])
  expect loaded.by.email.get("a@x")?.id == Id<Account>(3)
  expect_three_accounts(original)
}

test "a removed record's id isn't given out again after loading" {
  var accounts = three_accounts()
  for number in each(1, 4)..=4 { _ = accounts.remove(Id(number)) }
  var loaded = Accounts.load(accounts.save(), indexes())
  expect loaded.insert(Account { email: "d@x" }) == Id<Account>(5)
}

fn expect_load_to_clash<I: record of RecordIndex<Account>>(
  saved: Saved<Account>,
  take new_indexes: I,
  expected: (Text, Int, Int),
) {
  (index, first, second) = expected
  expect Collection<Account, I>.load(saved, new_indexes) fails Conflict(conflict)
    and conflict.index == index
    and conflict.first.id == Id<Account>(first)
    and conflict.second.id == Id<Account>(second)
}

test "a clash in a new index names both saved ids, the lower one first" {
  var saved = three_accounts().save()
  if each(false, true) { saved.rows.reverse() }
  every_email = Indexes { ..indexes(), email: Unique.new(email_of, ignoring_case) }
  expect_load_to_clash(saved, unique_teams(), ("team", 1, 3))
  expect_load_to_clash(saved, unique_tags(), ("tags", 1, 3))
  expect_load_to_clash(saved, every_email, ("email", 1, 4))
}

type ListIndexes = (MultiGrouped<List<Int>, Int>, MultiUnique<List<Int>, Int>)

test "of three saved records that share a key, the two lowest ids are named" {
  saved = Saved<List<Int>> {
    rows: [
      Row { id: Id(9), record: [5] },
      Row { id: Id(4), record: [6, 5] },
      Row { id: Id(7), record: [5, 5] },
    ],
    next_id: Id(10),
  }

  in_a_tuple: ListIndexes =
    (MultiGrouped.new(itself, ascending), MultiUnique.new(itself, ascending))
  expect Collection<List<Int>, ListIndexes>.load(saved, in_a_tuple) fails Conflict(conflict)
    and "{conflict}" == "record 4 and record 7 would share a key in the index 1"
}

test "indexes can be dropped" {
  only_teams = OnlyTeams { team: Grouped.new(team_of, ascending) }
  loaded = Collection<Account, OnlyTeams>.load(three_accounts().save(), only_teams)
  expect ids(loaded.by.team.group("blue")) == [4]
}

test "an empty collection loads as one, even with indexes that have rows" {
  var loaded = Accounts.load(Accounts.new(indexes()).save(), three_accounts().by)
  expect loaded.size() == 0 and loaded.by.email.rows().is_empty()
  expect loaded.by.team.rows().is_empty() and loaded.by.tags.rows().is_empty()
  expect loaded.insert(Account { email: "a@x" }) == Id<Account>(1)
}

// Returns data that has been through JSON. Its accounts clash only if their team has to be unique.
fn saved_under(numbers: [Int], next_id: Int) -> Saved<Account> {
  through_json(Saved {
    rows: List.filled_by(numbers.size, at => Row<Account> {
      id: Id(numbers[at]),
      record: Account { email: "{at}@x" },
    }),
    next_id: Id(next_id),
  })
}

fn expect_bad_id(saved: Saved<Account>, number: Int, reason: IdProblem) {
  expected = BadId<Account> { id: Id(number), reason }
  for rows in [saved.rows, saved.rows.reversed()] {
    reordered = Saved { ..saved, rows }
    expect Accounts.load(reordered, indexes()) fails BadId(bad) and bad == expected
    expect Collection<Account, UniqueTeams>.load(reordered, unique_teams()) fails BadId(problem)
      and problem == expected
  }
}

test "a bad id is named, before any conflict" {
  for id in [1, 4] { expect_bad_id(saved_under([1, id, 4], 5), id, :repeated) }
  for id in [0, Int.min_value()] { expect_bad_id(saved_under([1, id, 4], 5), id, :below_one) }
  for id in [5, Int.max_value()] { expect_bad_id(saved_under([1, id, 4], 5), id, :too_high) }
}

test "the lowest bad id is named, and as below 1 or else too high if it's bad in several ways" {
  expect_bad_id(saved_under([7, 2, 5], 5), 5, :too_high)
  expect_bad_id(saved_under([7, 2, 2], 5), 2, :repeated)
  expect_bad_id(saved_under([9, 0], 5), 0, :below_one)
  expect_bad_id(saved_under([7, 7], 5), 7, :too_high)
  expect_bad_id(saved_under([0], 0), 0, :below_one)
}

fn message_for(number: Int, reason: IdProblem) -> Text {
  "{BadId<Account> { id: Id(number), reason }}"
}

test message_for {
  4, :repeated  => "the saved id 4 is repeated"
  0, :below_one => "the saved id 0 is below 1"
  5, :too_high  => "the saved id 5 is too high, since the next id has to be above it"
}

test "only the next id decides how high an id may be, and new ids count on from it" {
  // An earlier version had a rule of its own for ids above this. That rule is gone.
  former_limit = 9_000_000_000_000_000_000

  high = each(5, 70, former_limit, former_limit + 1)
  for next_id in [5, high] {
    expect_bad_id(saved_under([4, high, 1], next_id), high, :too_high)
  }

  next_id = high + each(1, 2)
  var loaded = Accounts.load(saved_under([4, high, 1], next_id), indexes())
  expect loaded.insert(Account { email: "d@x" }) == Id<Account>(next_id)
  expect ids(Accounts.load(loaded.save(), indexes()).rows()) == [1, 4, high, next_id]
}

test "a next id of 1 or less loads only with no records, and gives no id below 1" {
  next_id = each(Int.min_value(), -3, 0, 1)
  expect_bad_id(saved_under([1], next_id), 1, :too_high)
  expect_bad_id(saved_under([1, 3, 4], next_id), 1, :too_high)

  var empty = Accounts.load(saved_under([], next_id), indexes())
  expect empty.insert(Account { email: "d@x" }) == Id<Account>(1)
}

// So the test above covers a next id that was lost.
test "a next id that's left out of the JSON counts as 1" {
  expect json.decode_saved<Saved<Account>>(`{"rows":[]}`) == saved_under([], 1)
  expect json.decode_saved<Saved<Account>>(`{"rows":[{"id":1,"record":{"email":"0@x"}}]}`)
    == saved_under([1], 1)
}

test "200,000 accounts with the odd ones removed load under their even ids" {
  set_time_limit(120s)
  var accounts = Accounts.new(indexes())
  for n in 1..=200_000 {
    _ = accounts.insert(Account { email: "{n}@x", team: "team {n % 7}", tags: ["tea", "{n % 99}"] })
  }

  for n in 1..=200_000 by 2 { _ = accounts.remove(Id(n)) }
  loaded = Accounts.load(through_json(accounts.save()), indexes())
  expect loaded.size() == 100_000
  for n in 1..=200_000 { expect loaded.get(Id(n)) == accounts.get(Id(n)) }
}

data NoIndexes {}

// Saves the records, after removing the first.
fn saved_from<R: Owned + Copy>(records: List<R>) -> Saved<R> {
  var collection = Collection<R, NoIndexes>.new(NoIndexes {})
  for record in records { _ = collection.insert(record) }
  _ = collection.remove(Id(1))
  collection.save()
}

// Users keep this in their files, so later versions have to read it.
test "the JSON has the rows and the next id" {
  expect json.encode(saved_from<Text>(["gull", "tern"]))
    == `{"rows":[{"id":2,"record":"tern"}],"next_id":3}`

  saved = json.decode_saved<Saved<Text>>(`{"rows":[{"id":6,"record":"tern"}],"next_id":7}`)
  var names = Collection<Text, NoIndexes>.load(saved, NoIndexes {})
  expect names.get(Id(6)) == "tern" and names.insert("auk") == Id<Text>(7)
}

type Badge { holder_name: Text }
Badge is Json { casing = :camel }

type Pass = guest | staff(Badge)
Pass is Json { tag = :member("type") }

fn expect_json_keeps<R: Owned + Copy + Equal + Json>(records: List<R>) {
  saved = saved_from(records)
  expect through_json(saved) == saved
}

test "any record that has a JSON form comes back from JSON" (
  badges: List<Badge>,
  passes: List<Pass>,
  optionals: List<Int?>,
  tuples: List<(Text, List<Badge>)>,
) {
  expect_json_keeps(badges)
  expect_json_keeps(passes)
  expect_json_keeps(optionals)
  expect_json_keeps(tuples)
}

data PriceV1 is Json { dollars: u32 }
data Price { cents: Int }

Price is Json {
  version = 2
  fn upgrade(take earlier: PriceV1) -> Price { Price { cents: Int(earlier.dollars) * 100 } }
}

test "a record's version is written, and an earlier one is upgraded" {
  saved = json.decode_saved<Saved<Price>>(`{"rows":[{"id":2,"record":{"dollars":3}}],"next_id":3}`)
  expect json.encode(saved)
    == `{"rows":[{"id":2,"record":{"stet_version":2,"cents":300}}],"next_id":3}`
}

data Unmarked is Json { prices: Saved<Price> }

// README.md warns of this. The upgrade is skipped, and no version is written for the next one.
test "a Saved has no versions inside a record that doesn't say is_saved" {
  text = `{"prices":{"rows":[{"id":2,"record":{"cents":3}}],"next_id":3}}`
  expect json.encode(json.decode_saved<Unmarked>(text)) == text
}

data Column { cell: fn(Account) -> Text }

test "records that have no JSON form are saved and loaded as a value" {
  saved = saved_from<Column>([
    Column { cell: team_of },
    Column { cell: email_of },
    Column { cell: team_of },
  ])

  columns = Collection<Column, NoIndexes>.load(saved, NoIndexes {})
  expect ids(columns.rows()) == [2, 3]
  expect columns.rows().map(row => row.record.cell(Account { email: "a@x" })) == ["a@x", "red"]
}
