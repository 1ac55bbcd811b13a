// Examples of saving a collection and loading it again.

import json { Json }
import multiindex { BadId, Collection, Conflict, Id, IdProblem, Range, RecordIndex, Row, Saved }
import multiindex { Grouped, MultiGrouped, MultiUnique, Unique, ascending }
import ./helpers { ids, ignoring_case }

data Account { email: Text, team: Text = "red", tags: List<Text> = [], is_active: Bool = true }

Account is Json

data Indexes {
  email: Unique<Account, Text>,
  team: Grouped<Account, Text>,
  tags: MultiGrouped<Account, Text>,
}

data UniqueTeams {
  email: Unique<Account, Text>,
  team: Unique<Account, Text>,
  tags: MultiGrouped<Account, Text>,
}

data UniqueTags {
  email: Unique<Account, Text>,
  team: Grouped<Account, Text>,
  tags: MultiUnique<Account, Text>,
}

data OnlyTeams { team: Grouped<Account, Text> }

type Accounts = Collection<Account, Indexes>

fn active_email(account: Account) -> Text? {
  if account.is_active { account.email } else { none }
}

fn email_of(account: Account) -> Text { account.email }
fn team_of(account: Account) -> Text { account.team }
fn tags_of(account: Account) -> List<Text> { account.tags }

fn indexes() -> Indexes {
  Indexes {
    email: Unique.partial(active_email, ignoring_case),
    team: Grouped.new(team_of, ascending),
    tags: MultiGrouped.new(tags_of, ignoring_case),
  }
}

fn unique_teams() -> UniqueTeams {
  Indexes { email, tags, .. } = indexes()
  UniqueTeams { email, team: Unique.new(team_of, ascending), tags }
}

fn unique_tags() -> UniqueTags {
  Indexes { email, team, .. } = indexes()
  UniqueTags { email, team, tags: MultiUnique.new(tags_of, ignoring_case) }
}

// Returns accounts 1, 3 and 4.
fn three_accounts() -> Accounts {
  var accounts = Accounts.new(indexes())
  _ = accounts.insert(Account { email: "a@x", tags: ["tea", "Jam"] })
  _ = accounts.insert(Account { email: "b@x", team: "blue", tags: ["tea"] })
  _ = accounts.insert(Account { email: "c@x", tags: ["jam", "JAM"] })
  _ = accounts.insert(Account { email: "A@X", team: "blue", is_active: false })
  _ = accounts.remove(Id(2))
  accounts
}

fn expect_three_accounts(accounts: Accounts) {
  original = three_accounts()
  expect ids(accounts.rows()) == [1, 3, 4]
  expect original.rows().all(row => accounts.get(row.id) == row.record)
  expect accounts.by.email.get("C@X")?.id == Id<Account>(3)
  expect accounts.by.email.get("A@X")?.id == Id<Account>(1)
  expect ids(accounts.by.team.group("red")) == [1, 3]
  expect accounts.by.tags.rows().with_keys().map(((tag, row)) => "{tag} {row.id}")
    == ["Jam 1", "jam 3", "tea 1"]
}

fn through_json<R: Owned + Json>(saved: Saved<R>) -> Saved<R> {
  json.decode_saved<Saved<R>>(json.encode(saved))
}

test "the records are loaded under the same ids, whichever order they're in" {
  var saved = three_accounts().save()
  if each(false, true) { saved.rows.reverse() }
  expect_three_accounts(Accounts.load(saved, indexes()))
  expect_three_accounts(Accounts.load(through_json(saved), indexes()))
}

test "a loaded collection can be edited, apart from the one that was saved" {
  original = three_accounts()
  var loaded = Accounts.load(original.save(), original.by)
  expect loaded.insert(Account { email: "C@x" }) fails conflict
    and conflict.first.id == Id<Account>(3)
    and conflict.second.id is none
  expect loaded.insert(Account { email: "b@x" }) == Id<Account>(5)

  _ = loaded.apply([
    :replace(Id(1), Account { email: "c@x", tags: ["tea", "Jam"] }),
    :replace(Id(3), Account { email: "a@x", tags: ["jam", "JAM"] }),
  ])
  expect loaded.by.email.get("a@x")?.id == Id<Account>(3)
  expect_three_accounts(original)
}

test "a removed record's id isn't given out again after loading" {
  var accounts = three_accounts()
  for number in each(1, 4)..=4 { _ = accounts.remove(Id(number)) }
  var loaded = Accounts.load(accounts.save(), indexes())
  expect loaded.insert(Account { email: "d@x" }) == Id<Account>(5)
}

fn expect_load_to_clash<I: record of RecordIndex<Account>>(
  saved: Saved<Account>,
  take new_indexes: I,
  expected: (Text, Int, Int),
) {
  (index, first, second) = expected
  expect Collection<Account, I>.load(saved, new_indexes) fails Conflict(conflict)
    and conflict.index == index
    and conflict.first.id == Id<Account>(first)
    and conflict.second.id == Id<Account>(second)
}

test "a clash in a new index names both saved ids, the lower one first" {
  var saved = three_accounts().save()
  if each(false, true) { saved.rows.reverse() }
  every_email = Indexes { ..indexes(), email: Unique.new(email_of, ignoring_case) }
  expect_load_to_clash(saved, unique_teams(), ("team", 1, 3))
  expect_load_to_clash(saved, unique_tags(), ("tags", 1, 3))
  expect_load_to_clash(saved, every_email, ("email", 1, 4))
}

test "indexes can be dropped" {
  only_teams = OnlyTeams { team: Grouped.new(team_of, ascending) }
  loaded = Collection<Account, OnlyTeams>.load(three_accounts().save(), only_teams)
  expect ids(loaded.by.team.group("blue")) == [4]
}

test "an empty collection loads as one, even with indexes that have rows" {
  var loaded = Accounts.load(Accounts.new(indexes()).save(), three_accounts().by)
  expect loaded.size() == 0 and loaded.by.email.rows().is_empty()
  expect loaded.by.team.rows().is_empty() and loaded.by.tags.rows().is_empty()
  expect loaded.insert(Account { email: "a@x" }) == Id<Account>(1)
}

fn with_id_3_changed_to(number: Int) -> Saved<Account> {
  var saved = three_accounts().save()
  saved.rows[1].id = Id(number)
  through_json(saved)
}

test "a bad id is named, before any conflict" {
  (number, words) = each(
    (1, "is repeated"),
    (4, "is repeated"),
    (0, "is below 1"),
    (Int.min_value(), "is below 1"),
    (5, "is too high, since the next id has to be above it"),
    (9_000_000_000_000_000_001, "is too high, since the next id has to be above it"),
    (Int.max_value(), "is too high, since the next id has to be above it"),
  )

  var saved = with_id_3_changed_to(number)
  if each(false, true) { saved.rows.reverse() }
  expect Accounts.load(saved, indexes()) fails BadId(bad) and Int(bad.id) == number
  expect Collection<Account, UniqueTeams>.load(saved, unique_teams()) fails BadId(problem)
    and "{problem}" == "the saved id {number} {words}"
}

fn load_json(text: Str) -> Accounts {
  Accounts.load(json.decode_saved<Saved<Account>>(text), indexes())
}

test "a next id that's lost or lowered is refused, and doesn't free a removed record's id" {
  next_id = each("", `,"next_id":1`, `,"next_id":0`, `,"next_id":-3`)
  expect load_json(`{"rows":[{"id":1,"record":{"email":"a"}}]` + next_id + "}") fails BadId(bad)
    and bad == BadId<Account> { id: Id(1), reason: :too_high }
    and "{bad}" == "the saved id 1 is too high, since the next id has to be above it"
}

test "the next insert gets the saved next id, which is 1 if it's left out" {
  (text, expected) = each(
    (`{"rows":[{"id":1,"record":{"email":"a"}}],"next_id":3}`, 3),
    (`{"rows":[{"id":1,"record":{"email":"a"}}],"next_id":2}`, 2),
    (`{"rows":[]}`, 1),
  )

  var loaded = load_json(text)
  expect loaded.insert(Account { email: "b" }) == Id<Account>(expected)
}

// Returns data in which no two accounts clash.
fn saved_under(numbers: [Int], next_id: Int) -> Saved<Account> {
  Saved {
    rows: List.filled_by(numbers.size, at => Row<Account> {
      id: Id(numbers[at]),
      record: Account { email: "{at}@x" },
    }),
    next_id: Id(next_id),
  }
}

fn expect_bad_id(saved: Saved<Account>, number: Int, reason: IdProblem) {
  expect Accounts.load(saved, indexes()) fails BadId(bad)
    and bad == BadId<Account> { id: Id(number), reason }
}

test "the lowest bad id is named, whatever is wrong with the others" {
  var clashing = saved_under([7, 2, 5], 5)
  clashing.rows[0].record = clashing.rows[1].record
  expect_bad_id(clashing, 5, :too_high)
  expect_bad_id(saved_under([7, 2, 5], 5), 5, :too_high)
  expect_bad_id(saved_under([7, 2, 2], 5), 2, :repeated)
  expect_bad_id(saved_under([9, 0], 5), 0, :below_one)
  expect_bad_id(saved_under([7, 7], 5), 7, :too_high)
  expect_bad_id(saved_under([0], 0), 0, :below_one)
}

test "only the next id decides how high an id may be" {
  var loaded = Accounts.load(saved_under([7, 2, 5], 8), indexes())
  expect loaded.insert(Account { email: "d@x" }) == Id<Account>(8)

  huge = 9_000_000_000_000_000_000
  expect_bad_id(saved_under([huge], 1), huge, :too_high)
  expect ids(Accounts.load(saved_under([huge + 1], huge + 2), indexes()).rows()) == [huge + 1]
}

test "an id that's raised by hand loads once the next id is raised too, and new ids count on" {
  number = each(5, 70, 9_000_000_000_000_000_000)
  saved = with_id_3_changed_to(number)
  expect_bad_id(saved, number, :too_high)

  var loaded = Accounts.load(Saved { ..saved, next_id: Id(number + 1) }, indexes())
  _ = loaded.insert(Account { email: "d@x" })
  again = Accounts.load(loaded.save(), indexes())
  expect ids(again.rows()) == [1, 4, number, number + 1]
}

test "a next id of 1 or less loads only with no records, and gives no id below 1" {
  next_id = Id<Account>(each(Int.min_value(), 0, 1))
  expect_bad_id(Saved { ..three_accounts().save(), next_id }, 1, :too_high)

  var empty = Accounts.load(Saved { rows: [], next_id }, indexes())
  expect empty.insert(Account { email: "d@x" }) == Id<Account>(1)
}

test "200,000 accounts with the odd ones removed load under their even ids" {
  set_time_limit(120s)
  var accounts = Accounts.new(indexes())
  for n in 1..=200_000 {
    _ = accounts.insert(Account { email: "{n}@x", team: "team {n % 7}", tags: ["tea", "{n % 99}"] })
  }

  for n in 1..=200_000 by 2 { _ = accounts.remove(Id(n)) }
  loaded = Accounts.load(through_json(accounts.save()), indexes())
  expect loaded.size() == 100_000
  for n in 1..=200_000 { expect loaded.get(Id(n)) == accounts.get(Id(n)) }
}

data NoIndexes {}

// Saves the records, after removing the first.
fn saved_from<R: Owned + Copy>(records: List<R>) -> Saved<R> {
  var collection = Collection<R, NoIndexes>.new(NoIndexes {})
  for record in records { _ = collection.insert(record) }
  _ = collection.remove(Id(1))
  collection.save()
}

// Users keep this in their files, so later versions have to read it.
test "the JSON has the rows and the next id" {
  expect json.encode(saved_from<Text>(["gull", "tern"]))
    == `{"rows":[{"id":2,"record":"tern"}],"next_id":3}`

  saved = json.decode_saved<Saved<Text>>(`{"rows":[{"id":6,"record":"tern"}],"next_id":7}`)
  var names = Collection<Text, NoIndexes>.load(saved, NoIndexes {})
  expect names.get(Id(6)) == "tern" and names.insert("auk") == Id<Text>(7)
}

type Badge { holder_name: Text }
Badge is Json { casing = :camel }

type Pass = guest | staff(Badge)
Pass is Json { tag = :member("type") }

fn expect_json_keeps<R: Owned + Copy + Equal + Json>(records: List<R>) {
  saved = saved_from(records)
  expect through_json(saved) == saved
}

test "any record that has a JSON form comes back from JSON" (
  badges: List<Badge>,
  passes: List<Pass>,
  optionals: List<Int?>,
  tuples: List<(Text, List<Badge>)>,
) {
  expect_json_keeps(badges)
  expect_json_keeps(passes)
  expect_json_keeps(optionals)
  expect_json_keeps(tuples)
}

data PriceV1 is Json { dollars: u32 }
data Price { cents: Int }

Price is Json {
  version = 2
  fn upgrade(take earlier: PriceV1) -> Price { Price { cents: Int(earlier.dollars) * 100 } }
}

test "a record's version is written, and an earlier one is upgraded" {
  saved = json.decode_saved<Saved<Price>>(`{"rows":[{"id":2,"record":{"dollars":3}}],"next_id":3}`)
  expect json.encode(saved)
    == `{"rows":[{"id":2,"record":{"stet_version":2,"cents":300}}],"next_id":3}`
}

data Unmarked is Json { prices: Saved<Price> }

// README.md warns of this. The upgrade is skipped, and no version is written for the next one.
test "a Saved has no versions inside a record that doesn't say is_saved" {
  text = `{"prices":{"rows":[{"id":2,"record":{"cents":3}}],"next_id":3}}`
  expect json.encode(json.decode_saved<Unmarked>(text)) == text
}

data Column { cell: fn(Account) -> Text }

test "records that have no JSON form are saved and loaded as a value" {
  saved = saved_from<Column>([
    Column { cell: team_of },
    Column { cell: email_of },
    Column { cell: team_of },
  ])

  columns = Collection<Column, NoIndexes>.load(saved, NoIndexes {})
  expect ids(columns.rows()) == [2, 3]
  expect columns.rows().map(row => row.record.cell(Account { email: "a@x" })) == ["a@x", "red"]
}
