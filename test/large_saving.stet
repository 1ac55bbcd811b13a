// Saves and loads what's left of a large collection after half of it is removed, checks the result,
// and prints how long each took. An argument sets the number of accounts.

import json { Json }
import multiindex { Collection, Grouped, Id, MultiGrouped, Saved, Unique, ascending }

data Account is Json { email: Text, team: Text, tags: List<Text>, is_active: Bool = true }

data Indexes {
  email: Unique<Account, Text>,
  team: Grouped<Account, Text>,
  tags: MultiGrouped<Account, Text>,
}

type Accounts = Collection<Account, Indexes>
data ExpectedACount {}
data WrongAccounts {}
data TooSlow { step: Text }

fn active_email(account: Account) -> Text? {
  if account.is_active { account.email } else { none }
}

fn team_of(account: Account) -> Text { account.team }
fn tags_of(account: Account) -> List<Text> { account.tags }
fn ignoring_case(a: Text, b: Text) -> Bool { a.lower_ascii() < b.lower_ascii() }

fn indexes() -> Indexes {
  Indexes {
    email: Unique.partial(active_email, ignoring_case),
    team: Grouped.new(team_of, ascending),
    tags: MultiGrouped.new(tags_of, ignoring_case),
  }
}

fn timed<T: Owned, E>(step: Str, work: fn() -> T fails E) -> T {
  start = Clock.monotonic()
  answer = work()
  time = Clock.monotonic() - start
  Console.print("{step}: {time.ms()} ms")
  if time >= 10s { fail TooSlow { step } }
  answer
}

fn main() {
  size = match Env.args() {
    [] => 200_000
    [count] if count.to_int() is some(number) and number >= 0 => number
    else => fail ExpectedACount {}
  }

  var accounts = Accounts.new(indexes())
  for n in 1..=size {
    _ = accounts.insert(Account { email: "{n}@x", team: "team {n % 7}", tags: ["tea", "{n % 99}"] })
  }

  for n in 1..=size by 2 { _ = accounts.remove(Id(n)) }

  text = timed("save as JSON", () => json.encode(accounts.save()))
  loaded =
    timed("load from JSON", () => { Accounts.load(json.decode<Saved<Account>>(text), indexes()) })

  if loaded.size() != size / 2 { fail WrongAccounts {} }
  for n in 1..=size {
    if loaded.get(Id(n)) != accounts.get(Id(n)) { fail WrongAccounts {} }
  }
}
