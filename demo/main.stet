// An account service that keeps emails unique among active users, and ranks each team's members.

import multiindex { Collection, Grouped, Range, TwoParts, Unique, ascending, descending }

data Account { name: Text, email: Text, team: Text, points: Int, is_active: Bool = true }

data Indexes {
  email: Unique<Account, Text>,
  points: Grouped<Account, Int>,
  ranking: Grouped<Account, (Text, Int), TwoParts<Text, Int>>,
}

type Accounts = Collection<Account, Indexes>

fn active_email(account: Account) -> Text? {
  if account.is_active { account.email } else { none }
}

fn points_of(account: Account) -> Int { account.points }
fn team_and_points(account: Account) -> (Text, Int) { (account.team, account.points) }
fn ignoring_case(a: Text, b: Text) -> Bool { a.lower_ascii() < b.lower_ascii() }

fn no_accounts() -> Accounts {
  Accounts.new(Indexes {
    email: Unique.partial(active_email, ignoring_case),
    points: Grouped.new(points_of, ascending),
    ranking: Grouped.compound(team_and_points, TwoParts(ascending, descending)),
  })
}

fn best_first(accounts: Accounts, team: Text) -> Range<Account, (Text, Int), TwoParts<Text, Int>> {
  from accounts

  accounts.by.ranking.rows().with_prefix(team)
}

fn owner_of(accounts: Accounts, email: Text) -> Text {
  accounts.by.email.get(email)?.record.name else "nobody"
}

fn names<K: Owned, P: Owned>(range: Range<Account, K, P>) -> Text {
  range.map(row => row.record.name).join(", ")
}

fn main() {
  ann = Account { name: "Ann", email: "sales@example.com", team: "red", points: 12 }
  bo = Account { name: "Bo", email: "help@example.com", team: "red", points: 30 }
  cy = Account { name: "Cy", email: "Help@example.com", team: "blue", points: 25 }

  var accounts = no_accounts()
  ann_id = accounts.insert(ann)
  bo_id = accounts.insert(bo)
  _ = accounts.insert(cy) catch conflict {
    Console.print(
      "{conflict.second.record.name} can't have {conflict.first.record.name}'s {conflict.index}"
    )
  }

  // Either change would be refused by itself.
  _ = accounts.apply([
    :replace(ann_id, Account { ..ann, email: bo.email }),
    :replace(bo_id, Account { ..bo, email: ann.email }),
  ])
  Console.print("After a swap, {bo.email} goes to {owner_of(accounts, bo.email)}")

  accounts.update(ann_id, account => account.is_active = false)
  _ = accounts.insert(cy)
  Console.print("Once Ann is inactive, it can go to {owner_of(accounts, bo.email)}")

  Console.print("At least 20 points: {names(accounts.by.points.rows().at_or_after(20))}")
  Console.print("The red team, best first: {names(best_first(accounts, "red"))}")
}
