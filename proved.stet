// The package's rules as a user would state them, proved for a sample collection. This isn't a pub
// module, so users can't import it.

import ./multiindex { Change, Collection, Conflict, Grouped, Id, Missing, Range, Row, Unique }
import ./multiindex { BadId, Saved, TwoParts, ascending, descending }
import ./multiindex { gets_what_it_includes, is_in_order }

pub data Account { email: Text, level: Int, team: Text, desk: Int, is_active: Bool }

pub data Indexes {
  email: Unique<Account, Text>,  // It's partial, and keys that differ can tie.
  level: Grouped<Account, Int>,
  desk: Unique<Account, (Text, Int), TwoParts<Text, Int>>,
}

pub type Accounts = Collection<Account, Indexes>
pub type DeskRange = Range<Account, (Text, Int), TwoParts<Text, Int>>

fn active_email(account: Account) -> Text? {
  if account.is_active { account.email } else { none }
}

fn level_of(account: Account) -> Int { account.level }
fn team_and_desk(account: Account) -> (Text, Int) { (account.team, account.desk) }
fn ignoring_case(a: Text, b: Text) -> Bool { a.lower_ascii() < b.lower_ascii() }

fn indexes() -> Indexes {
  Indexes {
    email: Unique.partial(active_email, ignoring_case),
    level: Grouped.new(level_of, descending),
    desk: Unique.compound(team_and_desk, TwoParts(ascending, descending)),
  }
}

// This is true of `no_accounts()`, and stays true after any call that edits it.
spec fn is_sound(accounts: Accounts) -> Bool {
  accounts.is_valid() and accounts.has_indexes_like(indexes())
}

pub fn no_accounts() -> Accounts {
  claim is_sound(result)
  claim every id: Id<Account> { result.record_of(id) is none }

  Accounts.new(indexes())
}

pub type Call =
  | insert(Account)
  | replace(Id<Account>, Account)
  | deactivate(Id<Account>)
  | remove(Id<Account>)
  | apply(List<Change<Account>>)

// The first claim holds whether the call succeeds or fails.
pub fn make_call(edit accounts: Accounts, call: Call) {
  claim if is_sound(old accounts) { is_sound(accounts) }
  claim if is_sound(old accounts) and fails Conflict(conflict) { names_a_clash(conflict) }

  match call {
    :insert(account) => _ = accounts.insert(account)
    :replace(id, account) => accounts.replace(id, account)
    :deactivate(id) => accounts.update(id, account => account.is_active = false)
    :remove(id) => _ = accounts.remove(id)
    :apply(changes) => _ = accounts.apply(changes)
  }
}

spec fn uses_email(accounts: Accounts, id: Id<Account>, email: Text) -> Bool {
  accounts.record_of(id) is some(account)
    and account.is_active
    and account.email.lower_ascii() == email.lower_ascii()
}

spec fn uses_desk(accounts: Accounts, id: Id<Account>, team: Text, desk: Int) -> Bool {
  accounts.record_of(id) is some(account) and account.team == team and account.desk == desk
}

pub proof fn no_email_is_shared(accounts: Accounts, a: Id<Account>, b: Id<Account>, email: Text) {
  require is_sound(accounts), uses_email(accounts, a, email), uses_email(accounts, b, email)
  claim a == b
}

pub proof fn no_desk_is_shared(
  accounts: Accounts,
  a: Id<Account>,
  b: Id<Account>,
  team: Text,
  desk: Int,
) {
  require is_sound(accounts), uses_desk(accounts, a, team, desk), uses_desk(accounts, b, team, desk)
  claim a == b
}

pub fn all_accounts(accounts: Accounts) -> Range<Account, Id<Account>> {
  claim result.size() == accounts.size()
  claim if is_sound(accounts) {
    every id: Id<Account> { result.includes(id) == (accounts.record_of(id) is not none) }
  }

  accounts.rows()
}

pub proof fn all_accounts_are_by_id(accounts: Accounts, earlier: Int, later: Int) {
  require is_sound(accounts), earlier < later

  spec range = all_accounts(accounts)

  claim if range.get(earlier) is some(a) and range.get(later) is some(b) { a.id < b.id }

  is_in_order(range, earlier, later)
}

pub fn find_by_id(accounts: Accounts, id: Id<Account>) -> read Account? {
  claim if is_sound(accounts) { result == accounts.record_of(id) }

  accounts.get(id)
}

pub fn find_by_email(accounts: Accounts, email: Text) -> read Row<Account>? {
  claim if is_sound(accounts) {
    every id: Id<Account> { uses_email(accounts, id, email) == (result?.id == id) }
  }

  claim if is_sound(accounts) and result is some(row) { accounts.record_of(row.id) == row.record }

  accounts.by.email.get(email)
}

pub fn find_by_desk(accounts: Accounts, team: Text, desk: Int) -> read Row<Account>? {
  claim if is_sound(accounts) {
    every id: Id<Account> { uses_desk(accounts, id, team, desk) == (result?.id == id) }
  }

  claim if is_sound(accounts) and result is some(row) { accounts.record_of(row.id) == row.record }

  accounts.by.desk.get((team, desk))
}

pub fn at_level(accounts: Accounts, level: Int) -> Range<Account, Int> {
  claim if is_sound(accounts) {
    every id: Id<Account> {
      result.includes(id) == (accounts.record_of(id)?.level == level)
    }
  }

  accounts.by.level.group(level)
}

pub proof fn levels_fall_and_ties_are_by_id(accounts: Accounts, earlier: Int, later: Int) {
  require is_sound(accounts), earlier < later

  spec range = accounts.by.level.rows()

  claim if range.get(earlier) is some(a) and range.get(later) is some(b) {
    a.record.level > b.record.level or (a.record.level == b.record.level and a.id < b.id)
  }

  is_in_order(range, earlier, later)
}

// The index is descending, so the higher level comes first.
pub fn between_levels(accounts: Accounts, low: Int, high: Int) -> Range<Account, Int> {
  claim if is_sound(accounts) {
    every id: Id<Account> {
      result.includes(id)
        == (accounts.record_of(id) is some(account) and low < account.level < high)
    }
  }

  accounts.by.level.rows().after(high).before(low)
}

pub fn in_team(accounts: Accounts, team: Text) -> DeskRange {
  from accounts

  claim if is_sound(accounts) {
    every id: Id<Account> {
      result.includes(id) == (accounts.record_of(id)?.team == team)
    }
  }

  accounts.by.desk.rows().with_prefix(team)
}

// A prefix keeps its range's bounds and direction. A team's desks are descending in the index.
pub fn desks_above(accounts: Accounts, team: Text, desk: Int) -> DeskRange {
  from accounts

  claim if is_sound(accounts) {
    every id: Id<Account> {
      result.includes(id)
        == (accounts.record_of(id) is some(account)
          and account.team == team
          and account.desk > desk)
    }
  }

  bounded = accounts.by.desk.rows().before((team, desk)).reversed()

  // The search reaches its limit if it takes both at once. So first say what the bound keeps,
  prove if is_sound(accounts) {
    every id: Id<Account> {
      bounded.includes(id)
        == (accounts.record_of(id) is some(account)
          and (account.team < team or (account.team == team and account.desk > desk)))
    }
  }

  above = bounded.with_prefix(team)

  // and then which of those the prefix keeps.
  prove if is_sound(accounts) {
    every id: Id<Account> {
      above.includes(id) == (bounded.includes(id) and accounts.record_of(id)?.team == team)
    }
  }

  above
}

pub proof fn desks_above_rise(accounts: Accounts, team: Text, desk: Int, earlier: Int, later: Int) {
  require is_sound(accounts), earlier < later

  spec range = desks_above(accounts, team, desk)

  claim if range.get(earlier) is some(a) and range.get(later) is some(b) {
    a.record.desk < b.record.desk
  }

  is_in_order(range, earlier, later)

  // Both rows are the team's, so their desks decide. The search is very long without these steps.
  if range.get(earlier) is some(a) and range.get(later) is some(b) {
    gets_what_it_includes(range, a.id)
    gets_what_it_includes(range, b.id)
    prove range.includes(a.id) and range.includes(b.id)
    prove accounts.record_of(a.id) == a.record and accounts.record_of(b.id) == b.record
    prove a.record.team == team and b.record.team == team and a.id != b.id
  }
}

pub fn highest(accounts: Accounts) -> read Row<Account>? {
  claim if is_sound(accounts) and result is some(row) { accounts.record_of(row.id) == row.record }
  claim every id: Id<Account> {
    if is_sound(accounts) and accounts.record_of(id) is some(account) {
      result is some(row) and row.record.level >= account.level
    }
  }

  accounts.by.level.rows().first()
}

pub fn lowest(accounts: Accounts) -> read Row<Account>? {
  claim if is_sound(accounts) and result is some(row) { accounts.record_of(row.id) == row.record }
  claim every id: Id<Account> {
    if is_sound(accounts) and accounts.record_of(id) is some(account) {
      result is some(row) and row.record.level <= account.level
    }
  }

  accounts.by.level.rows().last()
}

pub fn sign_up(edit accounts: Accounts, take account: Account) {
  spec new = old account

  claim if is_sound(old accounts) {
    fails
      == ((new.is_active and any id: Id<Account> { uses_email(old accounts, id, new.email) })
        or any id: Id<Account> { uses_desk(old accounts, id, new.team, new.desk) })
  }

  claim if is_sound(old accounts) and fails conflict {
    conflict.first.id is some(holder)
      and (old accounts).record_of(holder) == conflict.first.record
      and conflict.second.id is none
      and conflict.second.record == new
      and names_a_clash(conflict)
  }

  _ = accounts.insert(account)
}

// Whether a conflict's two records share what the index that it names keeps unique.
spec fn names_a_clash(conflict: Conflict<Account>) -> Bool {
  (a, b) = (conflict.first.record, conflict.second.record)
  if conflict.index == "email" {
    a.is_active and b.is_active and a.email.lower_ascii() == b.email.lower_ascii()
  } else {
    conflict.index == "desk" and a.team == b.team and a.desk == b.desk
  }
}

// Neither change would be accepted by itself.
pub fn swap_accounts(edit accounts: Accounts, a: Id<Account>, b: Id<Account>) {
  spec before = old accounts

  claim if is_sound(before)
      and before.record_of(a) is not none
      and before.record_of(b) is not none {
    succeeds and every id: Id<Account> {
      accounts.record_of(id) == before.record_of(if id == a { b } else if id == b { a } else { id })
    }
  }

  first = copy (accounts.get(a) else return)
  second = copy (accounts.get(b) else return)
  changes: List<Change<Account>> = [:replace(a, second), :replace(b, first)]
  prove if is_sound(accounts) {
    every id: Id<Account> {
      accounts.record_after(changes, id)
        == accounts.record_of(if id == a { b } else if id == b { a } else { id })
    }
  }

  prove if is_sound(accounts) { accounts.finds_all(changes) }
  prove if is_sound(accounts) { not accounts.clashes_after(changes) }
  _ = accounts.apply(changes)
}

pub data NoSuchDesk {}

// The closure edits the record before it finds out whether it has to fail.
pub fn move_desk(edit accounts: Accounts, id: Id<Account>, desk: Int) {
  spec before = old accounts

  claim if fails { identical(accounts, before) }
  claim if is_sound(before) and before.record_of(id) is none {
    fails Missing(missing) and missing.id == id
  }

  claim if is_sound(before) and before.record_of(id) is some(account) {
    if desk < 0 {
      fails NoSuchDesk {}
    } else {
      fails
        == any other: Id<Account> { other != id and uses_desk(before, other, account.team, desk) }
    }
  }

  claim if is_sound(before) and fails Conflict(conflict) {
    before.record_of(id) is some(account)
      and conflict.second.record == Account { ..account, desk }
      and names_a_clash(conflict)
  }

  claim if is_sound(before) and succeeds {
    before.record_of(id) is some(account)
      and accounts.record_of(id) == Account { ..account, desk }
      and every other: Id<Account> {
        other == id or accounts.record_of(other) == before.record_of(other)
      }
  }

  accounts.update(id, account => {
    account.desk = desk
    if desk < 0 { fail NoSuchDesk {} }
  })

  prove every other: Id<Account> {
    if is_sound(before)
        and before.record_of(id) is some(account)
        and uses_desk(before, other, account.team, desk) {
      other == id
    }
  } by {
    if before.record_of(id) is some(account) {
      no_desk_is_shared(accounts, id, other, account.team, desk)
    }
  }
}

// Whatever the data is, all that's proved above holds of a collection that loads.
pub fn load_accounts(saved: Saved<Account>) -> Accounts {
  claim if succeeds {
    is_sound(result) and every id: Id<Account> { result.record_of(id) == saved.record_of(id) }
  }

  claim if fails Conflict(conflict) { names_a_clash(conflict) }

  // An id at or above the next one shows that the count of ids that were given out has been lost.
  claim if any row in saved.rows { row.id >= saved.next_id } { fails BadId(_) }

  Accounts.load(saved, indexes())
}

pub fn restart(accounts: Accounts) -> Accounts {
  claim if is_sound(accounts) {
    succeeds
      and result.revives_no_id_of(accounts)
      and every id: Id<Account> { result.record_of(id) == accounts.record_of(id) }
  }

  load_accounts(accounts.save())
}

// Nothing that refers to a saved or a removed account will find the new one.
pub fn load_and_sign_up(saved: Saved<Account>, take account: Account) -> Id<Account> {
  claim if succeeds {
    result >= saved.next_id and every row in saved.rows { result > row.id }
  }

  var accounts = load_accounts(saved)
  accounts.insert(account)
}
