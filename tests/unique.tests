import multiindex { Claimant, Collection, Conflict, Id, Unique, ascending, descending }
import ./helpers { ignoring_case, itself }

data Account { number: Int, email: Text, is_active: Bool = true }
data Indexes { number: Unique<Account, Int>, email: Unique<Account, Text> }
type Accounts = Collection<Account, Indexes>

fn number_of(account: Account) -> Int { account.number }

fn active_email(account: Account) -> Text? {
  if account.is_active { account.email } else { none }
}

fn no_accounts() -> Accounts {
  Accounts.new(Indexes {
    number: Unique.new(number_of, descending),
    email: Unique.partial(active_email, ignoring_case),
  })
}

const ann = Account { number: 1, email: "ann@x" }
const bo = Account { number: 2, email: "bo@x" }

test "each index finds a record by its own key, and lists them in its own order" {
  var accounts = no_accounts()
  ann_id = accounts.insert(ann)
  _ = accounts.insert(bo)
  expect accounts.by.number.get(1)?.id == ann_id and accounts.by.number.get(3) is none
  expect accounts.by.email.get("BO@x")?.record == bo
  expect accounts.by.number.rows().map(row => row.record) == [bo, ann]
  expect accounts.by.email.rows().map(row => row.record) == [ann, bo]
}

test "a clash in a later index names both records, and leaves the earlier index alone" {
  var accounts = no_accounts()
  ann_id = accounts.insert(ann)
  rival = Account { number: 9, email: "Ann@x" }
  expected = Conflict {
    index: "email",
    first: Claimant { id: ann_id, record: ann },
    second: Claimant { id: none, record: rival },
  }

  _ = accounts.insert(rival) catch conflict {
    expect conflict == expected
    expect "{conflict}" == "record 1 and a new record would share a key in the index email"
    expect accounts.size() == 1 and accounts.by.number.get(9) is none
    return
  }

  expect false
}

test "a record may keep its own key, but can't take another's" {
  var accounts = no_accounts()
  ann_id = accounts.insert(ann)
  _ = accounts.insert(bo)
  accounts.replace(ann_id, Account { number: 1, email: "ANN@x" })
  expect accounts.by.number.get(1)?.record.email == "ANN@x"

  expect accounts.replace(ann_id, Account { ..ann, number: 2 }) fails Conflict {
    index: "number",
    ..,
  }

  expect accounts.get(ann_id)?.email == "ANN@x"
}

test "a key is free once its record is skipped or removed" {
  var accounts = no_accounts()
  ann_id = accounts.insert(ann)
  accounts.replace(ann_id, Account { ..ann, is_active: false })
  expect accounts.by.email.get("ann@x") is none

  heir = accounts.insert(Account { ..ann, number: 2 })
  expect accounts.replace(ann_id, ann) fails Conflict { index: "email", .. }
  _ = accounts.remove(heir)
  accounts.replace(ann_id, ann)
  expect accounts.by.email.get("ann@x")?.id == ann_id and accounts.by.number.get(2) is none
}

test "a collection made from another's indexes starts empty" {
  var accounts = no_accounts()
  _ = accounts.insert(ann)
  expect Accounts.new(accounts.by).by.email.rows().is_empty()
  expect accounts.by.email.rows().size() == 1
}

test "an index in a tuple is named by its position" {
  var accounts = Collection<Account, (Unique<Account, Text>, Unique<Account, Int>)>.new(
    (Unique.partial(active_email, ascending), Unique.new(number_of, ascending))
  )
  _ = accounts.insert(ann)
  expect accounts.insert(Account { ..bo, number: 1 }) fails Conflict { index: "1", .. }
}

data ByNumber { number: Unique<Int, Int> }

fn keys_and_ids(numbers: Collection<Int, ByNumber>) -> List<(Int, Int)> {
  numbers.by.number.rows().with_keys().map(((key, row)) => (copy key, Int(row.id)))
}

test "a copy of a collection has its own keys and its own next id" {
  var original = Collection<Int, ByNumber>.new(ByNumber { number: Unique.new(itself, ascending) })
  ten = original.insert(10)
  var duplicate = copy original
  expect original.insert(20) == Id<Int>(2) and duplicate.insert(30) == Id<Int>(2)

  duplicate.replace(ten, 20)
  expect keys_and_ids(original) == [(10, 1), (20, 2)]
  expect keys_and_ids(duplicate) == [(20, 1), (30, 2)]
}
