// The claims only cover calls that return, so this shows that the sample's calls do.

import ./tests/helpers { ids }

const ann = Account { email: "ann@x", level: 1, team: "red", desk: 1, is_active: true }
const bo = Account { email: "bo@x", level: 3, team: "red", desk: 2, is_active: true }

test "the sample collection can be edited and searched" {
  var accounts = no_accounts()
  sign_up(edit accounts, bo)
  make_call(edit accounts, :insert(ann))
  swap_accounts(edit accounts, Id(1), Id(2))
  expect sign_up(edit accounts, Account { ..bo, email: "ANN@x" }) fails Conflict {
    index: "email",
    ..,
  }

  expect move_desk(edit accounts, Id(1), 2) fails Conflict { index: "desk", .. }
  expect move_desk(edit accounts, Id(1), -1) fails NoSuchDesk {}
  move_desk(edit accounts, Id(2), 5)

  expect find_by_id(accounts, Id(1)) == ann and find_by_email(accounts, "Ann@x")?.record == ann
  expect find_by_desk(accounts, "red", 5)?.record.email == "bo@x"
  expect lowest(accounts)?.record == ann and highest(accounts)?.record.level == 3
  expect ids(all_accounts(accounts)) == [1, 2] and ids(in_team(accounts, "red")) == [2, 1]
  expect ids(at_level(accounts, 3)) == [2] and ids(between_levels(accounts, 0, 3)) == [1]
  expect ids(desks_above(accounts, "red", 0)) == [1, 2]
}

test "the sample collection can be saved and loaded" {
  var accounts = no_accounts()
  make_call(edit accounts, :apply([:insert(ann), :insert(bo), :remove(Id(2))]))
  expect ids(all_accounts(restart(accounts))) == [1]
  expect load_and_sign_up(accounts.save(), bo) == Id<Account>(3)
}
