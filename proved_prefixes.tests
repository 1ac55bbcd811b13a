// The claims only cover calls that return, so this shows that the sample's calls do.

import ./tests/helpers { ids }

test "the sample of longer keys can be searched by each length of prefix" {
  var tasks = no_tasks()
  edit_tasks(edit tasks, [
    :insert(Task { org: "Acme", due: 3, is_done: true, rank: 1 }),
    :insert(Task { org: "acme", due: 3, is_done: false, rank: 1 }),
    :insert(Task { org: "acme", due: 4, is_done: false, rank: 1 }),
    :insert(Task { org: "zenith", due: 3, is_done: true, rank: 1 }),
  ])

  expect ids(tasks_in(tasks, "ACME")) == [3, 2, 1]
  expect ids(open_on(tasks, "ACME", 3)) == [2] and ids(done_on(tasks, "ACME", 3)) == [1]
}
