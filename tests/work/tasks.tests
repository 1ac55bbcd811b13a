// Prefixes of keys in which one part is the same in every record, for test/work.py to measure.

import multiindex { Collection, Grouped, ThreeParts, ascending }

pub data Task { org: Int, due: Int, is_done: Bool = false }

pub data TaskIndexes {
  flag_last: Grouped<Task, (Int, Int, Bool), ThreeParts<Int, Int, Bool>>,
  flag_between: Grouped<Task, (Int, Bool, Int), ThreeParts<Int, Bool, Int>>,
}

pub type Tasks = Collection<Task, TaskIndexes>

fn flag_last(task: Task) -> (Int, Int, Bool) { (task.org, task.due, task.is_done) }
fn flag_between(task: Task) -> (Int, Bool, Int) { (task.org, task.is_done, task.due) }

// Returns tasks in four orgs, none of which is done.
pub fn planned(size: Size) -> Tasks {
  var tasks = Tasks.new(TaskIndexes {
    flag_last: Grouped.compound(flag_last, ThreeParts(ascending, ascending, ascending)),
    flag_between: Grouped.compound(flag_between, ThreeParts(ascending, ascending, ascending)),
  })

  for n in 0..size {
    _ = tasks.insert(Task { org: n % 4, due: n % 365 }) catch _ { panic("no index is unique") }
  }

  tasks
}

pub type Search = org | org_and_due | org_before_flag | org_and_flag

pub fn count_tasks(tasks: Tasks, search: Search) -> Size {
  (last, between) = (tasks.by.flag_last.rows(), tasks.by.flag_between.rows())
  count = match search {
    :org => last.with_prefix(2).size()
    :org_and_due => last.with_prefix_of_two(2, 0).size()
    :org_before_flag => between.with_prefix(2).size()
    :org_and_flag => between.with_prefix_of_two(2, false).size()
  }

  // Task 730 is org 2's first that's due on day 0, and there's another every 4 * 365.
  expect count
    == if search is :org_and_due { (tasks.size() + 729) / 1460 } else { tasks.size() / 4 }
  count
}

test "each search that's measured finds its tasks" {
  _ = count_tasks(planned(1000), each(Search.all))
}
