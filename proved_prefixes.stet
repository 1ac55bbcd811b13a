// The rules for prefixes of longer keys as a user would state them, proved for a sample collection.
// This isn't a pub module, so users can't import it.

import ./multiindex { Change, Collection, FourParts, Grouped, Id, Range, ThreeParts, Unique }
import ./multiindex { ascending, descending, gets_what_it_includes, is_in_order }

pub data Task { org: Text, due: Int, is_done: Bool, rank: Int }

pub type OpenKey = (Text, Int, Int)
pub type OpenParts = ThreeParts<Text, Int, Int>
pub type FullKey = (Text, Bool, Int, Int)
pub type FullParts = FourParts<Text, Bool, Int, Int>

pub data Indexes {
  open: Unique<Task, OpenKey, OpenParts>,  // It's partial.
  all: Grouped<Task, FullKey, FullParts>,
}

pub type Tasks = Collection<Task, Indexes>

fn open_key(task: Task) -> OpenKey? {
  if task.is_done { none } else { (task.org, task.due, task.rank) }
}

fn full_key(task: Task) -> FullKey { (task.org, task.is_done, task.due, task.rank) }
fn ignoring_case(a: Text, b: Text) -> Bool { a.lower_ascii() < b.lower_ascii() }

fn indexes() -> Indexes {
  Indexes {
    open: Unique.partial_compound(open_key, ThreeParts(ignoring_case, descending, ascending)),
    all: Grouped.compound(full_key, FourParts(ignoring_case, ascending, descending, ascending)),
  }
}

spec fn are_sound(tasks: Tasks) -> Bool { tasks.is_valid() and tasks.has_indexes_like(indexes()) }

pub fn no_tasks() -> Tasks {
  claim are_sound(result)

  Tasks.new(indexes())
}

pub fn edit_tasks(edit tasks: Tasks, changes: [Change<Task>]) {
  claim if are_sound(old tasks) { are_sound(tasks) }

  _ = tasks.apply(changes)
}

spec fn is_in(task: Task, org: Text) -> Bool { task.org.lower_ascii() == org.lower_ascii() }

pub fn open_on(tasks: Tasks, org: Text, due: Int) -> Range<Task, OpenKey, OpenParts> {
  from tasks

  claim if are_sound(tasks) {
    every id: Id<Task> {
      result.includes(id)
        == (tasks.record_of(id) is some(task)
          and is_in(task, org)
          and not task.is_done
          and task.due == due)
    }
  }

  tasks.by.open.rows().with_prefix_of_two(org, due)
}

pub fn done_on(tasks: Tasks, org: Text, due: Int) -> Range<Task, FullKey, FullParts> {
  from tasks

  claim if are_sound(tasks) {
    every id: Id<Task> {
      result.includes(id)
        == (tasks.record_of(id) is some(task)
          and is_in(task, org)
          and task.is_done
          and task.due == due)
    }
  }

  tasks.by.all.rows().with_prefix_of_three(org, true, due)
}

pub fn tasks_in(tasks: Tasks, org: Text) -> Range<Task, FullKey, FullParts> {
  from tasks

  claim if are_sound(tasks) {
    every id: Id<Task> {
      result.includes(id) == (tasks.record_of(id) is some(task) and is_in(task, org))
    }
  }

  tasks.by.all.rows().with_prefix(org)
}

// The later parts decide from left to right, each by its own ordering, and then the id does.
pub proof fn an_orgs_tasks_are_in_order(tasks: Tasks, org: Text, earlier: Int, later: Int) {
  require are_sound(tasks), earlier < later

  spec range = tasks_in(tasks, org)

  claim if range.get(earlier) is some(a) and range.get(later) is some(b) {
    (a.record.is_done, b.record.due, a.record.rank, a.id)
      < (b.record.is_done, a.record.due, b.record.rank, b.id)
  }

  is_in_order(range, earlier, later)
  if range.get(earlier) is some(a) and range.get(later) is some(b) {
    gets_what_it_includes(range, a.id)
    gets_what_it_includes(range, b.id)
    prove range.includes(a.id) and range.includes(b.id)
    prove tasks.record_of(a.id) == a.record and tasks.record_of(b.id) == b.record
    prove is_in(a.record, org) and is_in(b.record, org)
  }
}
