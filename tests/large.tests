// Collections of 100,000 records, and records of 100,000 keys.

import multiindex { Collection, MultiUnique, ascending }
import ./helpers { itself }
import ./work/lists { tagged }
import ./work/tasks { Search, count_tasks, planned }

test "100,000 tasks are counted by a prefix" {
  tasks = planned(100_000)
  expect Search.all.map(search => count_tasks(tasks, search)) == [25_000, 68, 25_000, 25_000]
}

test "100,000 records have 200,000 rows under 17 keys, and one more can have 100,000 keys" {
  set_time_limit(120s)
  var lists = tagged(100_000)
  counts = lists.by.key.rows().groups().map(((_, rows)) => rows.size())
  expect counts.size == 17 and counts[3] == 10_000 and counts[10] == 14_286

  id = lists.insert(List.filled_by(100_000, n => 100 + n))
  lists.replace(id, List.filled_by(100_000, n => 101 + n))
  expect lists.by.key.group(100).is_empty() and lists.by.key.rows().size() == 300_000
  _ = lists.remove(id)
  expect lists.by.key.rows().size() == 200_000
}

data UniqueLists { key: MultiUnique<List<Int>, Int> }

test "a record can have 100,000 keys in a unique index" {
  var lists =
    Collection<List<Int>, UniqueLists>.new(UniqueLists { key: MultiUnique.new(itself, ascending) })

  id = lists.insert(List.filled_by(100_000, n => 100 + n))
  lists.replace(id, List.filled_by(100_000, n => 101 + n))
  expect lists.by.key.get(100) is none and lists.by.key.get(100_100)?.id == id
  _ = lists.remove(id)
  expect lists.by.key.rows().is_empty()
}
