// Edits and lookups on an index with several keys for each record, for test/work.py to measure.

import multiindex { Collection, Id, MultiGrouped, ascending }
import ../helpers { itself, save_and_load }

pub data GroupedLists { key: MultiGrouped<List<Int>, Int> }
pub type Lists = Collection<List<Int>, GroupedLists>

pub fn tagged(size: Size) -> Lists {
  var lists = Lists.new(GroupedLists { key: MultiGrouped.new(itself, ascending) })
  for n in 0..size {
    _ = lists.insert([n % 10, 10 + n % 7, n % 10]) catch _ { panic("no index is unique") }
  }

  lists
}

type Call = group | key_at | count_keys | count_keys_reversed | replace

fn make(edit lists: Lists, call: Call) {
  size = lists.size()
  match call {
    :group => expect lists.by.key.group(3).size() == (size + 6) / 10
    :key_at => expect lists.by.key.rows().with_keys().get(size) is some((key, _)) and key == 10
    :count_keys | :count_keys_reversed => {
      all = if call is :count_keys { lists.by.key.rows() } else { lists.by.key.rows().reversed() }
      counts = all.groups().map(((_, rows)) => rows.size())
      expect counts.size == 17 and counts.sum() == 2 * size
    }
    :replace => {
      for number in [1, size / 2, size] { lists.replace(Id(number), [3, 99, 12]) }
      expect lists.by.key.group(99).size() == 3
    }
  }
}

test "each call on lists that's measured does its job" {
  var lists = tagged(16)
  save_and_load(lists)
  make(edit lists, each(Call.all))
}
