type Step = insert(u8) | set(u8) | remove(u8)

fn Tree.height(self) -> Int {
  node = @root else return 0
  1 + max(node.left.height(), node.right.height())
}

fn contents(tree: Tree<Int>) -> List<Int> { List.filled_by(tree.size, at => tree.at(at)) }

fn counting_to(size: Size) -> Tree<Int> {
  var tree = Tree<Int>.new()
  for number in 0..size { tree.insert(tree.size, number) }
  tree
}

test "a tree agrees with a list" (size: u8, steps: List<Step>) {
  var tree = counting_to(size), list = List.filled_by(size, number => number)
  for number, step in steps {
    match step {
      :insert(choice) => {
        position = Int(choice) % (list.size + 1)
        tree.insert(position, -number)
        list.insert(position, -number)
      }
      :set(choice) => {
        if list.is_empty() { continue }
        position = Int(choice) % list.size
        tree.set(position, -number)
        list[position] = -number
      }
      :remove(choice) => {
        if list.is_empty() { continue }
        position = Int(choice) % list.size
        expect tree.remove(position) == list.remove(position)
      }
    }

    expect contents(tree) == list
  }
}

test "a search finds where the items that pass end" {
  size = each(0..20)
  limit = each(0..=size)
  expect counting_to(size).partition_point(number => number < limit) == limit
}

test "a search between two positions tests no item outside them" {
  tree = counting_to(9)
  start = each(0..=9)
  end = each(start..=9)
  limit = each(0..=9)
  found = tree.partition_point_in(start, end, number => {
    expect start <= number < end
    number < limit
  })

  expect found == limit.clamp(start, end)
}

test "a tree stays shallow wherever it grows and shrinks" {
  halves = each(0, 1, 2)  // The front, the middle or the back.
  var tree = Tree<Int>.new()
  for number in 0..4096 { tree.insert(tree.size * halves / 2, number) }
  expect tree.height() <= 24

  while tree.size > 16 { _ = tree.remove((tree.size - 1) * halves / 2) }
  expect tree.height() <= 8
}
