// A list that's stored as a weight-balanced binary tree, so that reading, inserting or removing at
// any position takes logarithmic time.
//
// It knows nothing about keys, so no ordering that a user supplies can unbalance it. lib/sorted
// won't do in its place, since that can't take an ordering, and its edits shift a list of blocks.

// The size sits beside the pointer, so a node can weigh its two sides without visiting either.
pub type Tree<T: Owned> { pub readonly size: Size, root: Box<Node<T>>? }
  claim if @root is some(node) {
    @size == node.left.size + 1 + node.right.size and is_balanced(node.left.size, node.right.size)
  } else {
    @size == 0
  }

type Node<T: Owned> { left: Tree<T>, item: T, right: Tree<T> }

pub fn Tree.new() -> Tree<T> {
  claim result.size == 0

  Tree { size: 0, root: none }
}

pub fn Tree.at(self, position: Size) -> read T {
  require position < @size
  claim identical(result, @items()[position])

  node = @root else panic("a tree that has items has a root")
  if position < node.left.size { return node.left.at(position) }
  if position > node.left.size { return node.right.at(position - node.left.size - 1) }
  node.item
}

// Returns the position of the first item that fails the test, or the size if none does. The items
// that pass have to come before all those that don't.
pub fn Tree.partition_point(self, passes: fn(T) -> Bool) -> Size {
  claim result <= @size
  claim result == 0 or passes(@items()[result - 1])
  claim result == @size or not passes(@items()[result])

  node = @root else return 0
  if passes(node.item) {
    node.left.size + 1 + node.right.partition_point(passes)
  } else {
    node.left.partition_point(passes)
  }
}

// Does the same among the items from `start` up to `end`, and tests no others. Those before them
// count as passing, and those after them as failing.
pub fn Tree.partition_point_in(self, start: Size, end: Size, passes: fn(T) -> Bool) -> Size {
  claim result <= @size
  claim result == 0 or result <= start or (result <= end and passes(@items()[result - 1]))
  claim result == @size or (result >= start and (result >= end or not passes(@items()[result])))

  node = @root else return 0
  skipped = node.left.size + 1
  if skipped <= start or (skipped <= end and passes(node.item)) {
    skipped + node.right.partition_point_in(max(start - skipped, 0), max(end - skipped, 0), passes)
  } else {
    node.left.partition_point_in(start, end, passes)
  }
}

pub fn Tree.set(edit self, position: Size, take item: T) {
  require position < @size
  claim @size == old @size
  claim identical(@items(), (old self).items().with_item_at(position, old item))

  edit node = @root else panic("a tree that has items has a root")
  if position < node.left.size {
    node.left.set(position, item)
  } else if position > node.left.size {
    node.right.set(position - node.left.size - 1, item)
  } else {
    node.item = item
  }
}

pub fn Tree.insert(edit self, position: Size, take item: T) {
  require position <= @size
  spec before = (old self).items()

  claim terminates
  claim @size == old @size + 1
  claim identical(@items(), before[..position] + [old item] + before[position..])

  var node = @take_root() else {
    self = tree_of(Box.of(Node { left: Tree.new(), item, right: Tree.new() }))
    return
  }

  if position <= node.left.size {
    // allow(deep-input): the depth is logarithmic
    node.left.insert(position, item)
  } else {
    node.right.insert(position - node.left.size - 1, item)
  }

  self = rebalanced(node)
}

pub fn Tree.remove(edit self, position: Size) -> T {
  require position < @size
  claim terminates
  claim @size == old @size - 1
  claim identical(result, (old self).items()[position])
  claim identical(@items(), (old self).items().without(position))

  var node = @take_root() else panic("a tree that has items has a root")
  if position == node.left.size and node.right.size == 0 {
    Node { left, item, .. } = take node.value
    self = left
    return item
  }

  removed = if position < node.left.size {
    // allow(deep-input): the depth is logarithmic
    node.left.remove(position)
  } else if position > node.left.size {
    node.right.remove(position - node.left.size - 1)
  } else {
    successor = node.right.remove(0)
    replace(edit node.item, successor)
  }

  self = rebalanced(node)
  removed
}

// Leaves the tree empty.
fn Tree.take_root(edit self) -> Box<Node<T>>? {
  @size = 0
  @root.take()
}

fn tree_of<T: Owned>(take node: Box<Node<T>>) -> Tree<T> {
  proved require is_balanced(node.left.size, node.right.size)

  Tree { size: node.left.size + 1 + node.right.size, root: node }
}

// A side's weight is its size plus 1. The factors 3 here and 2 in `needs_one_rotation` are the only
// whole numbers with which rebalancing always works (Hirai and Yamamoto, 2011).
fn outweighs(size: Size, other: Size) -> Bool { size + 1 > 3 * (other + 1) }

// The sizes are those of the heavy side's two children.
fn needs_one_rotation(inner: Size, outer: Size) -> Bool { inner + 1 < 2 * (outer + 1) }

// Takes a node that was balanced until one side gained or lost one item.
fn rebalanced<T: Owned>(take node: Box<Node<T>>) -> Tree<T> {
  spec left = (old node).left.size
  spec right = (old node).right.size

  proved require is_balanced(left, right)
    or is_just_too_heavy(left, right)
    or is_just_too_heavy(right, left)
  claim identical(result.items(), (old node).items())

  if outweighs(node.right.size, node.left.size) { return rotated_left(node) }
  if outweighs(node.left.size, node.right.size) { return rotated_right(node) }
  tree_of(node)
}

fn rotated_left<T: Owned>(take node: Box<Node<T>>) -> Tree<T> {
  proved require is_just_too_heavy(node.right.size, node.left.size)
  claim identical(result.items(), (old node).items())

  var low = node
  var high = low.right.take_root() else panic("the heavy side has a root")
  if needs_one_rotation(high.left.size, high.right.size) {
    swap(edit low.right, edit high.left)
    high.left = tree_of(low)
    return tree_of(high)
  }

  middle = high.left.take_root() else panic("the heavy side has a root")
  lifted(low, middle, high)
}

fn rotated_right<T: Owned>(take node: Box<Node<T>>) -> Tree<T> {
  proved require is_just_too_heavy(node.left.size, node.right.size)
  claim identical(result.items(), (old node).items())

  var high = node
  var low = high.left.take_root() else panic("the heavy side has a root")
  if needs_one_rotation(low.right.size, low.left.size) {
    swap(edit high.left, edit low.right)
    low.right = tree_of(high)
    return tree_of(low)
  }

  middle = low.right.take_root() else panic("the heavy side has a root")
  lifted(low, middle, high)
}

// Finishes a double rotation. The middle node becomes the root, and hands its children to the other
// two, which each have an empty side that faces it.
inline fn lifted<T: Owned>(
  take low: Box<Node<T>>,
  take middle: Box<Node<T>>,
  take high: Box<Node<T>>,
) -> Tree<T> {
  swap(edit low.right, edit middle.left)
  swap(edit high.left, edit middle.right)
  middle.left = tree_of(low)
  middle.right = tree_of(high)
  tree_of(middle)
}

// The claims above are written in terms of these definitions.

pub spec fn Tree.items(self) -> [T] {
  claim result.size == @size

  node = @root else return []
  node.left.items() + [node.item] + node.right.items()
}

spec fn Node.items(self) -> [T] { @left.items() + [@item] + @right.items() }

spec fn is_balanced(left: Int, right: Int) -> Bool {
  left + 1 <= 3 * (right + 1) and right + 1 <= 3 * (left + 1)
}

// Whether one item too many on the heavy side, or one too few on the other, has upset the balance.
spec fn is_just_too_heavy(heavy: Int, light: Int) -> Bool {
  3 * (light + 1) < heavy + 1 <= 3 * (light + 2)
}

spec fn Tree.depth(self) -> Int {
  claim result >= 0

  node = @root else return 0
  1 + max(node.left.depth(), node.right.depth())
}

// The depth is at most the logarithm of size + 1 to the base 4/3, or 2.41 times that to the base 2.
pub proof fn is_shallow<T: Owned>(tree: Tree<T>) {
  claim 4.power(tree.depth()) <= 3.power(tree.depth()) * (tree.size + 1)

  if tree.root is some(node) {
    is_shallow(node.left)
    is_shallow(node.right)
  }
}
