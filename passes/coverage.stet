// Counts the ranges that cover each point. Adding a range and searching one both take logarithmic
// time, however long it is.

// There's a node for each point. The middle node of a slice is the root of its tree, and the slices
// on either side of that are its subtrees.
pub type Coverage { nodes: List<Node> }
  claim is_tree(@nodes)

// A point's count is its node's `alone`, plus the `whole` of each tree that it's in.
type Node {
  alone: Int = 0,  // How many ranges were counted for just this point.
  whole: Int = 0,  // How many were counted for all of the tree that it's the root of.
  most: Int = 0,   // The highest count in that tree, leaving out the trees above it.
}

pub spec fn Coverage.size(self) -> Int { @nodes.size }
pub spec fn Coverage.count(self, at: Int) -> Int { count_at(@nodes, at) }

pub fn Coverage.new(size: Size) -> Coverage {
  claim result.size() == size and every at in 0..size { result.count(at) == 0 }

  nodes = List.filled(size, Node {})
  proof starts_empty(nodes)
  Coverage { nodes }
}

// Counts one more range over the points in from..to.
pub fn Coverage.add(edit self, from: Size, to: Size) {
  proved require every at in 0..@size() { @count(at) < Int.max_value() }
  claim @size() == (old self).size()
  claim every at in 0..@size() { @count(at) == (old self).count(at) + Int(from <= at < to) }

  proof most_is_highest(@nodes)
  add_range(edit @nodes, from, to)
}

// Says whether some point in from..to has a count of at least `least`.
pub fn Coverage.reaches(self, from: Size, to: Size, least: Size) -> Bool {
  proved require to <= @size()
  claim result == any at in from..to { @count(at) >= least }

  range_reaches(@nodes, from, to, least)
}

fn most_in(nodes: [Node]) -> Int {
  if nodes.is_empty() { 0 } else { nodes[nodes.size / 2].most }
}

fn add_range(edit nodes: [Node], from: Size, to: Size) {
  proved require is_tree(nodes) and most_of(nodes) < Int.max_value()
  decreases nodes.size
  claim is_tree(nodes) and most_of(nodes) <= most_of(old nodes) + 1
  claim every at in 0..nodes.size {
    count_at(nodes, at) == count_at(old nodes, at) + Int(from <= at < to)
  }

  if from >= min(to, nodes.size) { return }

  root = nodes.size / 2
  if from == 0 and to >= nodes.size {
    nodes[root].whole += 1
    nodes[root].most += 1
    return
  }

  add_range(edit nodes[..root], from, to)
  add_range(edit nodes[root + 1..], past(root, from), past(root, to))
  if from <= root < to { nodes[root].alone += 1 }
  below = max(most_in(nodes[..root]), most_in(nodes[root + 1..]))
  nodes[root].most = nodes[root].whole + max(nodes[root].alone, below)
}

fn range_reaches(nodes: [Node], from: Size, to: Size, least: Int) -> Bool {
  proved require is_tree(nodes)
  decreases nodes.size
  claim result == any at in from..min(to, nodes.size) { count_at(nodes, at) >= least }

  proof most_is_highest(nodes)
  if from >= min(to, nodes.size) or most_in(nodes) < least { return false }
  if from == 0 and to >= nodes.size { return true }

  root = nodes.size / 2
  Node { alone, whole, .. } = nodes[root]
  proof halves_add_up(nodes)
  proof most_is_highest(nodes[..root])
  proof most_is_highest(nodes[root + 1..])
  if least <= whole or (from <= root < to and least - whole <= alone) { return true }
  range_reaches(nodes[..root], from, to, least - whole)
    or range_reaches(nodes[root + 1..], past(root, from), past(root, to), least - whole)
}

// Returns where a range's start or end falls in the subtree after the root.
fn past(root: Size, bound: Size) -> Size { max(bound - root - 1, 0) }

spec fn most_of(nodes: [Node]) -> Int {
  if nodes.size == 0 { 0 } else { nodes[nodes.size / 2].most }
}

spec fn is_tree(nodes: [Node]) -> Bool {
  decreases nodes.size
  claim if result { most_of(nodes) >= 0 }

  if nodes.size == 0 { return true }
  root = nodes.size / 2
  Node { alone, whole, most } = nodes[root]
  alone >= 0
    and whole >= 0
    and most == whole + max(alone, max(most_of(nodes[..root]), most_of(nodes[root + 1..])))
    and is_tree(nodes[..root])
    and is_tree(nodes[root + 1..])
}

spec fn count_at(nodes: [Node], at: Int) -> Int {
  decreases nodes.size

  if not (0 <= at < nodes.size) { return 0 }
  root = nodes.size / 2
  nodes[root].whole
    + if at < root {
      count_at(nodes[..root], at)
    } else if at > root {
      count_at(nodes[root + 1..], at - root - 1)
    } else {
      nodes[root].alone
    }
}

proof fn starts_empty(nodes: [Node]) {
  require every node in nodes { node == Node {} }
  decreases nodes.size
  claim is_tree(nodes) and every at in 0..nodes.size { count_at(nodes, at) == 0 }

  if nodes.size > 0 {
    starts_empty(nodes[..nodes.size / 2])
    starts_empty(nodes[nodes.size / 2 + 1..])
  }
}

proof fn most_is_highest(nodes: [Node]) {
  require is_tree(nodes)
  decreases nodes.size
  claim every at in 0..nodes.size { 0 <= count_at(nodes, at) <= most_of(nodes) }
  claim nodes.size == 0 or any at in 0..nodes.size { count_at(nodes, at) == most_of(nodes) }

  if nodes.size > 0 {
    root = nodes.size / 2
    most_is_highest(nodes[..root])
    most_is_highest(nodes[root + 1..])
    halves_add_up(nodes)
  }
}

proof fn halves_add_up(nodes: [Node]) {
  spec root = nodes.size / 2

  require nodes.size > 0

  claim count_at(nodes, root) == nodes[root].whole + nodes[root].alone
  claim every at in 0..root {
    count_at(nodes, at) == nodes[root].whole + count_at(nodes[..root], at)
  }

  claim every at in 0..nodes.size - root - 1 {
    count_at(nodes, root + 1 + at) == nodes[root].whole + count_at(nodes[root + 1..], at)
  }
}
