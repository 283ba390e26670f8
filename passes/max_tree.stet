// A list of numbers that can be changed and searched by value in logarithmic time. With one number
// for each lane, it saves looking at every lane for every item.

// The list is the second half of nodes. Each node before that, apart from the unused node 0, is the
// larger of its children, which are at twice its index and the one after.
pub type MaxTree { pub readonly size: Size, nodes: List<Int> }
  claim @nodes.size == 2 * @size
  claim every node in 1..@size { @nodes[node] == max(@nodes[2 * node], @nodes[2 * node + 1]) }

pub spec fn MaxTree.values(self) -> [Int] {
  claim result.size == @size

  @nodes[@size..]
}

pub fn MaxTree.filled(size: Size, value: Int) -> MaxTree {
  claim result.size == size and every at in 0..size { result.values()[at] == value }

  MaxTree { size, nodes: List.filled(2 * size, value) }
}

pub fn MaxTree.get(self, at: Size) -> Int {
  require at < @size
  claim result == @values()[at]

  @nodes[@size + at]
}

pub fn MaxTree.set(edit self, at: Size, value: Int) {
  require at < @size
  claim @size == old @size and @values() == (old self).values().with_item_at(at, value)

  var node = @size + at
  @nodes[node] = value
  while node > 1 {
    invariant every leaf in @size..2 * @size {
      @nodes[leaf] == if leaf == @size + at { value } else { (old @nodes)[leaf] }
    }

    invariant every other in 1..@size {
      other == node / 2 or @nodes[other] == max(@nodes[2 * other], @nodes[2 * other + 1])
    }

    node /= 2
    @nodes[node] = max(@nodes[2 * node], @nodes[2 * node + 1])
  }
}

// Returns the largest of the first `count` numbers, or none if count is 0.
pub fn MaxTree.largest(self, count: Size) -> Int? {
  require count <= @size
  claim (result is none) == (count == 0)
  claim if result is some(value) {
    (every at in 0..count { @values()[at] <= value })
      and any at in 0..count { @values()[at] == value }
  }

  if count == 0 { none } else { @largest_node(@size, @size + count) }
}

// Returns the first position in from..to whose number is at least `least`.
pub fn MaxTree.first_at_least(self, from: Size, to: Size, least: Int) -> Size? {
  require to <= @size
  claim if result is some(at) { from <= at < to and @values()[at] >= least }
  claim every at in from..(result else to) { @values()[at] < least }

  node = try @first_node(@size + from, @size + to, least)
  node - @size
}

// Both searches look at the nodes at the ends of from..to that have no sibling in it, and leave the
// rest to their parents, which are half as many.
fn MaxTree.largest_node(self, from: Int, to: Int) -> Int {
  proved require 1 <= from < to <= @nodes.size
  decreases to - from
  claim every node in from..to { @nodes[node] <= result }
  claim any node in from..to { @nodes[node] == result }

  ends = max(@nodes[from], @nodes[to - 1])
  if to - from <= 2 { ends } else { max(ends, @largest_node((from + 1) / 2, to / 2)) }
}

fn MaxTree.first_node(self, from: Int, to: Int, least: Int) -> Int? {
  proved require 1 <= from or to <= from
  proved require to <= @nodes.size
  decreases to
  claim if result is some(node) { from <= node < to and @nodes[node] >= least }
  claim every node in from..(result else to) { @nodes[node] < least }

  if from >= to { return none }
  if @nodes[from] >= least { return from }
  if @first_node((from + 1) / 2, to / 2, least) is some(parent) {
    return if @nodes[2 * parent] >= least { 2 * parent } else { 2 * parent + 1 }
  }

  if @nodes[to - 1] >= least { to - 1 } else { none }
}
