// A Huffman tree that stays optimal as its leaves are counted.
//
// The nodes lie in one array, heaviest first, with the root at 1 and each pair of siblings at an
// even position and the odd one after it. A tree that can be laid out like that is a Huffman tree
// (Gallager's sibling property). Adding 1 to a node keeps the order if it's the first node of its
// weight, so an update swaps each node on its way to the root with that first one.

// Leaves are numbered from 0 in the order that they're added, and keep their numbers as they move.
pub type Leaf = u32

// A position in the node array.
type Node = u32

const no_node: Node = 0
const root: Node = 1

// What hangs at a position: a branch's first child, which is even, or twice a leaf's number plus 1.
type Link = u32

fn leaf_link(leaf: Leaf) -> Link { 2 * leaf + 1 }
fn is_leaf(link: Link) -> Bool { link % 2 == 1 }
fn linked_leaf(link: Link) -> Leaf { link / 2 }

// Nodes of one weight share no leaves, so fewer than this many can tie at a weight above
// max_total / max_scan. A short scan finds the first of those, and a table covers lower weights.
const max_scan = 32

// The path from the root to a leaf, in the low bits, with the first step highest. A leaf at depth d
// needs a total of at least Fibonacci(d + 2), so with 32-bit weights no code is over 45 bits long.
pub data Code { bits: u64, length: Int }

pub type Tree {
  pub readonly leaf_count: u32,
  weights: List<u32>,   // By node.
  links: List<Link>,    // By node.
  holders: List<Node>,  // By link: the node that it hangs at.
  heavier: List<u32>,   // By weight: how many nodes weigh more than that.
}

// Returns a tree of leaves 0 and 1, each with a count of 1. It never needs more memory than it has
// now. Updates stay fast while the counts add up to at most max_total.
pub fn Tree.new(max_leaves: Size, max_total: u32) -> Tree {
  require 2 <= max_leaves < 1 << 31

  var tree = Tree {
    leaf_count: 1,
    weights: List.filled(2 * max_leaves, u32(0)),
    links: List.filled(2 * max_leaves, no_node),
    holders: List.filled(2 * max_leaves, no_node),
    heavier: List.filled(max_total / max_scan + 1, u32(0)),
  }

  tree.attach(root, leaf_link(0))
  tree.increment(0)
  _ = tree.add_leaf()
  tree
}

pub fn Tree.is_full(self) -> Bool { 2 * @leaf_count == @links.size }

pub fn Tree.count(self, leaf: Leaf) -> u32 { @weights[@node_of(leaf)] }

pub fn Tree.code(self, leaf: Leaf) -> Code {
  var node = @node_of(leaf), bits = u64(0), length = 0
  while node != root {
    bits |= u64(node % 2) << length
    length += 1
    node = @parent_of(node)
  }

  Code { bits, length }
}

// Returns the leaf whose code is at the top of window, and that code's length.
pub fn Tree.follow(self, window: u64) -> (Leaf, Int) {
  var link = @links[root], rest = window, length = 0
  while not is_leaf(link) {
    link = @links[Int(link) + Int(rest >> 63)]
    rest = rest <<% 1
    length += 1
  }

  (linked_leaf(link), length)
}

// Returns the lightest leaf whose number is at least first_leaf, if there's one.
pub fn Tree.lightest_leaf(self, first_leaf: Leaf) -> Leaf? {
  claim if result is some(leaf) { leaf >= first_leaf }

  for link in reverse @links[root..=@last_node()] {
    if is_leaf(link) and linked_leaf(link) >= first_leaf { return linked_leaf(link) }
  }

  none
}

// Adds 1 to a leaf's count, in at most one step for each bit of its code and one for the root.
pub fn Tree.increment(edit self, leaf: Leaf) {
  claim never allocates

  var node = @node_of(leaf)
  while node != no_node {
    weight = @weights[node]
    if @weights[node - 1] == weight {
      first = @first_tied_with(node)
      @swap_subtrees(node, first)
      node = first
    }

    @weights[node] = weight + 1
    if weight < @heavier.size { @heavier[weight] = node }
    node = @parent_of(node)
  }
}

inline fn Tree.first_tied_with(self, node: Node) -> Node {
  weight = @weights[node]
  if weight < @heavier.size { return root + @heavier[weight] }

  var first = node
  while @weights[first - 1] == weight { first -= 1 }
  first
}

// Adds a leaf with a count of 1, by splitting the lightest leaf's node in two.
pub fn Tree.add_leaf(edit self) -> Leaf {
  require not @is_full()
  claim never allocates

  leaf = @leaf_count
  parent = @last_node()
  weight = @weights[parent]
  @attach(parent + 1, @links[parent])
  @attach(parent + 2, leaf_link(leaf))
  @attach(parent, parent + 1)
  @weights[parent + 1] = weight
  for lower in 0..min(Int(weight), @heavier.size) { @heavier[lower] += 1 }

  @leaf_count += 1
  @increment(leaf)
  leaf
}

// Halves every count, rounding up so that none reaches 0, and rebuilds the tree in linear time.
pub fn Tree.halve(edit self) {
  claim never allocates

  @gather_halved_leaves()
  @merge_gathered_leaves()
  @recount_heavier()
}

// Packs the leaves at the front of the array. Halving keeps their order, so they need no sort.
fn Tree.gather_halved_leaves(edit self) {
  var to = root
  for node in root..=@last_node() {
    link = @links[node]
    @weights[to] = @weights[node].ceil_div(2)
    @links[to] = link
    to += u32(is_leaf(link))  // A branch is overwritten by the next node.
  }
}

// Huffman's algorithm with two queues, which fills the array from its light end. It works in place,
// since the node being filled is never in front of a leaf that's still waiting.
fn Tree.merge_gathered_leaves(edit self) {
  var next_leaf = @leaf_count, next_pair = @last_node() - 1
  for node in reverse root..@last_node() + 1 {
    if next_pair > node {
      pair_weight = @weights[next_pair] + @weights[next_pair + 1]

      // A leaf wins a tie, which keeps the longest code as short as it can be.
      if next_leaf == no_node or pair_weight < @weights[next_leaf] {
        @weights[node] = pair_weight
        @attach(node, next_pair)
        next_pair -= 2
        continue
      }
    }

    @weights[node] = @weights[next_leaf]
    @attach(node, @links[next_leaf])
    next_leaf -= 1
  }
}

fn Tree.recount_heavier(edit self) {
  var node = @last_node()
  for weight in 0..@heavier.size {
    while node != no_node and @weights[node] <= weight { node -= 1 }
    @heavier[weight] = node
  }
}

fn Tree.node_of(self, leaf: Leaf) -> Node { @holders[leaf_link(leaf)] }
fn Tree.parent_of(self, node: Node) -> Node { @holders[node & ~1] }
fn Tree.last_node(self) -> Node { 2 * @leaf_count - 1 }

inline fn Tree.swap_subtrees(edit self, a: Node, b: Node) {
  link = @links[a]
  @attach(a, @links[b])
  @attach(b, link)
}

// Hangs a leaf or a pair of children at a node, and points it back there.
inline fn Tree.attach(edit self, node: Node, link: Link) {
  @links[node] = link
  @holders[link] = node
}
