// A Huffman tree that stays optimal as its leaves are counted.
//
// The nodes lie in one array, heaviest first, with the root at 1 and each pair of siblings at an
// even position and the odd one after it. A tree that can be laid out like that is a Huffman tree
// (Gallager's sibling property). Adding 1 to a node keeps the order if it's the first node of its
// weight, so an update swaps each node on its way to the root with that first one.

part counting, rebuilding

import ./cells { Cell, Narrow }
import ./crown { Crown }
import ./format { PlainTree, first_tree }

// The caller numbers the leaves, and they keep their numbers as they move.
pub type Leaf = u32

// A position in the node array.
pub type Node = u32

const root: Node = 1

// What hangs at a position: half the position of a pair of children, or a leaf's number plus
// first_leaf_link.
type Link = u32

// The path from the root to a leaf, in the low bits, with the first step highest. A leaf at depth d
// needs a total of at least Fibonacci(d + 2), so with 32-bit weights no code is over 45 bits long.
pub data Code { bits: u64, length: CodeLength }

type CodeLength = Int where 0 <= it <= 64

pub data Limits {
  leaves: Size,
  leaf_numbers: Size,    // Every leaf's number is below this.
  tracked_leaves: Size,  // `node_of` is only asked about the leaves whose numbers are below this.
  total: u32,            // What the counts may add up to.
  crown_weight: u32,
}

// The weight at which a node joins the crown. That's crown_weight, unless too many nodes could
// reach it. Those that weigh at least w form a tree whose tips share no leaves, so there are at
// most 2 * total / w of them.
fn Limits.heavy_weight(self) -> u32 {
  max(min(@crown_weight, @total), @total.ceil_div(crown.max_size / 2 - 2))
}

fn Limits.link_limit(self) -> Int { @leaves + @leaf_numbers + 1 }

pub fn Limits.fit_narrow_cells(self) -> Bool {
  @link_limit() <= Narrow.link_limit and @heavy_weight() <= Narrow.weight_limit
}

pub type Tree<C: Cell> {
  pub readonly leaf_count: u32,
  first_leaf_link: Link,
  cells: List<C>,       // By node. In the crown, a cell's weight means nothing.
  holders: List<Node>,  // By link: the node that it hangs at.
  firsts: List<Node>,   // By weight: the first position below the crown that weighs at most that.
  safe_weight: u32,     // A node that's lighter than this can't reach the crown in one step.
  crown: Crown,
  pub readonly plain: ProofOnly<PlainTree> = proof_only(first_tree()),  // What it stands for.
}
  // These spare an update most of its guards.
  where cells.size == 2 * Int(first_leaf_link)
    and cells.size < 1 << 32
    and first_leaf_link < holders.size <= C.link_limit
    and safe_weight < firsts.size <= C.weight_limit

// Returns a tree of leaves 0 and 1, each with a count of 1. It never needs more memory than it has
// now.
pub fn Tree.new(limits: Limits) -> Tree<C> {
  require 2 <= limits.leaves < 1 << 31

  heavy_weight = limits.heavy_weight()
  var tree = Tree {
    leaf_count: 2,
    first_leaf_link: u32(limits.leaves),
    cells: List.filled(2 * limits.leaves, C.of(0, 0)),
    holders: List.filled(limits.leaves + limits.tracked_leaves + 1, u32(0)),
    firsts: List.filled(heavy_weight, root + 1),
    safe_weight: 0,
    crown: Crown.new(limits.total / heavy_weight + 2),
  }

  tree.attach(root, 1)
  for leaf in 0..u32(2) { tree.set(2 + leaf, tree.leaf_link(leaf), 1) }
  tree.firsts[0] = tree.last_node() + 1
  tree
}

pub fn Tree.is_full(self) -> Bool { 2 * @leaf_count == @cells.size }

pub fn Tree.total(self) -> Int { @weight(root + 1) + @weight(root + 2) }

pub inline fn Tree.node_of(self, leaf: Leaf) -> Node { @holders[@leaf_link(leaf)] }

pub inline fn Tree.has_leaf_at(self, node: Node, leaf: Leaf) -> Bool {
  @cells[node].link() == @leaf_link(leaf)
}

// Starts to fetch what sending and counting these leaves will read. Each pass gives the fetches of
// the one before it time to arrive.
pub inline fn Tree.prefetch(self, leaves: [Leaf]) {
  for leaf in leaves { @holders.prefetch(@leaf_link(leaf)) }
  for leaf in leaves {
    @cells.prefetch(@node_of(leaf))
    @holders.prefetch(@node_of(leaf) / 2)
  }

  for leaf in leaves { @holders.prefetch(@parent_of(@node_of(leaf)) / 2) }
}

pub inline fn Tree.weight(self, node: Node) -> u32 {
  if node < @crown.size { @crown.weight(node) } else { @cells[node].weight() }
}

pub inline fn Tree.code(self, node: Node) -> Code {
  var trail = Trail { node }
  while trail.node >= @crown.size { trail = @extend(trail) }
  @finish_code(trail)
}

// Part of a code, from a leaf up to a node. The bits enter at the top, and a 1 marks their end.
type Trail { node: Node, bits: u64 = 1 << 63 }

inline fn Tree.extend(self, trail: Trail) -> Trail {
  Trail { node: @parent_of(trail.node), bits: (u64(trail.node) <<% 63) | (trail.bits >> 1) }
}

inline fn Tree.finish_code(self, start: Trail) -> Code {
  var trail = start
  while trail.node >= @crown.size or (trail.node != root and not @crown.knows(trail.node)) {
    trail = @extend(trail)
  }

  (top_bits, top_length) = if trail.node == root {
    (u32(0), u32(0))
  } else {
    @crown.code(trail.node)
  }

  length = 63 - trail.bits.trailing_zeros()
  Code {
    bits: (u64(top_bits) <<% length) | ((trail.bits >> 1) >> (63 - length)),
    length: length + top_length,
  }
}

// Returns the leaf whose code is at the top of window, its node and that code's length.
pub inline fn Tree.follow(self, window: u64) -> (Leaf, Node, Int) {
  // No code reaches the lowest bit, so a 1 there tells how far the window has moved.
  (top, top_length) = @crown.follow(window)
  var node = top, link = @cells[top].link(), rest = (window | 1) <<% top_length
  while link < @first_leaf_link {
    node = 2 * link + u32(rest >> 63)
    link = @cells[node].link()
    @firsts.prefetch(@cells[node].weight())
    rest = rest <<% 1
  }

  (link - @first_leaf_link, node, rest.trailing_zeros())
}

// Returns the lightest leaf whose number is at least first_leaf, and its node, if there's one.
pub inline fn Tree.lightest_leaf(self, first_leaf: Leaf) -> (Leaf, Node)? {
  claim if result is some((leaf, _)) { leaf >= first_leaf }

  for node in reverse root..@last_node() + 1 {
    link = @cells[node].link()
    if link >= @leaf_link(first_leaf) { return (link - @first_leaf_link, node) }
  }

  none
}

// Gives another number to the leaf at a node.
pub inline fn Tree.renumber(edit self, node: Node, leaf: Leaf) {
  claim never allocates

  @attach(node, @leaf_link(leaf))
}

// Lists every leaf and its node.
pub fn Tree.leaves(self) -> List<(Leaf, Node)> {
  var leaves = List<(Leaf, Node)>()
  for node in root..=@last_node() {
    link = @cells[node].link()
    if link >= @first_leaf_link { leaves.push((link - @first_leaf_link, node)) }
  }

  leaves
}

// Every node that weighs this much is in the crown.
fn Tree.heavy_weight(self) -> u32 { u32(@firsts.size) }

// The leaves that aren't tracked all write to the last holder, which nothing reads. That's quicker
// than a branch to skip them.
inline fn Tree.holder_of(self, link: Int) -> Int { min(link, @holders.size - 1) }

fn Tree.leaf_link(self, leaf: Leaf) -> Link { @first_leaf_link + leaf }
inline fn Tree.parent_of(self, node: Node) -> Node { @holders[node / 2] }
fn Tree.last_node(self) -> Node { 2 * @leaf_count - 1 }

inline fn Tree.set(edit self, node: Node, link: Link, weight: u32) {
  @write_cell(node, link, weight)
  @holders[@holder_of(link)] = node
}

inline fn Tree.write_cell(edit self, node: Node, link: Link, weight: u32) {
  if node < @crown.size { @crown.set_weight(node, weight) }
  @cells[node] = C.of(link, if node < @crown.size { 0 } else { weight })
}

// Hangs a leaf or a pair of children at a node, and points it back there.
inline fn Tree.attach(edit self, node: Node, link: Link) {
  @cells[node] = C.of(link, @cells[node].weight())
  @holders[@holder_of(link)] = node
}
