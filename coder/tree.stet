// A Huffman tree that stays optimal as its leaves are counted.
//
// The nodes lie in one array, heaviest first, with the root at 1 and each pair of siblings at an
// even position and the odd one after it. A tree that can be laid out like that is a Huffman tree
// (Gallager's sibling property). Adding 1 to a node keeps the order if it's the first node of its
// weight, so an update swaps each node on its way to the root with that first one.
//
// Light nodes tie all the time, so a table gives the first node of each low weight, and an update
// swaps without asking whether it has to. The heavy nodes are in the crown.

import hint
import ./cells { Cell, Narrow }
import ./crown { Crown }

// The caller numbers the leaves, and they keep their numbers as they move.
pub type Leaf = u32

// A position in the node array.
pub type Node = u32

const root: Node = 1

// What hangs at a position: half the position of a pair of children, or a leaf's number plus
// first_leaf_link.
type Link = u32

// The path from the root to a leaf, in the low bits, with the first step highest. A leaf at depth d
// needs a total of at least Fibonacci(d + 2), so with 32-bit weights no code is over 45 bits long.
pub data Code { bits: u64, length: CodeLength }

type CodeLength = Int where 0 <= it <= 64

pub data Limits {
  leaves: Size,
  leaf_numbers: Size,    // Every leaf's number is below this.
  tracked_leaves: Size,  // `node_of` is only asked about the leaves whose numbers are below this.
  total: u32,            // What the counts may add up to.
  crown_weight: u32,
}

// The weight at which a node joins the crown. That's crown_weight, unless too many nodes could
// reach it. Those that weigh at least w form a tree whose tips share no leaves, so there are at
// most 2 * total / w of them.
fn Limits.heavy_weight(self) -> u32 {
  max(min(@crown_weight, @total), @total.ceil_div(crown.max_size / 2 - 2))
}

fn Limits.link_limit(self) -> Int { @leaves + @leaf_numbers + 1 }

pub fn Limits.fit_narrow_cells(self) -> Bool {
  @link_limit() <= Narrow.link_limit and @heavy_weight() <= Narrow.weight_limit
}

pub type Tree<C: Cell> {
  pub readonly leaf_count: u32,
  first_leaf_link: Link,
  cells: List<C>,       // By node. In the crown, a cell's weight means nothing.
  holders: List<Node>,  // By link: the node that it hangs at.
  firsts: List<Node>,   // By weight: the first position below the crown that weighs at most that.
  safe_weight: u32,     // A node that's lighter than this can't reach the crown in one step.
  crown: Crown,
}
  where cells.size == 2 * Int(first_leaf_link)
    and cells.size < 1 << 32
    and first_leaf_link < holders.size <= C.link_limit
    and safe_weight < firsts.size <= C.weight_limit

// Returns a tree of leaves 0 and 1, each with a count of 1. It never needs more memory than it has
// now.
pub fn Tree.new(limits: Limits) -> Tree<C> {
  require 2 <= limits.leaves < 1 << 31

  heavy_weight = limits.heavy_weight()
  var tree = Tree {
    leaf_count: 2,
    first_leaf_link: u32(limits.leaves),
    cells: List.filled(2 * limits.leaves, C.of(0, 0)),
    holders: List.filled(limits.leaves + limits.tracked_leaves + 1, u32(0)),
    firsts: List.filled(heavy_weight, root + 1),
    safe_weight: 0,
    crown: Crown.new(limits.total / heavy_weight + 2),
  }

  tree.attach(root, 1)
  for leaf in 0..u32(2) { tree.set(2 + leaf, tree.leaf_link(leaf), 1) }
  tree.firsts[0] = tree.last_node() + 1
  tree
}

pub fn Tree.is_full(self) -> Bool { 2 * @leaf_count == @cells.size }

pub fn Tree.total(self) -> Int { @weight(root + 1) + @weight(root + 2) }

pub inline fn Tree.node_of(self, leaf: Leaf) -> Node { @holders[@leaf_link(leaf)] }

pub inline fn Tree.has_leaf_at(self, node: Node, leaf: Leaf) -> Bool {
  @cells[node].link() == @leaf_link(leaf)
}

// Starts to fetch what sending and counting these leaves will read. Each pass gives the fetches of
// the one before it time to arrive.
pub inline fn Tree.prefetch(self, leaves: [Leaf]) {
  for leaf in leaves { @holders.prefetch(@leaf_link(leaf)) }
  for leaf in leaves {
    @cells.prefetch(@node_of(leaf))
    @holders.prefetch(@node_of(leaf) / 2)
  }

  for leaf in leaves { @holders.prefetch(@parent_of(@node_of(leaf)) / 2) }
}

// Returns a copy that's made for other limits, with each leaf renumbered.
pub fn Tree.copy_for(self, limits: Limits, renumber: fn(Leaf) -> Leaf) -> Tree<C> {
  var tree = Tree<C>.new(limits)
  tree.leaf_count = @leaf_count
  tree.resize_crown(u32(min(tree.crown.room(), @last_node() + 1)))
  for node in root + 1..=@last_node() {
    link = @cells[node].link()
    is_leaf = link >= @first_leaf_link
    tree.set(
      node,
      if is_leaf { tree.leaf_link(renumber(link - @first_leaf_link)) } else { link },
      @weight(node),
    )
  }

  tree.settle()
  tree
}

pub inline fn Tree.weight(self, node: Node) -> u32 {
  if node < @crown.size { @crown.weight(node) } else { @cells[node].weight() }
}

pub inline fn Tree.code(self, node: Node) -> Code {
  var trail = Trail { node }
  while trail.node >= @crown.size { trail = @extend(trail) }
  @finish_code(trail)
}

// Part of a code, from a leaf up to a node. The bits enter at the top, and a 1 marks their end.
type Trail { node: Node, bits: u64 = 1 << 63 }

inline fn Tree.extend(self, trail: Trail) -> Trail {
  Trail { node: @parent_of(trail.node), bits: (u64(trail.node) <<% 63) | (trail.bits >> 1) }
}

inline fn Tree.finish_code(self, start: Trail) -> Code {
  var trail = start
  while trail.node >= @crown.size or (trail.node != root and not @crown.knows(trail.node)) {
    hint.cold_path()
    trail = @extend(trail)
  }

  (top_bits, top_length) = if trail.node == root {
    (u32(0), u32(0))
  } else {
    @crown.code(trail.node)
  }

  length = 63 - trail.bits.trailing_zeros()
  Code {
    bits: (u64(top_bits) <<% length) | ((trail.bits >> 1) >> (63 - length)),
    length: length + top_length,
  }
}

// Returns the leaf whose code is at the top of window, its node and that code's length.
pub inline fn Tree.follow(self, window: u64) -> (Leaf, Node, Int) {
  // No code reaches the lowest bit, so a 1 there tells how far the window has moved.
  (top, top_length) = @crown.follow(window)
  var node = top, link = @cells[top].link(), rest = (window | 1) <<% top_length
  while link < @first_leaf_link {
    node = 2 * link + u32(rest >> 63)
    link = @cells[node].link()
    @firsts.prefetch(@cells[node].weight())
    rest = rest <<% 1
  }

  (link - @first_leaf_link, node, rest.trailing_zeros())
}

// Returns the lightest leaf whose number is at least first_leaf, and its node, if there's one.
pub inline fn Tree.lightest_leaf(self, first_leaf: Leaf) -> (Leaf, Node)? {
  claim if result is some((leaf, _)) { leaf >= first_leaf }

  for node in reverse root..@last_node() + 1 {
    link = @cells[node].link()
    if link >= @leaf_link(first_leaf) { return (link - @first_leaf_link, node) }
  }

  none
}

// Gives another number to the leaf at a node.
pub inline fn Tree.renumber(edit self, node: Node, leaf: Leaf) { @attach(node, @leaf_link(leaf)) }

// Lists every leaf and its node.
pub fn Tree.leaves(self) -> List<(Leaf, Node)> {
  var leaves = List<(Leaf, Node)>()
  for node in root..=@last_node() {
    link = @cells[node].link()
    if link >= @first_leaf_link { leaves.push((link - @first_leaf_link, node)) }
  }

  leaves
}

// Adds 1 to the count of the leaf at a node, in at most one step for each bit of its code.
pub inline fn Tree.increment(edit self, node: Node) {
  claim never allocates

  @finish_update(@count_light_nodes(node))
}

// Does the same, and returns the code that the leaf had. Both climbs mostly wait for memory, so
// they go side by side.
pub inline fn Tree.send(edit self, node: Node) -> Code {
  claim never allocates

  var at = @climber_at(node), trail = Trail { node }
  while trail.node >= @crown.size and at.node >= @crown.size and at.weight < @safe_weight {
    invariant at.link < C.link_limit

    // If the update gets ahead, it mustn't move a node that the trail has yet to reach.
    trail = @extend(trail)
    if @firsts[at.weight] < trail.node { break }
    at = @count_light(at)
  }

  code = @finish_code(trail)
  @finish_update(at.node)
  code
}

// The next node that an update will count, with what's been read of it.
type Climber { node: Node, link: Size, weight: Size }

inline fn Tree.climber_at(self, node: Node) -> Climber {
  cell = @cells[node]
  Climber { node, link: cell.link(), weight: cell.weight() }
}

// Counts a node and its ancestors for as long as they're sure to stay below the crown. Returns the
// first one that it hasn't counted.
inline fn Tree.count_light_nodes(edit self, node: Node) -> Node {
  var at = @climber_at(node)
  while at.node >= @crown.size and at.weight < @safe_weight {
    invariant at.link < C.link_limit

    at = @count_light(at)
  }

  at.node
}

// Swaps a light node with the first of its weight, counts it, and returns its new parent.
inline fn Tree.count_light(edit self, at: Climber) -> Climber {
  first = @firsts[at.weight]
  displaced = @cells[first]

  // Adding up the pair is quicker than waiting for the parent's position and reading its cell.
  weight = at.weight + @cells[first ^ 1].weight()
  counted = C.of(at.link, at.weight + 1)

  @firsts[at.weight] = first + 1
  @cells[at.node] = displaced
  @holders[@holder_of(displaced.link())] = at.node
  @cells[first] = counted
  @holders[@holder_of(at.link)] = first
  Climber { node: @parent_of(first), link: first / 2, weight }
}

// Counts a node that's in the crown or just below it, and its ancestors.
inline fn Tree.finish_update(edit self, start: Node) {
  var node = start
  if node >= @crown.size {
    hint.cold_path()
    node = @approach_crown(node)
  } else if node != root and @crown.knows(node) {
    node = @crown.count(node)
  }

  if node != root { @climb(node) }
}

// Goes on with an update whose next step may cross into the crown. Returns the first node of the
// crown that's still to be counted.
fn Tree.approach_crown(edit self, start: Node) -> Node {
  var node = start
  while node >= @crown.size {
    cell = @cells[node]
    crown_weight = @crown.weight(@crown.size - 1)
    if cell.weight() == crown_weight { return @swap(node, @crown.first_within(cell.weight())) }
    if cell.weight() == @heavy_weight() - 1 {
      first = @swap(node, @crown.size)
      @grow_crown(cell.weight(), @cells[first + 1].weight())
      return first
    }

    @safe_weight = min(crown_weight, @heavy_weight() - 1)
    node = @count_light_nodes(node)
  }

  node
}

// Counts a node of the crown and its ancestors, whatever ties or unknown routes are in the way.
fn Tree.climb(edit self, start: Node) {
  var node = start
  while node != root {
    weight = @crown.weight(node)
    if @crown.weight(node - 1) == weight {
      is_wide_tie = @crown.weight(node - 2) == weight
      node = @swap(node, if is_wide_tie { @crown.first_within(weight) } else { node - 1 })
    }

    @learn_route(node)
    node = @crown.count(node)
  }
}

fn Tree.grow_crown(edit self, first_weight: u32, second_weight: u32) {
  @crown.grow(first_weight, second_weight)
  @firsts[second_weight..].fill(@crown.size)
  @safe_weight = 0
}

// Trades the subtrees of two nodes of one weight, and returns the second node.
fn Tree.swap(edit self, node: Node, first: Node) -> Node {
  @forget_routes_below(node)
  @forget_routes_below(first)
  link = @cells[node].link()
  @attach(node, @cells[first].link())
  @attach(first, link)
  first
}

fn Tree.learn_route(edit self, node: Node) {
  if node == root or @crown.knows(node) { return }

  // allow(may-not-terminate): each call is for a node that's nearer the root.
  @learn_route(@parent_of(node))
  @crown.learn(node, @parent_of(node))
}

fn Tree.forget_routes_below(edit self, node: Node) {
  if @forget_descendants(node) { @crown.stop_at(node) }
}

// Returns whether any of their routes were known.
fn Tree.forget_descendants(edit self, node: Node) -> Bool {
  link = @cells[node].link()
  if link >= @crown.size / 2 or not @crown.knows(2 * link) { return false }

  @crown.forget(2 * link)

  // allow(may-not-terminate): each call is for a node that's further down the crown.
  for child in 2 * link..2 * link + 2 { _ = @forget_descendants(child) }
  true
}

// Adds a leaf with a count of 1, by splitting the lightest leaf's node in two.
pub fn Tree.add_leaf(edit self, leaf: Leaf) {
  require not @is_full()
  claim never allocates

  parent = @last_node()
  weight = @weight(parent)
  if weight >= @heavy_weight() {
    @grow_crown(weight, 0)
  } else {
    for edit first in @firsts[..weight] { first += 1 }
  }

  @set(parent + 1, @cells[parent].link(), weight)
  @set(parent + 2, @leaf_link(leaf), 0)
  @attach(parent, @leaf_count)
  @leaf_count += 1
  @increment(parent + 2)
}

// Halves every count, rounding up so that none reaches 0, and rebuilds the tree in linear time.
pub fn Tree.halve(edit self) {
  claim never allocates

  // Until the new weights are known, the crown takes every position that could be heavy.
  @resize_crown(u32(min(@crown.room(), @last_node() + 1)))
  @gather_halved_leaves()
  @merge_gathered_leaves()
  @settle()
}

// Gives the crown just the heavy nodes, once every node has its place and weight.
fn Tree.settle(edit self) {
  @resize_crown(@crown.first_within(@heavy_weight() - 1).round_up(2))
  @find_firsts()
}

fn Tree.resize_crown(edit self, size: u32) {
  for node in @crown.size..size { @crown.set_weight(node, @cells[node].weight()) }
  for node in size..@crown.size {
    @cells[node] = C.of(@cells[node].link(), @crown.weight(node))
  }

  @crown.reset(size)
  @safe_weight = 0
}

// Packs the leaves at the front of the array. Halving keeps their order, so they need no sort.
fn Tree.gather_halved_leaves(edit self) {
  var to = root + 1
  for node in root + 1..=@last_node() {
    link = @cells[node].link()
    @write_cell(to, link, @weight(node).ceil_div(2))
    to += u32(link >= @first_leaf_link)  // A branch is overwritten by the next node.
  }
}

// Huffman's algorithm with two queues, which fills the array from its light end. It works in place,
// since the node being filled is never in front of a leaf that's still waiting.
fn Tree.merge_gathered_leaves(edit self) {
  var next_leaf = root + @leaf_count, next_pair = @last_node() - 1
  for node in reverse root + 1..@last_node() + 1 {
    if next_pair > node {
      pair_weight = @weight(next_pair) + @weight(next_pair + 1)

      // A leaf wins a tie, which keeps the longest code as short as it can be. The root outweighs
      // every pair, so the queue of leaves ends there.
      if pair_weight < @weight(next_leaf) {
        @set(node, next_pair / 2, pair_weight)
        next_pair -= 2
        continue
      }
    }

    @set(node, @cells[next_leaf].link(), @weight(next_leaf))
    next_leaf -= 1
  }
}

fn Tree.find_firsts(edit self) {
  var first = @last_node() + 1
  for weight in 0..@firsts.size {
    while first > @crown.size and @cells[first - 1].weight() <= weight { first -= 1 }
    @firsts[weight] = first
  }
}

// Every node that weighs this much is in the crown.
fn Tree.heavy_weight(self) -> u32 { u32(@firsts.size) }

// The leaves that aren't tracked all write to the last holder, which nothing reads. That's quicker
// than a branch to skip them.
inline fn Tree.holder_of(self, link: Int) -> Int { min(link, @holders.size - 1) }

fn Tree.leaf_link(self, leaf: Leaf) -> Link { @first_leaf_link + leaf }
inline fn Tree.parent_of(self, node: Node) -> Node { @holders[node / 2] }
fn Tree.last_node(self) -> Node { 2 * @leaf_count - 1 }

inline fn Tree.set(edit self, node: Node, link: Link, weight: u32) {
  @write_cell(node, link, weight)
  @holders[@holder_of(link)] = node
}

inline fn Tree.write_cell(edit self, node: Node, link: Link, weight: u32) {
  if node < @crown.size { @crown.set_weight(node, weight) }
  @cells[node] = C.of(link, if node < @crown.size { 0 } else { weight })
}

// Hangs a leaf or a pair of children at a node, and points it back there.
inline fn Tree.attach(edit self, node: Node, link: Link) {
  @place(node, C.of(link, @cells[node].weight()))
}

inline fn Tree.place(edit self, node: Node, cell: C) {
  @cells[node] = cell
  @holders[@holder_of(cell.link())] = node
}
