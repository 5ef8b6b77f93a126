// A Huffman tree that stays optimal as its leaves are counted.
//
// The nodes lie in one array, heaviest first, with the root at 1 and each pair of siblings at an
// even position and the odd one after it. A tree that can be laid out like that is a Huffman tree
// (Gallager's sibling property). Adding 1 to a node keeps the order if it's the first node of its
// weight, so an update swaps each node on its way to the root with that first one.

part counting, rebuilding, tree_proofs

import ./cells { Cell, Narrow }
import ./crown { Crown }
import ./format {
  Content, PlainTree, branch_over, code_of, first_tree, is_tree, parent_of, value_of,
}
import ./lemmas/codes {
  code_extends_parents, code_stays, codes_are_short, deep_nodes_need_a_total, least_total,
  max_code_length,
}
import ./lemmas/counting {
  is_first, levels, nothing_left_to_count, parent_is_above, raise_step, swap_step,
}
import ./lemmas/growing { first_tree_is_sound, renamed, renaming_is_sound, splitting_is_sound }
import ./lemmas/halving {
  all_the_leaves, halving_is_sound, is_merging, merge_bounds, merge_leaf, merge_pair, merge_starts,
  rank, ranks_rise,
}
import ./lemmas/sums { few_pairs_are_heavy }
import ./model { Token }

// The caller numbers the leaves, and they keep their numbers as they move.
pub type Leaf = u32

// A position in the node array.
pub type Node = u32

const root: Node = 1

// What hangs at a position: half the position of a pair of children, or a leaf's number plus
// first_leaf_link.
type Link = u32

// The path from the root to a leaf, in the low bits, with the first step highest. With 32-bit
// weights it's never longer than max_code_length.
pub data Code { bits: u64, length: CodeLength }

type CodeLength = Int where 0 <= it <= 64

pub data Limits {
  leaves: Size,
  leaf_numbers: Size,    // Every leaf's number is below this.
  tracked_leaves: Size,  // `node_of` is only asked about the leaves whose numbers are below this.
  total: u32,            // What the counts may add up to.
  crown_weight: u32,
}

// The weight at which a node joins the crown. That's crown_weight, unless too many nodes could
// reach it. Those that weigh at least w form a tree whose tips share no leaves, so there are at
// most 2 * total / w of them.
fn Limits.heavy_weight(self) -> u32 {
  max(min(@crown_weight, @total), @total.ceil_div(crown.max_size / 2 - 2))
}

fn Limits.link_limit(self) -> Int { @leaves + @leaf_numbers + 1 }

pub fn Limits.fit_narrow_cells(self) -> Bool {
  @link_limit() <= Narrow.link_limit and @heavy_weight() <= Narrow.weight_limit
}

pub type Tree<C: Cell> {
  pub readonly leaf_count: u32,
  first_leaf_link: Link,
  cells: List<C>,       // By node. In the crown, a cell's weight means nothing.
  holders: List<Node>,  // By link: the node that it hangs at.
  firsts: List<Node>,   // By weight: the first position below the crown that weighs at most that.
  safe_weight: u32,     // A node that's lighter than this can't reach the crown in one step.
  crown: Crown,

  // For the proofs: the list that it stands for, each leaf's token, and the limit on its total.
  pub readonly plain: ProofOnly<PlainTree>,
  pub readonly names: ProofOnly<List<Token?>>,
  pub readonly max_total: ProofOnly<Int>,
}
  // These spare an update most of its guards.
  where cells.size == 2 * Int(first_leaf_link)
    and cells.size < 1 << 32
    and first_leaf_link < holders.size <= C.link_limit
    and safe_weight < firsts.size <= C.weight_limit

// Returns a tree of leaves 0 and 1, each with a count of 1. It never needs more memory than it has
// now.
pub fn Tree.new(limits: Limits) -> Tree<C> {
  require 2 <= limits.leaves < 1 << 31
  proved require limits.suit(C.link_limit, C.weight_limit)
  claim never panics
  claim result.is_sound() and result.is_made_for(limits) and result.plain == first_tree()
  claim every leaf in 0..limits.leaf_numbers { result.names[leaf] == first_name(leaf) }

  heavy_weight = limits.heavy_weight()
  var tree = Tree {
    leaf_count: 2,
    first_leaf_link: u32(limits.leaves),
    cells: List.filled(2 * limits.leaves, C.of(0, 0)),
    holders: List.filled(limits.leaves + limits.tracked_leaves + 1, u32(0)),
    firsts: List.filled(heavy_weight, root + 1),
    safe_weight: 0,
    crown: Crown.new(limits.total / heavy_weight + 2),
    plain: proof_only(first_tree()),
    names: proof_only(range_list(0, limits.leaf_numbers).map(leaf => first_name(leaf))),
    max_total: proof_only(limits.total),
  }

  tree.attach(root, 1)
  tree.set(2, tree.leaf_link(0), 1)
  tree.set(3, tree.leaf_link(1), 1)
  tree.firsts[0] = tree.last_node() + 1
  proof first_tree_is_sound()
  proof crown.blank_crowns_follow(tree.crown, tree.plain.contents)
  tree
}

pub fn Tree.is_full(self) -> Bool { @leaf_count == @first_leaf_link }

pub fn Tree.total(self) -> Int {
  proved require @is_sound()
  claim result == @plain.total()
  claim never panics

  @weight(root + 1) + @weight(root + 2)
}

pub inline fn Tree.node_of(self, leaf: Leaf) -> Node {
  proved require @is_sound(), @tracks(leaf)
  claim never panics
  claim result < 2 * @max_leaves()
    and every node in root..@plain.size() { @number_at(node) != leaf or result == node }

  @holders[@leaf_link(leaf)]
}

pub inline fn Tree.has_leaf_at(self, node: Node, leaf: Leaf) -> Bool {
  proved require @is_sound(), node < 2 * @max_leaves(), leaf < @names.size
  claim never panics
  claim if result { 2 <= node < @plain.size() and @number_at(node) == leaf }

  @cells[node].link() == @leaf_link(leaf)
}

// Starts to fetch what sending and counting these leaves will read. Each pass gives the fetches of
// the one before it time to arrive.
pub inline fn Tree.prefetch(self, leaves: [Leaf]) {
  proved require @is_sound(), every leaf in leaves { @tracks(leaf) }
  claim never panics

  for leaf in leaves { @holders.prefetch(@leaf_link(leaf)) }
  for leaf in leaves {
    @cells.prefetch(@node_of(leaf))
    @holders.prefetch(@node_of(leaf) / 2)
  }

  for leaf in leaves { @holders.prefetch(@parent_of(@node_of(leaf)) / 2) }
}

pub inline fn Tree.weight(self, node: Node) -> u32 {
  claim if @is_sound() and 2 <= node < @plain.size() { result == @plain.weight(node) }

  if node < @crown.size { @crown.weight(node) } else { @cells[node].weight() }
}

pub inline fn Tree.code(self, node: Node) -> Code {
  proved require @is_sound(), root <= node < @plain.size()
  claim never panics
  claim result.spells(code_of(@plain.contents, node)) and result.length <= max_code_length

  var trail = Trail { node }
  proof a_trail_starts(@plain, node)
  while trail.node >= @crown.size {
    decreases trail.node

    trail = @extend(trail)
  }

  @finish_code(trail)
}

// Part of a code, from a leaf up to a node. The bits enter at the top, and a 1 marks their end.
type Trail { node: Node, bits: u64 = 1 << 63 }

inline fn Tree.extend(self, trail: Trail) -> Trail {
  proved require @has_links(), trail.can_finish(@plain.contents), trail.node != root
  claim never panics
  claim result.goes_on(@plain.contents, trail) and result.node < trail.node

  spec above = code_of(@plain.contents, parent_of(@plain.contents, trail.node))
  proof {
    parent_is_held(self, trail.node)
    prove value_of(code_of(@plain.contents, trail.node)) == 2 * value_of(above) + trail.node % 2
    a_bit_joins_the_trail(u64(value_of(above)), trail.node, trail.bits)
  }

  Trail { node: @parent_of(trail.node), bits: (u64(trail.node) <<% 63) | (trail.bits >> 1) }
}

inline fn Tree.finish_code(self, start: Trail) -> Code {
  proved require @has_links(), @crown.follows(@plain.contents), start.can_finish(@plain.contents)
  claim never panics
  claim result.length == start.length(@plain.contents)
    and result.bits == start.value(@plain.contents)

  var trail = start
  while trail.node >= @crown.size or (trail.node != root and not @crown.knows(trail.node)) {
    invariant trail.goes_on(@plain.contents, start)
    decreases trail.node

    trail = @extend(trail)
  }

  proof crown.known_codes_are_right(@crown, @plain.contents, trail.node)
  (top_bits, top_length) = if trail.node == root {
    (u32(0), u32(0))
  } else {
    @crown.code(trail.node)
  }

  length = 63 - trail.bits.trailing_zeros()
  Code {
    bits: (u64(top_bits) <<% length) | ((trail.bits >> 1) >> (63 - length)),
    length: length + top_length,
  }
}

// Returns the leaf whose code is at the top of window, its node and that code's length.
pub inline fn Tree.follow(self, window: u64) -> (Leaf, Node, Int) {
  proved require @is_sound()
  claim never panics
  claim 2 <= result.1 < @plain.size() and result.0 == @number_at(result.1)
  claim result.2 == code_of(@plain.contents, result.1).size
    and 1 <= result.2 <= max_code_length
    and top_of(window, result.2) == value_of(code_of(@plain.contents, result.1))

  // No code reaches the lowest bit, so a 1 there tells how far the window has moved.
  (top, top_length) = @crown.follow(window)
  var node = top, link = @cells[top].link(), rest = (window | 1) <<% top_length
  proof crown.known_codes_are_right(@crown, @plain.contents, top)
  while link < @first_leaf_link {
    spec code = code_of(@plain.contents, node)

    invariant root <= node < @plain.size()
      and link == @link_at(node)
      and code.size <= max_code_length
    invariant top_of(window, code.size) == value_of(code) and rest == (window | 1) <<% code.size
    decreases @plain.size() - node

    spec above = code_of(@plain.contents, node)
    prove @plain.contents[node] == :branch(link) and branch_over(@plain.contents, link) == node
    node = 2 * link + u32(rest >> 63)
    proof {
      a_bit_leaves_the_window(window, above.size)
      code_extends_parents(@plain.contents, node)
      codes_are_short(@plain, node)
    }

    link = @cells[node].link()
    @firsts.prefetch(@cells[node].weight())
    rest = rest <<% 1
  }

  proof a_bit_leaves_the_window(window, code_of(@plain.contents, node).size)
  (link - @first_leaf_link, node, rest.trailing_zeros())
}

// Returns the lightest leaf whose number is at least first_leaf, and its node, if there's one.
pub inline fn Tree.lightest_leaf(self, first_leaf: Leaf) -> (Leaf, Node)? {
  proved require @is_sound(), first_leaf <= 2
  claim never panics
  claim if result is some((leaf, node)) {
    leaf >= first_leaf and leaf == @number_at(node) and root <= node < @plain.size()
  }

  claim every node in root..@plain.size() {
    @number_at(node) < first_leaf or (result is some((_, found)) and node <= found)
  }

  for node in reverse root..@last_node() + 1 {
    link = @cells[node].link()
    if link >= @leaf_link(first_leaf) { return (link - @first_leaf_link, node) }
  }

  none
}

// Gives another number to the leaf at a node.
pub inline fn Tree.renumber(edit self, node: Node, leaf: Leaf, token: ProofOnly<Token>) {
  proved require @is_sound(),
    2 <= node < @plain.size(),
    0 <= @number_at(node) < @names.size,
    not @plain.has(token)
  proved require leaf < @names.size, @name_of(leaf) is none or leaf == @number_at(node)
  claim never allocates
  claim never panics
  claim @is_sound() and @plain == renamed(old @plain, node, token)
  claim @names
    == (old @names).with_item_at((old self).number_at(node), none).with_item_at(leaf, token)

  proof renaming_is_sound(@plain, node, token)
  proof crown.routes_stay(@crown, @plain.contents, renamed(@plain, node, token).contents)
  prove every other in root..@plain.size() {
    other == node or (@number_at(other) != @number_at(node) and @number_at(other) != leaf)
  }

  @names = proof_only(@names.with_item_at(@number_at(node), none).with_item_at(leaf, token))
  @plain = proof_only(renamed(@plain, node, token))
  @attach(node, @leaf_link(leaf))
  prove @has_room() and @has_nodes(@plain) and @has_firsts() and @has_crown()
}

pub fn Tree.leaf_at(self, node: Node) -> Leaf? {
  proved require @is_sound(), root <= node < @plain.size()
  claim never panics
  claim if result is some(leaf) { leaf == @number_at(node) } else { @number_at(node) < 0 }

  link = @cells[node].link()
  if link >= @first_leaf_link { link - @first_leaf_link } else { none }
}

// Lists every leaf and its node.
pub fn Tree.leaves(self) -> List<(Leaf, Node)> {
  proved require @is_sound()
  claim every (leaf, node) in result { root <= node < @plain.size() and leaf == @number_at(node) }
  claim never panics

  var leaves = List<(Leaf, Node)>()
  for node in root..=@last_node() {
    if @leaf_at(node) is some(leaf) { leaves.push((leaf, node)) }
  }

  leaves
}

// Every node that weighs this much is in the crown.
fn Tree.heavy_weight(self) -> u32 { u32(@firsts.size) }

// The leaves that aren't tracked all write to the last holder, which nothing reads. That's quicker
// than a branch to skip them.
inline fn Tree.holder_of(self, link: Int) -> Int { min(link, @holders.size - 1) }

fn Tree.leaf_link(self, leaf: Leaf) -> Link { @first_leaf_link + leaf }
inline fn Tree.parent_of(self, node: Node) -> Node { @holders[node / 2] }
fn Tree.last_node(self) -> Node { 2 * @leaf_count - 1 }

inline fn Tree.set(edit self, node: Node, link: Link, weight: u32) {
  @write_cell(node, link, weight)
  @holders[@holder_of(link)] = node
}

inline fn Tree.write_cell(edit self, node: Node, link: Link, weight: u32) {
  if node < @crown.size { @crown.set_weight(node, weight) }
  @cells[node] = C.of(link, if node < @crown.size { 0 } else { weight })
}

// Hangs a leaf or a pair of children at a node, and points it back there.
inline fn Tree.attach(edit self, node: Node, link: Link) {
  @cells[node] = C.of(link, @cells[node].weight())
  @holders[@holder_of(link)] = node
}
