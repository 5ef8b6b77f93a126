// How a Tree's tables stand for the plain list of FORMAT.md, for its claims.

part of tree

// The token of a leaf that's in use.
pub spec fn Tree.name_of(self, leaf: Int) -> Token? {
  if 0 <= leaf < @names.size { @names[leaf] } else { none }
}

pub spec fn first_name(leaf: Int) -> Token? {
  if leaf == 0 { :escape } else if leaf == 1 { :mark } else { none }
}

// The number of the leaf at a node. It's negative for a branch.
pub spec fn Tree.number_at(self, node: Int) -> Int { @link_at(node) - @first_leaf_link }

pub spec fn Tree.tracks(self, leaf: Int) -> Bool {
  0 <= leaf < @holders.size - 1 - @first_leaf_link
}

pub spec fn Tree.max_leaves(self) -> Int { @first_leaf_link }

spec fn Tree.link_at(self, node: Int) -> Int {
  if 0 <= node < @cells.size { @cells[node].link() } else { 0 }
}

spec fn Tree.weight_at(self, node: Int) -> Int {
  if node < @crown.size {
    @crown.weight_of(node)
  } else if node < @cells.size {
    @cells[node].weight()
  } else {
    0
  }
}

spec fn Tree.meaning_of(self, link: Int) -> Content {
  if link < @first_leaf_link { return :branch(link) }
  if @name_of(link - @first_leaf_link) is some(token) { :leaf(token) } else { :branch(0) }
}

spec fn Tree.is_held(self, node: Int) -> Bool {
  @link_at(node) >= @holders.size - 1 or @holders[@link_at(node)] == node
}

// The tables are large enough for any tree whose total is within max_total.
spec fn Tree.has_room(self) -> Bool {
  @max_total < u32.max_value()
    and @max_total < @firsts.size * (@crown.room() / 2 - 1)
    and @max_total <= @firsts.size * 2048
    and 2 <= @firsts.size < 1 << 32
    and @first_leaf_link + 3
      <= @holders.size
      <= @first_leaf_link + @names.size + 1
      <= min(C.link_limit, 1 << 32)
    and @crown.size <= 2 * @leaf_count <= @cells.size
    and (every link in 0..@holders.size { @holders[link] < @cells.size })
    and @link_at(0) == 0
    and every node in 2 * @leaf_count..@cells.size { @cells[node].link() == 0 }
}

spec fn Tree.has_nodes(self, plain: PlainTree) -> Bool {
  plain.size() == 2 * @leaf_count
    and plain.weights.size == plain.size()
    and (every node in 1..plain.size() {
      @meaning_of(@link_at(node)) == plain.contents[node] and @is_held(node)
    })
    and @crown.has_weights(plain)
    and every node in @crown.size..plain.size() {
      @weight_at(node) == plain.weights[node] and plain.weights[node] < @firsts.size
    }
}

spec fn Tree.is_first_within(self, first: Int, weight: Int) -> Bool {
  @crown.size <= first <= @plain.size()
    and (first == @plain.size() or @plain.weight(first) <= weight)
    and (first == @crown.size or @plain.weight(first - 1) > weight)
}

spec fn Tree.has_firsts(self) -> Bool {
  every weight in 0..@firsts.size { @is_first_within(@firsts[weight], weight) }
}

// Once the table says that no node outweighs some weight, it says so of every greater one.
spec fn Tree.has_unused_firsts_last(self) -> Bool {
  every greater in 0..@firsts.size {
    every weight in 0..greater { @firsts[weight] != root + 1 or @firsts[greater] == root + 1 }
  }
}

proof fn unused_firsts_come_last<C: Cell>(tree: Tree<C>) {
  require tree.is_sound()
  claim tree.has_unused_firsts_last()
}

// The crown is no larger than it has to be, and outweighs safe_weight.
spec fn Tree.has_crown(self) -> Bool {
  @crown.follows(@plain.contents)
    and @crown.has_stops(@plain.total())
    and (@crown.size == 2
      or (@plain.weight(@crown.size - 2) >= @firsts.size - 1
        and @plain.weight(@crown.size - 1) >= @safe_weight))
}

// The node at `next` and its ancestors are still to be counted.
pub spec fn Tree.is_counting(self, next: Int) -> Bool {
  @has_room()
    and @has_nodes(@plain)
    and @has_firsts()
    and @has_crown()
    and @plain.is_sound_but_for(next)
    and @plain.total() + Int(next != root) <= @max_total
}

pub spec fn Tree.is_sound(self) -> Bool {
  opaque

  claim if result {
    @plain.is_sound() and @plain.size() == 2 * @leaf_count and @leaf_count <= @max_leaves()
  }

  claim if result {
    @plain.total() <= @max_total < u32.max_value() and @names.size + @max_leaves() < 1 << 32
  }

  @is_counting(root)
}

// It's the same update as before, and has got to `next`.
spec fn Tree.goes_on(self, before: PlainTree, start: Int, next: Int) -> Bool {
  @is_counting(next) and @plain.counted(next) == before.counted(start)
}

// An update counts one light node at a time, or up to ten of the crown's. It has done that at most
// this often, and has settled at most as many of the crown's ties.
pub spec fn takes_at_most(steps: Int) -> Bool {
  Tree.count_light.calls.size + Tree.count_crown.calls.size <= steps
    and Tree.swap.calls.size <= steps
}

// How many nodes an update has counted, to get from `start` to `next`.
spec fn Tree.progress(self, before: PlainTree, start: Int, next: Int) -> Int {
  levels(before, start) - levels(@plain, next)
}

spec fn Tree.has_read(self, at: Climber) -> Bool {
  at.node < @crown.size or (at.link == @link_at(at.node) and at.weight == @plain.weight(at.node))
}

// What following the links needs, whatever the weights and routes are.
spec fn Tree.has_links(self) -> Bool {
  @has_room() and @has_nodes(@plain) and is_tree(@plain.contents)
}

pub proof fn nodes_have_names<C: Cell>(tree: Tree<C>, node: Int) {
  require tree.is_sound(), root <= node < tree.plain.size()

  spec leaf = tree.number_at(node)
  claim match tree.plain.contents[node] {
    :branch(_) => leaf < 0
    :leaf(token) => node >= 2 and leaf >= 0 and tree.name_of(leaf) == token
  }
}

// A leaf has no children, so it can start an update without weighing too little.
pub proof fn leaves_can_be_counted<C: Cell>(tree: Tree<C>, node: Int) {
  require tree.is_sound(), 2 <= node < tree.plain.size(), tree.plain.contents[node] is :leaf(_)
  require tree.plain.total() < tree.max_total
  claim tree.is_counting(node)
}

proof fn parent_is_held<C: Cell>(tree: Tree<C>, node: Int) {
  require tree.has_links(), 2 <= node < tree.plain.size()

  spec parent = parent_of(tree.plain.contents, node)
  claim tree.holders[node / 2] == parent and tree.link_at(parent) == node / 2
  claim 1 <= parent < node / 2 * 2 and tree.plain.contents[parent] == :branch(node / 2)
}

// A pair of the crown hangs under a heavy node, and heavy nodes are never deep.
proof fn the_crown_is_shallow<C: Cell>(tree: Tree<C>, next: Int, node: Int) {
  require tree.is_counting(next), 2 <= node < tree.crown.size, node <= next

  spec parent = parent_of(tree.plain.contents, node)
  claim code_of(tree.plain.contents, parent).size < crown.max_depth

  parent_is_above(tree.plain.contents, node)
  if code_of(tree.plain.contents, parent).size >= crown.max_depth {
    weight = tree.plain.weights[parent]
    prove weight >= tree.plain.weights[tree.crown.size - 2]
    deep_nodes_need_a_total(tree.plain, next, parent, 20, weight, weight)
    unfold least_total(20, weight, weight) 21
  }
}

// There's room for another pair if all of the crown's nodes are heavy.
proof fn the_crown_has_room<C: Cell>(tree: Tree<C>, next: Int) {
  require tree.is_counting(next),
    tree.crown.size == 2 or tree.plain.weight(tree.crown.size - 1) >= tree.firsts.size
  claim tree.crown.size + 2 <= tree.crown.room()

  if tree.crown.size > 2 {
    few_pairs_are_heavy(tree.plain, next, tree.crown.size / 2, tree.firsts.size)
  }
}

pub spec fn Code.spells(self, code: [Bool]) -> Bool {
  @length == code.size and @bits == value_of(code)
}

// The length and the bits of the code that a trail will make.
spec fn Trail.length(self, contents: [Content]) -> Int {
  code_of(contents, @node).size + 63 - @bits.trailing_zeros()
}

spec fn Trail.value(self, contents: [Content]) -> Int {
  joined(u64.wrap(value_of(code_of(contents, @node))), @bits)
}

spec fn joined(top: u64, trail: u64) -> u64 {
  if trail == 0 { return 0 }
  (top <<% (63 - trail.trailing_zeros())) | ((trail >> 1) >> trail.trailing_zeros())
}

spec fn Trail.can_finish(self, contents: [Content]) -> Bool {
  root <= @node < contents.size and @bits != 0 and @length(contents) <= max_code_length
}

spec fn Trail.goes_on(self, contents: [Content], start: Trail) -> Bool {
  @can_finish(contents)
    and @length(contents) == start.length(contents)
    and @value(contents) == start.value(contents)
}

proof fn a_bit_joins_the_trail(top: u64, node: u32, trail: u64) {
  require top < 1 << 62, trail != 0, trail.trailing_zeros() >= 1

  spec longer = (u64(node) <<% 63) | (trail >> 1)
  claim longer != 0 and longer.trailing_zeros() == trail.trailing_zeros() - 1 by bits
  claim joined(top, longer) == joined(u64(2 * top + node % 2), trail) by bits
}

proof fn a_trail_starts(tree: PlainTree, node: Node) {
  require tree.is_sound(), tree.total() < 1 << 32, root <= node < tree.size()

  spec trail = Trail { node }
  claim trail.can_finish(tree.contents)
  claim trail.length(tree.contents) == code_of(tree.contents, node).size
  claim trail.value(tree.contents) == value_of(code_of(tree.contents, node))

  codes_are_short(tree, node)
}

// The top bits of a window.
pub spec fn top_of(window: u64, length: Int) -> Int {
  if 0 <= length < 64 { (window >> 1) >> (63 - length) } else { 0 }
}

proof fn a_bit_leaves_the_window(window: u64, length: Int) {
  require 0 <= length < 62

  spec rest = (window | 1) <<% length
  claim top_of(window, length + 1) == 2 * top_of(window, length) + (rest >> 63) by bits
  claim rest <<% 1 == (window | 1) <<% (length + 1) by bits
  claim rest.trailing_zeros() == length by bits
}

// The tables are ready for any tree within these limits.
pub spec fn Limits.suit(self, link_limit: Int, weight_limit: Int) -> Bool {
  2 <= @leaves < 1 << 31
    and 2 <= @tracked_leaves <= @leaf_numbers
    and 2 <= @total < u32.max_value()
    and @crown_weight >= 2
    and @leaves + @leaf_numbers + 1 <= min(link_limit, 1 << 32)
    and max(min(@crown_weight, @total), @total.ceil_div(crown.max_size / 2 - 2)) <= weight_limit
}

pub spec fn Tree.is_made_for(self, limits: Limits) -> Bool {
  @max_leaves() == limits.leaves
    and @names.size == limits.leaf_numbers
    and @holders.size == limits.leaves + limits.tracked_leaves + 1
    and @max_total == limits.total
}

// A node is as the plain tree has it, in a tree that's being rebuilt.
spec fn Tree.has_node(self, plain: PlainTree, node: Int) -> Bool {
  2 <= node < plain.size()
    and @meaning_of(@link_at(node)) == plain.contents[node]
    and @is_held(node)
    and @weight_at(node) == plain.weight(node)
}

spec fn Tree.can_rebuild(self) -> Bool {
  @has_room()
    and @crown.is_in_order()
    and @crown.has_stops(u32.max_value())
    and @link_at(root) == 1
    and @holders[1] == root
}

// The crown has room for the plain tree's heavy nodes.
spec fn Tree.can_hold(self, plain: PlainTree) -> Bool {
  plain.is_sound()
    and plain.size() == 2 * @leaf_count
    and plain.total() <= @max_total
    and every node in @crown.size..plain.size() { plain.weights[node] < @firsts.size }
}

// The first of these leaves are at the front of the array.
spec fn Tree.has_queued(self, leaves: PlainTree, count: Int) -> Bool {
  count <= leaves.size() and every node in 2..count + 2 {
    @meaning_of(@link_at(node)) == leaves.contents[node - 2]
      and leaves.contents[node - 2] is :leaf(_)
      and @weight_at(node) == leaves.weight(node - 2)
  }
}

proof fn the_room_is_enough<C: Cell>(tree: Tree<C>) {
  require tree.has_room(), tree.plain.is_sound(), tree.plain.total() <= tree.max_total
  claim every node in tree.crown.room()..tree.plain.size() {
    tree.plain.weights[node] < tree.firsts.size
  }

  room = tree.crown.room()
  if room <= 2 or room >= tree.plain.size() { return }
  if tree.plain.weights[room - 1] >= tree.firsts.size {
    few_pairs_are_heavy(tree.plain, root, room / 2, tree.firsts.size)
  }
}
