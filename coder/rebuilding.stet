// The work that visits every node of the tree.

part of tree

// Halves every count, rounding up so that none reaches 0, and rebuilds the tree in linear time.
pub fn Tree.halve(edit self) {
  claim never allocates
  proved require @is_sound()
  claim never panics
  claim @is_sound() and @plain == (old @plain).halved()

  // No position gets heavier, so every heavy node lands inside the crown.
  proof halving_is_sound(@plain)
  proof unused_firsts_come_last(self)
  @gather_halved_leaves()
  @merge_gathered_leaves()
  @plain = proof_only(@plain.halved())

  @settle()
}

// Goes back to the tree that `new` returns, and only visits the nodes and weights that are in use.
pub fn Tree.restart(edit self) {
  claim never allocates
  proved require @is_sound()
  claim never panics
  claim @is_sound() and @plain == first_tree() and @names.size == (old @names).size
  claim every leaf in 0..@names.size { @names[leaf] == first_name(leaf) }

  @crown.reset(2)
  @cells[root + 1..=@last_node()].fill(C.of(0, 0))
  @leaf_count = 2
  @plain = proof_only(first_tree())
  @names = proof_only(range_list(0, @names.size).map(leaf => first_name(leaf)))
  @set(2, @leaf_link(0), 1)
  @set(3, @leaf_link(1), 1)
  @settle()
}

// Returns a copy that's made for other limits, with a new number for the leaf at each node.
pub fn Tree.copy_for(
  self,
  limits: Limits,
  numbers: [Leaf],
  names: ProofOnly<List<Token?>>,
) -> Tree<C> {
  proved require @is_sound(), limits.suit(C.link_limit, C.weight_limit)
  proved require @plain.leaf_count() <= limits.leaves, @plain.total() <= limits.total
  proved require numbers.size == @plain.size(), names.size == limits.leaf_numbers
  proved require every node in 2..numbers.size {
    if @plain.contents[node] is :leaf(token) { names.get(numbers[node]) == some(some(token)) }
  }

  claim never panics
  claim result.is_sound()
    and result.is_made_for(limits)
    and result.plain == @plain
    and result.names == names

  var tree = Tree<C>.new(limits)
  proof unused_firsts_come_last(tree)
  tree.leaf_count = @leaf_count
  tree.plain = @plain
  tree.names = names

  // Until the weights are known, the crown takes every position that could be heavy.
  tree.resize_crown(u32(min(tree.crown.room(), @last_node() + 1)))
  proof the_room_is_enough(tree)
  for node in root + 1..@last_node() + 1 {
    invariant tree.can_rebuild() and every done in 2..node { tree.has_node(@plain, done) }

    link = if @leaf_at(node) is none { @cells[node].link() } else { tree.leaf_link(numbers[node]) }
    prove tree.meaning_of(link) == @plain.contents[node] and link != 1
    prove every done in 2..node { tree.has_node(@plain, done) and tree.link_at(done) != link }
    tree.set(node, link, @weight(node))
  }

  tree.settle()
  tree
}

// Gives the crown just the heavy nodes, once every node has its place and weight.
fn Tree.settle(edit self) {
  proved require @can_rebuild(),
    @can_hold(@plain),
    every node in 2..@plain.size() { @has_node(@plain, node) }
  proved require @has_unused_firsts_last()
  claim never panics
  claim @is_sound()

  prove every node in 2..@plain.size() {
    @has_node(@plain, node) and @weight_at(node) == @plain.weights[node]
  }

  @resize_crown(@crown.first_within(@heavy_weight() - 1).round_up(2))

  prove @has_room() and @has_nodes(@plain)
  @find_firsts()
}

fn Tree.resize_crown(edit self, size: u32) {
  proved require @crown.is_in_order(),
    size % 2 == 0,
    2 <= size <= @crown.room(),
    max(size, @crown.size) <= @cells.size
  proved require every node in size..@crown.size { @weight_at(node) < @firsts.size }
  claim never panics
  claim @crown.size == size and @crown.is_blank() and @safe_weight == 0
  claim every node in 0..@cells.size { @cells[node].link() == (old @cells)[node].link() }
  claim every node in 2..@cells.size { @weight_at(node) == (old self).weight_at(node) }

  for node in @crown.size..size {
    invariant every done in 2..node { @crown.weight_of(done) == (old self).weight_at(done) }

    @crown.set_weight(node, @cells[node].weight())
  }

  for node in size..@crown.size {
    @cells[node] = C.of(@cells[node].link(), @crown.weight(node))
  }

  @crown.reset(size)
  @safe_weight = 0
}

// Packs the leaves at the front of the array. Halving keeps their order, so they need no sort.
fn Tree.gather_halved_leaves(edit self) {
  proved require @is_sound()
  spec leaves = (old @plain).halved_leaves((old @plain).size())
  claim never panics
  claim @can_rebuild() and @has_queued(leaves, @leaf_count)

  var to = root + 1
  proof all_the_leaves(@plain)
  for node in root + 1..@last_node() + 1 {
    invariant to == 2 + rank(@plain, node) and @can_rebuild() and @has_queued(leaves, to - 2)
    invariant every later in node..@plain.size() {
      @link_at(later) == (old self).link_at(later) and @weight_at(later) == @plain.weights[later]
    }

    proof ranks_rise(@plain, node, @plain.size())
    link = @cells[node].link()
    prove @meaning_of(link) == @plain.contents[node] and @weight_at(node) == @plain.weights[node]
    @write_cell(to, link, @weight(node).ceil_div(2))
    to += u32(link >= @first_leaf_link)  // A branch is overwritten by the next node.
  }
}

// Huffman's algorithm with two queues, which fills the array from its light end. It works in place,
// since the node being filled is never in front of a leaf that's still waiting.
fn Tree.merge_gathered_leaves(edit self) {
  spec leaves = (old @plain).halved_leaves((old @plain).size())
  proved require @can_rebuild(), @can_hold(@plain), @has_queued(leaves, @leaf_count)
  claim never panics
  claim @can_rebuild() and every node in 2..@plain.size() { @has_node(@plain.halved(), node) }

  var next_leaf = root + @leaf_count, next_pair = @last_node() - 1
  spec var built = @plain
  proof merge_starts(@plain)
  for node in reverse root + 1..@last_node() + 1 {
    invariant is_merging(built, @plain, next_leaf - 1, node - 1)
      and next_pair == 2 * (node - next_leaf)
    invariant built.merged(leaves, next_leaf - 1, node - 1) == @plain.halved()
    invariant @can_rebuild() and @has_queued(leaves, next_leaf - 1)
    invariant every done in node..@plain.size() { @has_node(built, done) }

    proof merge_bounds(built, @plain, next_leaf - 1, node)
    if next_pair > node {
      prove @has_node(built, next_pair) and @has_node(built, next_pair + 1)
      pair_weight = @weight(next_pair) + @weight(next_pair + 1)

      // A leaf wins a tie, which keeps the longest code as short as it can be. The root outweighs
      // every pair, so the queue of leaves ends there.
      if pair_weight < @weight(next_leaf) {
        proof merge_pair(built, @plain, next_leaf - 1, node)
        spec built = built.with_node(node, :branch(next_pair / 2), pair_weight)
        proof merge_bounds(built, @plain, next_leaf - 1, node - 1)
        prove every done in node + 1..@plain.size() {
          @has_node(built, done) and @link_at(done) != next_pair / 2
        }

        @set(node, next_pair / 2, pair_weight)
        next_pair -= 2
        continue
      }
    }

    proof merge_leaf(built, @plain, next_leaf - 1, node)
    spec built = built.with_node(node, leaves.contents[next_leaf - 2], leaves.weight(next_leaf - 2))
    proof merge_bounds(built, @plain, next_leaf - 2, node - 1)
    prove @meaning_of(@link_at(next_leaf)) == built.contents[node]
      and @weight_at(next_leaf) == built.weight(node)
    prove every done in node + 1..@plain.size() {
      @has_node(built, done) and @link_at(done) != @link_at(next_leaf)
    }

    @set(node, @cells[next_leaf].link(), @weight(next_leaf))
    next_leaf -= 1
  }

  proof merge_bounds(built, @plain, next_leaf - 1, 1)
}

// The table is sized for the heaviest tree that the limits allow, so this only visits the weights
// that the tree has now, or had before.
fn Tree.find_firsts(edit self) {
  proved require @has_room(), @has_nodes(@plain), @plain.is_sound(), @has_unused_firsts_last()
  claim never panics
  claim @has_firsts()

  var first = @last_node() + 1
  for weight in 0..@firsts.size {
    invariant @crown.size <= first <= @plain.size()
      and (first == @plain.size() or @plain.weight(first) < weight)

    // The weights before this one are done.
    invariant every done in 0..weight { @is_first_within(@firsts[done], done) }

    while first > @crown.size and @cells[first - 1].weight() <= weight {
      invariant @crown.size <= first <= @plain.size()
        and (first == @plain.size() or @plain.weight(first) <= weight)

      first -= 1
    }

    if first == root + 1 and @firsts[weight] == first { return }
    @firsts[weight] = first
  }
}
