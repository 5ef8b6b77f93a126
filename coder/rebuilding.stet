// The work that visits every node of the tree.

part of tree

// Halves every count, rounding up so that none reaches 0, and rebuilds the tree in linear time.
pub fn Tree.halve(edit self) {
  claim never allocates

  // Lighter leaves can't make any position heavier, so every heavy node lands inside the crown.
  @gather_halved_leaves()
  @merge_gathered_leaves()
  @settle()
}

// Returns a copy that's made for other limits, with each leaf renumbered.
pub fn Tree.copy_for(self, limits: Limits, renumber: fn(Leaf) -> Leaf) -> Tree<C> {
  var tree = Tree<C>.new(limits)
  tree.leaf_count = @leaf_count

  // Until the weights are known, the crown takes every position that could be heavy.
  tree.resize_crown(u32(min(tree.crown.room(), @last_node() + 1)))
  for node in root + 1..=@last_node() {
    var link = @cells[node].link()
    if link >= @first_leaf_link { link = tree.leaf_link(renumber(link - @first_leaf_link)) }
    tree.set(node, link, @weight(node))
  }

  tree.settle()
  tree
}

// Gives the crown just the heavy nodes, once every node has its place and weight.
fn Tree.settle(edit self) {
  @resize_crown(@crown.first_within(@heavy_weight() - 1).round_up(2))
  @find_firsts()
}

fn Tree.resize_crown(edit self, size: u32) {
  for node in @crown.size..size { @crown.set_weight(node, @cells[node].weight()) }
  for node in size..@crown.size {
    @cells[node] = C.of(@cells[node].link(), @crown.weight(node))
  }

  @crown.reset(size)
  @safe_weight = 0
}

// Packs the leaves at the front of the array. Halving keeps their order, so they need no sort.
fn Tree.gather_halved_leaves(edit self) {
  var to = root + 1
  for node in root + 1..=@last_node() {
    link = @cells[node].link()
    @write_cell(to, link, @weight(node).ceil_div(2))
    to += u32(link >= @first_leaf_link)  // A branch is overwritten by the next node.
  }
}

// Huffman's algorithm with two queues, which fills the array from its light end. It works in place,
// since the node being filled is never in front of a leaf that's still waiting.
fn Tree.merge_gathered_leaves(edit self) {
  var next_leaf = root + @leaf_count, next_pair = @last_node() - 1
  for node in reverse root + 1..@last_node() + 1 {
    if next_pair > node {
      pair_weight = @weight(next_pair) + @weight(next_pair + 1)

      // A leaf wins a tie, which keeps the longest code as short as it can be. The root outweighs
      // every pair, so the queue of leaves ends there.
      if pair_weight < @weight(next_leaf) {
        @set(node, next_pair / 2, pair_weight)
        next_pair -= 2
        continue
      }
    }

    @set(node, @cells[next_leaf].link(), @weight(next_leaf))
    next_leaf -= 1
  }
}

fn Tree.find_firsts(edit self) {
  var first = @last_node() + 1
  for weight in 0..@firsts.size {
    while first > @crown.size and @cells[first - 1].weight() <= weight { first -= 1 }
    @firsts[weight] = first
  }
}
