// How the tree changes with each token.
//
// Light nodes tie all the time, so a table gives the first node of each low weight, and an update
// swaps without asking whether it has to. The heavy nodes are in the crown, where a tie is rare and
// takes a slower path.

part of tree

// Adds 1 to the count of the leaf at a node, in at most one step for each bit of its code.
pub inline fn Tree.increment(edit self, node: Node) {
  claim never allocates

  @finish_update(@count_light_nodes(node))
}

// Does the same, and returns the code that the leaf had. Both climbs mostly wait for memory, so
// they go side by side.
pub inline fn Tree.send(edit self, node: Node) -> Code {
  claim never allocates

  var at = @climber_at(node), trail = Trail { node }
  while trail.node >= @crown.size and at.node >= @crown.size and at.weight < @safe_weight {
    // If the update gets ahead, it mustn't move a node that the trail has yet to reach.
    trail = @extend(trail)
    if @firsts[at.weight] < trail.node { break }
    at = @count_light(at)
  }

  code = @finish_code(trail)
  @finish_update(at.node)
  code
}

// The next node that an update will count, with what's been read of it.
type Climber { node: Node, link: Size, weight: Size }

inline fn Tree.climber_at(self, node: Node) -> Climber {
  cell = @cells[node]
  Climber { node, link: cell.link(), weight: cell.weight() }
}

// Counts a node and its ancestors for as long as they're sure to stay below the crown. Returns the
// first one that it hasn't counted.
inline fn Tree.count_light_nodes(edit self, node: Node) -> Node {
  var at = @climber_at(node)
  while at.node >= @crown.size and at.weight < @safe_weight { at = @count_light(at) }

  at.node
}

// Swaps a light node with the first of its weight, counts it, and returns its new parent.
inline fn Tree.count_light(edit self, at: Climber) -> Climber {
  first = @firsts[at.weight]
  displaced = @cells[first]

  // Adding up the pair is quicker than waiting for the parent's position and reading its cell.
  weight = at.weight + @cells[first ^ 1].weight()
  counted = C.of(at.link, at.weight + 1)

  @firsts[at.weight] = first + 1
  @cells[at.node] = displaced
  @holders[@holder_of(displaced.link())] = at.node
  @cells[first] = counted
  @holders[@holder_of(at.link)] = first
  Climber { node: @parent_of(first), link: first / 2, weight }
}

// Counts a node that's in the crown or just below it, and its ancestors.
inline fn Tree.finish_update(edit self, start: Node) {
  var node = start
  if node >= @crown.size {
    node = @approach_crown(node)
  } else if node != root and @crown.knows(node) {
    node = @crown.count(node, edit @plain)
  }

  if node != root { @climb(node) }
}

// Goes on with an update whose next step may cross into the crown. Returns the first node of the
// crown that's still to be counted.
fn Tree.approach_crown(edit self, start: Node) -> Node {
  var node = start
  while node >= @crown.size {
    cell = @cells[node]
    crown_weight = @crown.weight(@crown.size - 1)
    if cell.weight() == crown_weight { return @swap(node, @crown.first_within(cell.weight())) }
    if cell.weight() == @heavy_weight() - 1 {
      first = @swap(node, @crown.size)
      @grow_crown(cell.weight(), @cells[first + 1].weight())
      return first
    }

    @safe_weight = min(crown_weight, @heavy_weight() - 1)
    node = @count_light_nodes(node)
  }

  node
}

// Counts a node of the crown and its ancestors, whatever ties or unknown routes are in the way.
fn Tree.climb(edit self, start: Node) {
  var node = start
  while node != root {
    weight = @crown.weight(node)
    if @crown.weight(node - 1) == weight {
      is_wide_tie = @crown.weight(node - 2) == weight
      node = @swap(node, if is_wide_tie { @crown.first_within(weight) } else { node - 1 })
    }

    @learn_route(node)
    node = @crown.count(node, edit @plain)
  }
}

fn Tree.grow_crown(edit self, first_weight: u32, second_weight: u32) {
  @crown.grow(first_weight, second_weight)
  @firsts[second_weight..].fill(@crown.size)
  @safe_weight = 0
}

// Trades the subtrees of two nodes of one weight, and returns the second node.
fn Tree.swap(edit self, node: Node, first: Node) -> Node {
  @forget_routes_below(node)
  @forget_routes_below(first)
  link = @cells[node].link()
  @attach(node, @cells[first].link())
  @attach(first, link)
  first
}

fn Tree.learn_route(edit self, node: Node) {
  if node == root or @crown.knows(node) { return }

  // allow(may-not-terminate): each call is for a node that's nearer the root.
  @learn_route(@parent_of(node))
  @crown.learn(node, @parent_of(node))
}

fn Tree.forget_routes_below(edit self, node: Node) {
  if @forget_descendants(node) { @crown.stop_at(node) }
}

// Returns whether any of their routes were known.
fn Tree.forget_descendants(edit self, node: Node) -> Bool {
  link = @cells[node].link()
  if link >= @crown.size / 2 or not @crown.knows(2 * link) { return false }

  @crown.forget(2 * link)

  // allow(may-not-terminate): each call is for a node that's further down the crown.
  for child in 2 * link..2 * link + 2 { _ = @forget_descendants(child) }
  true
}

// Adds a leaf with a count of 1, by splitting the lightest leaf's node in two.
pub fn Tree.add_leaf(edit self, leaf: Leaf) {
  require not @is_full()
  claim never allocates

  parent = @last_node()
  weight = @weight(parent)
  if weight >= @heavy_weight() {
    @grow_crown(weight, 0)
  } else {
    for edit first in @firsts[..weight] { first += 1 }
  }

  @set(parent + 1, @cells[parent].link(), weight)
  @set(parent + 2, @leaf_link(leaf), 0)
  @attach(parent, @leaf_count)
  @leaf_count += 1
  @increment(parent + 2)
}
