// How the tree changes with each token.
//
// Light nodes tie all the time, so a table gives the first node of each low weight, and an update
// swaps without asking whether it has to. The heavy nodes are in the crown, where a tie is rare and
// takes a slower path.

part of tree

// Adds 1 to the count of the leaf at a node, in at most one step for each bit of its code.
pub inline fn Tree.increment(edit self, node: Node) {
  claim never allocates
  proved require @is_counting(node)
  claim never panics except ["deep recursion"]
  claim @is_sound() and @plain == (old @plain).counted(node)
  claim takes_at_most(levels(old @plain, node) + 1)

  @finish_update(@count_light_nodes(node))
}

// Does the same, and returns the code that the leaf had. Both climbs mostly wait for memory, so
// they go side by side.
pub inline fn Tree.send(edit self, node: Node) -> Code {
  claim never allocates
  proved require @is_sound(), @is_counting(node)
  claim never panics except ["deep recursion"]
  claim @is_sound() and @plain == (old @plain).counted(node)
  claim result.spells(code_of((old @plain).contents, node)) and result.length <= max_code_length
  claim takes_at_most(levels(old @plain, node) + 1)

  var at = @climber_at(node), trail = Trail { node }
  proof a_trail_starts(@plain, node)
  while trail.node >= @crown.size and at.node >= @crown.size and at.weight < @safe_weight {
    invariant @goes_on(old @plain, node, at.node) and @has_read(at)
    invariant trail.length(@plain.contents) == code_of((old @plain).contents, node).size
    invariant trail.value(@plain.contents) == value_of(code_of((old @plain).contents, node))
    invariant takes_at_most(@progress(old @plain, node, at.node))
    decreases trail.node

    // If the update gets ahead, it mustn't move a node that the trail has yet to reach.
    trail = @extend(trail)
    if @firsts[at.weight] < trail.node { break }
    spec before = @plain
    at = @count_light(at)
    proof code_stays(before.contents, @plain.contents, trail.node)
  }

  code = @finish_code(trail)
  @finish_update(at.node)
  code
}

// The next node that an update will count, with what's been read of it.
type Climber { node: Node, link: Size, weight: Size }

inline fn Tree.climber_at(self, node: Node) -> Climber {
  cell = @cells[node]
  Climber { node, link: cell.link(), weight: cell.weight() }
}

// Counts a node and its ancestors for as long as they're sure to stay below the crown. Returns the
// first one that it hasn't counted.
inline fn Tree.count_light_nodes(edit self, node: Node) -> Node {
  proved require @is_counting(node)
  claim never panics
  claim @goes_on(old @plain, node, result) and result <= node
  claim result < node or node < @crown.size or (old @plain).weight(node) >= @safe_weight
  claim result == node or @progress(old @plain, node, result) >= 1
  claim takes_at_most(@progress(old @plain, node, result))

  var at = @climber_at(node)
  while at.node >= @crown.size and at.weight < @safe_weight {
    invariant @goes_on(old @plain, node, at.node) and @has_read(at) and at.node <= node
    invariant if at.node == node {
      @plain == old @plain
    } else {
      @progress(old @plain, node, at.node) >= 1
    }

    invariant takes_at_most(@progress(old @plain, node, at.node))
    decreases at.node

    at = @count_light(at)
  }

  at.node
}

// Swaps a light node with the first of its weight, counts it, and returns its new parent.
inline fn Tree.count_light(edit self, at: Climber) -> Climber {
  proved require @is_counting(at.node),
    @has_read(at),
    at.node >= @crown.size,
    at.weight < @safe_weight
  claim never panics
  claim @goes_on(old @plain, at.node, result.node) and @has_read(result) and result.node < at.node
  claim every node in 1..(old @firsts)[at.weight] {
    @plain.contents[node] == (old @plain).contents[node]
  }

  claim @progress(old @plain, at.node, result.node) == 1

  claim @plain.size() == (old @plain).size()

  first = @firsts[at.weight]
  prove is_first(@plain, first) and @plain.weights[first] == at.weight
  proof swap_step(@plain, at.node, first)
  spec swapped = @plain.swapped(at.node, first)
  proof raise_step(swapped, first)

  // Neither node is over a pair of the crown, so no route changes.
  prove every pair in 1..@crown.size / 2 {
    @plain.contents[at.node] != :branch(pair) and @plain.contents[first] != :branch(pair)
  }

  proof crown.routes_stay(@crown, @plain.contents, swapped.contents)
  displaced = @cells[first]

  // Adding up the pair is quicker than waiting for the parent's position and reading its cell.
  weight = at.weight + @cells[first ^ 1].weight()
  counted = C.of(at.link, at.weight + 1)

  @firsts[at.weight] = first + 1
  @cells[at.node] = displaced
  @holders[@holder_of(displaced.link())] = at.node
  @cells[first] = counted
  @holders[@holder_of(at.link)] = first
  @plain = proof_only(swapped.raised(first))
  prove @has_room()
  prove @has_nodes(@plain)
  prove @has_firsts()
  prove @has_crown()
  proof parent_is_held(self, first)
  Climber { node: @parent_of(first), link: first / 2, weight }
}

// Counts a node that's in the crown or just below it, and its ancestors.
inline fn Tree.finish_update(edit self, start: Node) {
  proved require @is_counting(start)
  claim never panics except ["deep recursion"]
  claim @is_sound() and @plain == (old @plain).counted(start)
  claim takes_at_most(levels(old @plain, start) + 1)

  var node = start
  if node >= @crown.size {
    node = @approach_crown(node)
  } else if node != root and @crown.knows(node) {
    node = @count_crown(node)
  }

  if node != root { @climb(node) }
  proof nothing_left_to_count(@plain)
}

inline fn Tree.count_crown(edit self, node: Node) -> Node {
  proved require @is_counting(node), @crown.is_known(node / 2)
  claim never panics
  claim @goes_on(old @plain, node, result) and result <= node
  claim result < node or not is_first(old @plain, node)
  claim @progress(old @plain, node, result) >= Int(result != node)

  next = @crown.count(node, edit @plain)

  // It only stops where it started if that node ties with the one in front.
  prove next < node or (old @plain).weights[node - 1] == (old @plain).weights[node]
  proof crown.weights_move_no_route(old @crown, @crown, @plain.contents)
  prove @has_room() and @has_nodes(@plain) and @has_firsts() and @has_crown()
  next
}

// Goes on with an update whose next step may cross into the crown. Returns the first node of the
// crown that's still to be counted.
fn Tree.approach_crown(edit self, start: Node) -> Node {
  proved require @is_counting(start)
  claim never panics except ["deep recursion"]
  claim @goes_on(old @plain, start, result) and result < @crown.size
  claim @progress(old @plain, start, result) >= 0
  claim takes_at_most(@progress(old @plain, start, result) + 1)

  var node = start
  while node >= @crown.size {
    invariant @goes_on(old @plain, start, node)
    invariant takes_at_most(@progress(old @plain, start, node))
    decreases node

    cell = @cells[node]
    prove cell.weight() == @plain.weights[node] <= @plain.weights[@crown.size]
    prove @crown.size == 2 or @plain.weights[@crown.size - 1] >= @plain.weights[node]
    crown_weight = @crown.weight(@crown.size - 1)
    if cell.weight() == crown_weight { return @swap(node, @crown.first_within(cell.weight())) }
    if cell.weight() == @heavy_weight() - 1 {
      first = @swap(node, @crown.size)
      proof the_crown_has_room(self, first)
      spec before = @crown
      @grow_crown(cell.weight(), @cells[first + 1].weight())
      proof crown.weights_move_no_route(before, @crown, @plain.contents)
      prove @has_room() and @has_nodes(@plain) and @has_firsts() and @has_crown()
      return first
    }

    @safe_weight = min(crown_weight, @heavy_weight() - 1)
    node = @count_light_nodes(node)
  }

  node
}

// Counts a node of the crown and its ancestors, whatever ties or unknown routes are in the way.
fn Tree.climb(edit self, start: Node) {
  proved require @is_counting(start), start < @crown.size
  claim never panics except ["deep recursion"]
  claim @goes_on(old @plain, start, root)
  claim takes_at_most(levels(old @plain, start))

  var node = start
  while node != root {
    invariant @goes_on(old @plain, start, node) and node < @crown.size

    invariant takes_at_most(@progress(old @plain, start, node))
    decreases node

    prove @plain.weights[node] <= @plain.total()
    weight = @crown.weight(node)
    if @crown.weight(node - 1) == weight {
      is_wide_tie = @crown.weight(node - 2) == weight
      node = @swap(node, if is_wide_tie { @crown.first_within(weight) } else { node - 1 })
    }

    proof the_crown_is_shallow(self, node, node)
    @learn_route(node)
    node = @count_crown(node)
  }
}

fn Tree.grow_crown(edit self, first_weight: u32, second_weight: u32) {
  proved require @crown.is_in_order(),
    @crown.size + 2 <= @crown.room(),
    second_weight < @firsts.size
  claim never panics
  claim @crown.has_grown(old @crown, first_weight, second_weight) and @safe_weight == 0
  claim every weight in 0..@firsts.size {
    @firsts[weight] == if weight < second_weight { (old @firsts)[weight] } else { @crown.size }
  }

  claim terminates

  @crown.grow(first_weight, second_weight)
  @firsts[second_weight..].fill(@crown.size)
  @safe_weight = 0
}

// Trades the subtrees of two nodes of one weight, and returns the second node.
fn Tree.swap(edit self, node: Node, first: Node) -> Node {
  proved require @is_counting(node),
    node >= 2,
    is_first(@plain, first),
    @plain.weight(first) == @plain.weight(node)
  claim never panics except ["deep recursion"]
  claim result == first <= node
    and @goes_on(old @plain, node, first)
    and @plain.weights == (old @plain).weights
  claim @progress(old @plain, node, first) == 0

  @forget_routes_below(node)
  @forget_routes_below(first)
  proof swap_step(@plain, node, first)
  proof crown.routes_stay(@crown, @plain.contents, @plain.swapped(node, first).contents)
  link = @cells[node].link()
  @attach(node, @cells[first].link())
  @attach(first, link)
  @plain = proof_only(@plain.swapped(node, first))
  prove @has_room() and @has_nodes(@plain) and @has_firsts() and @has_crown()
  first
}

fn Tree.learn_route(edit self, node: Node) {
  proved require @has_links(), @crown.follows(@plain.contents), root <= node < @crown.size
  proved require code_of(@plain.contents, node).size <= crown.max_depth
  decreases node
  claim never panics except ["deep recursion"]
  claim @crown.follows(@plain.contents) and (node == root or @crown.is_known(node / 2))
  claim every pair in node / 2 + 1..@crown.size / 2 {
    @crown.is_known(pair) == (old @crown).is_known(pair)
  }

  claim terminates

  if node == root or @crown.knows(node) { return }

  proof parent_is_held(self, node)

  // allow(deep-input): each call is a level nearer the root, and the crown has at most max_depth.
  @learn_route(@parent_of(node))
  proof crown.known_codes_are_right(@crown, @plain.contents, @parent_of(node))
  @crown.learn(node, @parent_of(node))
}

fn Tree.forget_routes_below(edit self, node: Node) {
  proved require @has_links(), @crown.follows(@plain.contents), 2 <= node < @plain.size()
  claim never panics except ["deep recursion"]
  claim @crown.follows(@plain.contents)
  claim every pair in 1..@crown.size / 2 {
    not @crown.is_known(pair)
      or ((old @crown).is_known(pair) and @plain.contents[node] != :branch(pair))
  }

  if @forget_descendants(node) {
    @crown.stop_at(node)
    proof crown.forgetting_is_sound(old @crown, @crown, @plain.contents, node, @link_at(node))
  }
}

// Returns whether any of their routes were known.
fn Tree.forget_descendants(edit self, node: Node) -> Bool {
  proved require @has_links(), @crown.is_in_order(), 2 <= node < @plain.size()
  decreases @plain.size() - node
  claim never panics except ["deep recursion"]
  claim @crown.is_in_order() and @crown.has_forgotten(old @crown, @plain.contents, node)
  claim not @crown.is_known(@link_at(node))
  claim if result { (old @crown).is_known(@link_at(node)) } else { identical(@crown, old @crown) }
  claim terminates

  link = @cells[node].link()
  if link >= @crown.size / 2 or not @crown.knows(2 * link) { return false }

  @crown.forget(2 * link)

  // allow(deep-input): each call is a level further down the crown, which has at most max_depth.
  _ = @forget_descendants(2 * link)
  _ = @forget_descendants(2 * link + 1)
  true
}

// Adds a leaf with a count of 1, by splitting the lightest leaf's node in two.
pub fn Tree.add_leaf(edit self, leaf: Leaf, token: ProofOnly<Token>) {
  require not @is_full()
  claim never allocates
  proved require @is_sound(), @plain.total() < @max_total, not @plain.has(token)
  proved require leaf < @names.size, @name_of(leaf) is none
  claim never panics except ["deep recursion"]
  claim @is_sound() and @plain == (old @plain).split(token).counted((old @plain).size() + 1)
  claim @names == (old @names).with_item_at(leaf, token)

  parent = @last_node()
  weight = @weight(parent)
  spec split = @plain.split(token)
  proof splitting_is_sound(@plain, token)
  proof crown.routes_stay(@crown, @plain.contents, split.contents)
  prove every node in root..@plain.size() {
    @number_at(node) != leaf and @link_at(node) != @leaf_count
  }

  prove every node in root..parent { @link_at(node) != @link_at(parent) }
  prove weight == @plain.weights[parent]
    and every node in 2..@plain.size() { @plain.weights[node] >= weight }
  if weight >= @heavy_weight() {
    proof the_crown_has_room(self, root)
    @grow_crown(weight, 0)
  } else {
    prove every lighter in 0..weight { @firsts[lighter] == @plain.size() }
    for edit first in @firsts[..weight] { first += 1 }
  }

  @set(parent + 1, @cells[parent].link(), weight)
  @set(parent + 2, @leaf_link(leaf), 0)
  @attach(parent, @leaf_count)
  @leaf_count += 1
  @plain = proof_only(split)
  @names = proof_only(@names.with_item_at(leaf, token))
  proof crown.weights_move_no_route(old @crown, @crown, split.contents)
  prove @has_room() and @has_nodes(@plain) and @has_firsts() and @has_crown()
  @increment(parent + 2)
}
