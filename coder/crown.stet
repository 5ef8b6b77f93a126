// The top of the tree: its heavy nodes, which nearly every code passes through and which seldom
// tie. Since its shape seldom changes, it remembers the route from the root to each pair of
// siblings, so that these levels can be counted, written and read without following a link.

part crown_proofs

import ./format { Content, PlainTree, branch_over, code_of, is_tree, parent_of, value_of }
import ./lemmas/counting { levels, parent_is_above, raise_step }

// The most positions that a crown can have.
pub const max_size = 4096

// How many of a node's ancestors are counted at once. Shorter routes are padded, so that the
// processor doesn't have to guess at their length.
const lanes = 9

// The most bits of a code that are read with one lookup.
const max_prefix_bits = 11

// The longest code that a route has room for.
pub const max_depth = 24

const root = 1

// A node's position, or a spare weight past max_size that only padding counts.
type Step = u16 where 1 <= it < max_size + 2 * lanes

type Route {
  steps: [Step; lanes],  // The nearest ancestors, without the root.
  above: Step,           // The next ancestor after those.
  code: u32,             // The first sibling's code, above 8 bits of its length. It's 0 if unknown.
}

fn Route.bits(self) -> u32 { @code >> 8 }
fn Route.length(self) -> u32 { @code % 256 }

// The deepest node with a known route that a prefix leads to, above 4 bits of its depth.
type Shortcut = u16

pub type Crown {
  pub readonly size: u32,  // It has the positions before this one, which is even.
  weights: Box<[u32; max_size + 2 * lanes]>,  // The fixed size spares each step a guard.
  routes: List<Route>,  // By pair. If a pair's route is known, so is its parent's.
  shortcuts: List<Shortcut>,
  prefix_bits: PrefixBits,  // A small crown uses few, so that it's cheap to change its shape.
} where size % 2 == 0 and 2 <= size <= 2 * routes.size <= max_size

type PrefixBits = Int where 1 <= it <= max_prefix_bits

fn prefix_bits_for(size: u32) -> PrefixBits { min(size.bit_width() + 1, max_prefix_bits) }

// Returns a crown of just the root, which can grow to have this many pairs. The root counts as one.
pub fn Crown.new(max_pairs: Size) -> Crown {
  require 2 <= max_pairs <= max_size / 2
  claim never panics
  claim result.size == 2 and result.room() == 2 * max_pairs and result.is_blank()

  var crown = Crown {
    size: 2,
    weights: Box.of([0; max_size + 2 * lanes]),
    routes: List.filled(max_pairs, Route { steps: [root; lanes], above: root, code: 0 }),
    shortcuts: List.filled(1 << prefix_bits_for(u32(2 * max_pairs)), u16(0)),
    prefix_bits: 1,
  }

  crown.reset(2)
  crown
}

pub fn Crown.room(self) -> Size { 2 * @routes.size }

// Forgets every route, and changes the size. The caller has to set the weights of any new nodes.
pub fn Crown.reset(edit self, size: u32) {
  require size % 2 == 0, 2 <= size <= @room()
  proved require @is_in_order()
  claim never panics
  claim @size == size and @is_blank()
  claim every node in 2..max_size { @weight_of(node) == (old self).weight_of(node) }

  for edit route in @routes[..@size / 2] { route.code = 0 }
  @size = size
  @prefix_bits = prefix_bits_for(size)
  @point(root, bits: 0, length: 0)

  // Nothing ever ties with the root, or with what's in front of a spare weight.
  @weights[root] = u32.max_value()
  for lane in 0..lanes {
    @weights[padding_step(lane) - 1] = u32.max_value()
    @weights[padding_step(lane)] = 0
  }
}

fn padding_step(lane: Int) -> Step { u16(max_size + 2 * lane + 1) }

pub fn Crown.weight(self, node: u32) -> u32 { @weights[node] }
pub fn Crown.set_weight(edit self, node: u32, weight: u32) { @weights[node] = weight }

// Takes in the next pair of nodes.
pub fn Crown.grow(edit self, first_weight: u32, second_weight: u32) {
  require @size + 2 <= @room()
  proved require @is_in_order()
  claim never panics
  claim @has_grown(old self, first_weight, second_weight)

  @weights[@size] = first_weight
  @weights[@size + 1] = second_weight
  @size += 2
  if prefix_bits_for(@size) != @prefix_bits { @reset(@size) }
}

// Returns the first position whose weight is at most this, or else the size.
pub fn Crown.first_within(self, weight: u32) -> u32 {
  proved require @has_stops(u32.max_value()), weight < u32.max_value()
  claim never panics
  claim 2 <= result <= @size
  claim result == 2 or @weight_of(result - 1) > weight
  claim result == @size or @weight_of(result) <= weight

  u32(root + @weights[root..@size].partition_point(other => other > weight))
}

// Whether it knows the route to a node that isn't the root.
pub inline fn Crown.knows(self, node: u32) -> Bool { @routes[node / 2].code != 0 }

// A known node's code, and that code's length.
pub inline fn Crown.code(self, node: u32) -> (u32, u32) {
  proved require @is_in_order(), @is_known(node / 2)
  claim never panics
  claim result.0 == @bits_of(node) and result.1 == @depth_of(node)

  (@routes[node / 2].bits() | (node % 2), @routes[node / 2].length())
}

// Returns a node on the way to the leaf whose code is at the top of window, and that node's depth.
pub inline fn Crown.follow(self, window: u64) -> (u32, u32) {
  proved require @is_in_order(), @has_shortcuts()
  claim never panics
  claim result.0 == root or (result.0 >= 2 and @is_known(result.0 / 2))
  claim result.1 == @depth_of(result.0) <= max_prefix_bits
    and (window >> 1) >> (63 - result.1) == @bits_of(result.0)

  shortcut = @shortcuts[window >> (64 - @prefix_bits)]
  prove @has_shortcut(window >> (64 - @prefix_bits))
  (shortcut / 16, shortcut % 16)
}

// Adds 1 to a known node and its ancestors, and returns the root. It returns sooner with a node
// that it hasn't counted, if that one ties with the node in front or the route is a long one.
pub inline fn Crown.count(edit self, node: u32, edit plain: ProofOnly<PlainTree>) -> u32 {
  proved require plain.is_sound_but_for(node), plain.total() < u32.max_value() - 1
  proved require @follows(plain.contents),
    @has_weights(plain),
    @has_stops(plain.total()),
    @is_known(node / 2)
  claim never panics
  claim @has_counted(plain, old plain, node, result) and @has_stops(plain.total())
  claim result <= node
    and (result < node or (node > 2 and plain.weights[node - 1] == plain.weights[node]))
  claim levels(plain, result) + Int(result != node) <= levels(old plain, node)

  proof routes_climb(self, plain.contents, node)
  spec route = @routes[node / 2]
  if not count_if_first(edit @weights[..], node) { return node }
  proof raise_step(plain, node)
  plain = proof_only(plain.raised(node))
  for lane, step in @routes[node / 2].steps {
    invariant @has_counted(plain, old plain, node, route.next(lane)) and route.next(lane) < node
    invariant levels(plain, route.next(lane)) < levels(old plain, node)
    invariant every at in max_size..max_size + 2 * lanes {
      at % 2 == 0
        or at <= max_size + 2 * (lane - (old self).depth_of(node)) + 1
        or @weights[at] <= (old plain).total()
    }

    // In a tiny crown nearly every route ends by here, so this branch is easy to guess.
    if lane == 3 and @size <= 32 and step > max_size { return root }
    if not count_if_first(edit @weights[..], step) { return step }
    proof if step < max_size { raise_step(plain, step) }
    plain = proof_only(if step < max_size { plain.raised(step) } else { plain })
  }

  @routes[node / 2].above
}

inline fn count_if_first(edit weights: [u32], node: Int) -> Bool {
  weight = weights[node]
  if weight >= weights[node - 1] { return false }
  weights[node] = weight + 1
  true
}

// Works out the route to a node and its sibling. Their parent has to be known, or the root.
pub fn Crown.learn(edit self, node: u32, parent: u32) {
  proved require @is_in_order(), @has_shortcuts(), 2 <= node < @size, not @is_known(node / 2)
  proved require parent == root or @is_known(parent / 2), @depth_of(parent) < max_depth
  claim never panics
  claim @is_in_order() and @has_shortcuts() and @is_under(node / 2, parent)
  claim @has_learned(old self, node / 2)

  var route = Route { steps: [u16(parent); lanes], above: root, code: 1 }
  if parent == root {
    for lane in 0..lanes { route.steps[lane] = padding_step(lane) }
  } else {
    before = @routes[parent / 2]
    (bits, length) = @code(parent)
    for lane in 1..lanes { route.steps[lane] = before.steps[lane - 1] }
    if length > lanes { route.above = before.steps[lanes - 1] }
    route.code = ((2 * bits) << 8) | (length + 1)
  }

  @routes[node / 2] = route
  @stop_at(node)
  @stop_at(node ^ 1)
}

// Forgets the route to a node and its sibling. The caller has to forget their descendants too, and
// stop the shortcuts at an ancestor that's still known.
pub fn Crown.forget(edit self, node: u32) { @routes[node / 2].code = 0 }

// Sends the prefixes that lead below a known node to that node.
pub fn Crown.stop_at(edit self, node: u32) {
  proved require @is_in_order(), @is_known(node / 2)
  claim never panics
  claim @has_stopped_at(old self, node)

  (bits, length) = @code(node)
  if length <= @prefix_bits { @point(node, bits, length) }
}

fn Crown.point(edit self, node: u32, bits: u32, length: u32) {
  proved require node < max_size, length <= @prefix_bits, bits < 1 << length
  proved require 1 << @prefix_bits <= @shortcuts.size
  claim never panics
  claim every prefix in 0..@shortcuts.size {
    @shortcuts[prefix]
      == if prefix >> (@prefix_bits - length) == bits {
        16 * node + length
      } else {
        (old @shortcuts)[prefix]
      }
  }

  @shortcuts.chunk(bits, 1 << (@prefix_bits - length)).fill(u16(16 * node + length))
}
