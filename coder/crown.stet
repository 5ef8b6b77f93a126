// The top of the tree: its heavy nodes, which nearly every code passes through and which seldom
// tie. Since its shape seldom changes, it remembers the route from the root to each node, so that
// these levels can be counted, written and read without following a link.

import arrays

// The most nodes that a crown can have.
pub const max_size = 1024

// How many steps of a route are counted at once. Shorter routes are padded, so that the processor
// doesn't have to guess at their length.
const lanes = 8

// How many bits of a code are read with one lookup.
const prefix_bits = 9

const root = 1

// A node's position, or a spare weight past max_size that only padding counts.
type Step = u16 where 1 <= it < max_size + 2 * lanes

type Route {
  steps: [Step; lanes],  // The node and its nearest ancestors, without the root.
  above: Step,           // The next ancestor after those.
  length: u8,
  is_known: Bool,
  bits: u32,
}

// The deepest node with a known route that a prefix leads to.
type Shortcut { node: u16, length: PrefixLength }

type PrefixLength = u16 where it <= prefix_bits

pub type Crown {
  pub readonly size: u32,  // It has the positions before this one, which is even.
  weights: [u32; max_size + 2 * lanes],
  routes: List<Route>,  // By node. If a node's route is known, so is its parent's.
  shortcuts: [Shortcut; 1 << prefix_bits],
} where size <= routes.size <= max_size

// Returns a crown of just the root, which can grow to have `room` positions.
pub fn Crown.new(room: Size) -> Crown {
  require 2 <= room <= max_size

  padding: [Step; lanes] = arrays.filled_by(lane => padding_step(lane))
  var crown = Crown {
    size: 2,
    weights: [0; max_size + 2 * lanes],
    routes: List.filled(room, Route {
      steps: padding,
      above: root,
      length: 0,
      is_known: false,
      bits: 0,
    }),
    shortcuts: [Shortcut { node: root, length: 0 }; 1 << prefix_bits],
  }

  crown.reset(2)
  crown
}

fn padding_step(lane: Int) -> Step { u16(max_size + 2 * lane + 1) }

pub fn Crown.room(self) -> Size { @routes.size }

// Forgets every route, and changes the size. The caller has to set the weights of any new nodes.
pub fn Crown.reset(edit self, size: u32) {
  for edit route in @routes[..@size] { route.is_known = false }
  @routes[root].is_known = true
  @shortcuts.fill(Shortcut { node: root, length: 0 })
  @size = size

  // Nothing ever ties with the root, or with what's in front of a spare weight.
  @weights[root] = u32.max_value()
  for lane in 0..lanes {
    @weights[padding_step(lane) - 1] = u32.max_value()
    @weights[padding_step(lane)] = 0
  }
}

pub fn Crown.weight(self, node: u32) -> u32 { @weights[node] }
pub fn Crown.set_weight(edit self, node: u32, weight: u32) { @weights[node] = weight }

// Takes in the next pair of nodes.
pub fn Crown.grow(edit self, first_weight: u32, second_weight: u32) {
  require @size + 2 <= @room()

  @weights[@size] = first_weight
  @weights[@size + 1] = second_weight
  @size += 2
}

// Returns the first position whose weight is at most this, or else the size.
pub fn Crown.first_within(self, weight: u32) -> u32 {
  u32(root + @weights[root..@size].partition_point(other => other > weight))
}

pub inline fn Crown.knows(self, node: u32) -> Bool { @routes[node].is_known }

// A known node's code, and that code's length.
pub inline fn Crown.code(self, node: u32) -> (u32, u8) {
  (@routes[node].bits, @routes[node].length)
}

// Returns a node on the way to the leaf whose code is at the top of window, and that node's depth.
pub inline fn Crown.follow(self, window: u64) -> (u32, PrefixLength) {
  shortcut = @shortcuts[window >> (64 - prefix_bits)]
  (shortcut.node, shortcut.length)
}

// Adds 1 to a known node and its ancestors, and returns the root. It returns sooner with a node
// that it hasn't counted, if that one ties with the node in front or the route is a long one.
pub inline fn Crown.count(edit self, node: u32) -> u32 {
  for step in @routes[node].steps {
    weight = @weights[step]
    if weight >= @weights[step - 1] { return step }
    @weights[step] = weight + 1
  }

  @routes[node].above
}

// Works out a node's route from its parent's.
pub fn Crown.learn(edit self, node: u32, parent: u32) {
  require @knows(parent)

  before = @routes[parent]
  var route = Route {
    steps: [u16(node); lanes],
    above: if before.length >= lanes { before.steps[lanes - 1] } else { root },
    length: before.length + 1,
    is_known: true,
    bits: 2 * before.bits + node % 2,
  }

  for lane in 1..lanes { route.steps[lane] = before.steps[lane - 1] }
  @routes[node] = route
  @stop_at(node)
}

// Forgets the route of a node whose parent's route is being kept or has just been forgotten.
pub fn Crown.forget(edit self, node: u32) { @routes[node].is_known = false }

// Sends the prefixes that lead below a known node back to that node.
pub fn Crown.stop_at(edit self, node: u32) {
  route = @routes[node]
  if route.length > prefix_bits { return }
  spare_bits = prefix_bits - Int(route.length)
  @shortcuts.chunk(route.bits, 1 << spare_bits)
    .fill(Shortcut { node: u16(node), length: route.length })
}
