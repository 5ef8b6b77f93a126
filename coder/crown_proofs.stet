// What the crown's tables have to hold, for its claims.

part of crown

pub spec fn Crown.is_known(self, pair: Int) -> Bool {
  0 <= pair < @routes.size and @routes[pair].code != 0
}

// A known node's code, and that code's length.
pub spec fn Crown.bits_of(self, node: Int) -> Int {
  if node >= 2 and @is_known(node / 2) { Int(@routes[node / 2].code) / 256 + node % 2 } else { 0 }
}

pub spec fn Crown.depth_of(self, node: Int) -> Int {
  claim 0 <= result < 256

  if node >= 2 and @is_known(node / 2) { Int(@routes[node / 2].code) % 256 } else { 0 }
}

pub spec fn Crown.weight_of(self, node: Int) -> Int {
  if 0 <= node < max_size { @weights[node] } else { 0 }
}

spec fn Crown.leads_to(self, prefix: Int, node: Int) -> Bool {
  depth = @depth_of(node)
  (node == root or (node >= 2 and @is_known(node / 2)))
    and depth <= @prefix_bits
    and prefix >> (@prefix_bits - depth) == @bits_of(node)
}

spec fn Crown.has_shortcut(self, prefix: Int) -> Bool {
  0 <= prefix < @shortcuts.size
    and @leads_to(prefix, @shortcuts[prefix] / 16)
    and @shortcuts[prefix] % 16 == @depth_of(@shortcuts[prefix] / 16)
}

pub spec fn Crown.has_shortcuts(self) -> Bool {
  every prefix in 0..@shortcuts.size { prefix >= 1 << @prefix_bits or @has_shortcut(prefix) }
}

// Only the crown's own pairs are known, and each one's code fits its length.
pub spec fn Crown.is_in_order(self) -> Bool {
  @shortcuts.size == 1 << prefix_bits_for(u32(2 * @routes.size))
    and 1 << @prefix_bits <= @shortcuts.size
    and every pair in 0..@routes.size {
      code = Int(@routes[pair].code)
      code == 0
        or (1 <= pair < @size / 2
          and 1 <= code % 256 <= max_depth
          and code / 256 % 2 == 0
          and code / 256 + 1 < 1 << (code % 256))
    }
}

// Nothing ties with the root or with padding, which is counted no more often than the root.
pub spec fn Crown.has_stops(self, total: Int) -> Bool {
  @weights[root] == u32.max_value() and every at in max_size..max_size + 2 * lanes {
    if at % 2 == 0 { @weights[at] == u32.max_value() } else { @weights[at] <= total }
  }
}

pub spec fn Crown.has_weights(self, tree: PlainTree) -> Bool {
  @size <= tree.weights.size and every node in 2..@size { @weights[node] == tree.weights[node] }
}

// A pair's route is its parent's, with one more step.
pub spec fn Crown.is_under(self, pair: Int, parent: Int) -> Bool {
  if not @is_known(pair) or not (parent == root or (parent >= 2 and @is_known(parent / 2))) {
    return false
  }

  route = @routes[pair]
  before = @routes[parent / 2]
  route.code == 512 * @bits_of(parent) + @depth_of(parent) + 1
    and route.above == (if @depth_of(parent) > lanes { before.steps[lanes - 1] } else { root })
    and every lane in 0..lanes {
      route.steps[lane]
        == if parent == root {
          max_size + 2 * lane + 1
        } else if lane == 0 {
          parent
        } else {
          before.steps[lane - 1]
        }
    }
}

pub spec fn Crown.has_routes(self, contents: [Content]) -> Bool {
  every pair in 1..@routes.size {
    not @is_known(pair) or @is_under(pair, branch_over(contents, pair))
  }
}

pub spec fn Crown.follows(self, contents: [Content]) -> Bool {
  opaque

  claim if result { @is_in_order() and @has_shortcuts() }

  @size <= contents.size and @is_in_order() and @has_shortcuts() and @has_routes(contents)
}

// It knows no routes.
pub spec fn Crown.is_blank(self) -> Bool {
  @is_in_order()
    and @has_shortcuts()
    and @has_stops(0)
    and every pair in 0..@routes.size { @routes[pair].code == 0 }
}

pub spec fn Crown.has_grown(self, before: Crown, first_weight: Int, second_weight: Int) -> Bool {
  @size == before.size + 2
    and @room() == before.room()
    and (@is_blank()
      or (@has_tables_of(before)
        and @weights[root] == before.weights[root]
        and every at in max_size..max_size + 2 * lanes { @weights[at] == before.weights[at] }))
    and @weights[@size - 2] == first_weight
    and @weights[@size - 1] == second_weight
    and every node in 2..before.size { @weights[node] == before.weights[node] }
}

// An update has gone from `start` to `next`, and has only added to the crown's weights.
pub spec fn Crown.has_counted(
  self,
  tree: PlainTree,
  before: PlainTree,
  start: Int,
  next: Int,
) -> Bool {
  tree.is_sound_but_for(next)
    and tree.counted(next) == before.counted(start)
    and tree.contents == before.contents
    and tree.total() == before.total() + Int(next == root)
    and @has_weights(tree)
    and before.weights.size == tree.size()
    and every node in 2..tree.size() {
      if node < @size {
        tree.weights[node] >= before.weights[node]
      } else {
        tree.weights[node] == before.weights[node]
      }
    }
}

// The node that a step stands for.
spec fn stood_for(step: Int) -> Int {
  if step > max_size { root } else { step }
}

spec fn above(contents: [Content], node: Int) -> Int {
  if node == root { root } else { parent_of(contents, node) }
}

// The next node to count, when a route's first lanes have been.
spec fn Route.next(self, lane: Int) -> Int {
  if 0 <= lane < lanes { stood_for(@steps[lane]) } else { @above }
}

spec fn Route.climbs(self, contents: [Content], node: Int, depth: Int) -> Bool {
  @next(0) == parent_of(contents, node) and every lane in 0..lanes {
    @next(lane + 1) == above(contents, @next(lane))
      and if lane + 1 < depth {
        2 <= @steps[lane] < node
      } else {
        @steps[lane] == max_size + 2 * (lane + 1 - depth) + 1
      }
  }
}

proof fn routes_climb(crown: Crown, contents: [Content], node: Int) {
  require is_tree(contents),
    crown.size <= contents.size,
    crown.is_in_order(),
    crown.has_routes(contents),
    node >= 2,
    crown.is_known(node / 2)
  decreases node
  claim crown.routes[node / 2].climbs(contents, node, crown.depth_of(node))

  parent_is_above(contents, node)
  parent = parent_of(contents, node)
  prove crown.is_under(node / 2, parent)
  if parent != root { routes_climb(crown, contents, parent) }
}

pub proof fn known_codes_are_right(crown: Crown, contents: [Content], node: Int) {
  require is_tree(contents),
    crown.follows(contents),
    node == root or (node >= 2 and crown.is_known(node / 2))
  decreases node
  claim node < crown.size and crown.depth_of(node) <= max_depth
  claim crown.depth_of(node) == code_of(contents, node).size
  claim crown.bits_of(node) == value_of(code_of(contents, node))

  if node != root {
    parent = parent_of(contents, node)
    known_codes_are_right(crown, contents, parent)
  }
}

// Routes stay right for as long as the known pairs keep their parents.
pub proof fn routes_stay(crown: Crown, before: [Content], after: [Content]) {
  require crown.follows(before), before.size <= after.size
  require every pair in 1..crown.size / 2 {
    not crown.is_known(pair) or branch_over(after, pair) == branch_over(before, pair)
  }

  claim crown.follows(after)
}

pub proof fn weights_move_no_route(before: Crown, after: Crown, contents: [Content]) {
  require before.follows(contents), before.size <= after.size <= contents.size
  require after.is_blank() or after.has_tables_of(before)
  claim after.follows(contents)
}

pub spec fn Crown.has_tables_of(self, other: Crown) -> Bool {
  @routes == other.routes and @shortcuts == other.shortcuts and @prefix_bits == other.prefix_bits
}

// It has only forgotten routes below `top`, and has forgotten all below those that it has.
pub spec fn Crown.has_forgotten(self, before: Crown, contents: [Content], top: Int) -> Bool {
  @routes.size == before.routes.size and every pair in 0..@routes.size {
    parent = branch_over(contents, pair)
    if @is_known(pair) {
      @routes[pair] == before.routes[pair]
        and (@is_known(parent / 2) or not before.is_known(parent / 2))
    } else {
      not before.is_known(pair)
        or (top < 2 * pair
          and (parent == top or (before.is_known(parent / 2) and not @is_known(parent / 2))))
    }
  }
}

// A forgotten node's code starts with top's.
proof fn forgotten_codes(before: Crown, after: Crown, contents: [Content], top: Int, node: Int) {
  require before.is_in_order(),
    before.has_routes(contents),
    after.has_forgotten(before, contents, top)
  require is_tree(contents), before.size <= contents.size, top >= 2
  require node >= 2, before.is_known(node / 2), not after.is_known(node / 2)
  decreases node

  spec below = before.depth_of(node) - before.depth_of(top)
  claim after.is_known(top / 2)
    and below >= 1
    and before.bits_of(node) >> below == before.bits_of(top)

  parent = parent_of(contents, node)
  prove before.bits_of(node) / 2 == before.bits_of(parent)
    and before.depth_of(node) == before.depth_of(parent) + 1
  if parent != top {
    forgotten_codes(before, after, contents, top, parent)
    shifts_add_up(before.bits_of(node), 1, below - 1)
  }
}

proof fn shifts_add_up(bits: Int, a: Int, b: Int) {
  require 0 <= bits < 1 << 32, 0 <= a, 0 <= b, a + b < 32
  claim (bits >> a) >> b == bits >> (a + b) by bits
}

// Once the shortcuts stop at top, none leads to a forgotten node.
pub proof fn forgetting_is_sound(
  before: Crown,
  after: Crown,
  contents: [Content],
  top: Int,
  pair: Int,
) {
  require before.follows(contents), is_tree(contents), top >= 2
  require after.has_forgotten(before, contents, top), after.size == before.size
  require before.is_known(pair), not after.is_known(pair)
  require after.shortcuts.size == before.shortcuts.size, after.prefix_bits == before.prefix_bits
  claim after.is_in_order() and after.is_known(top / 2)
  claim if after.has_stopped_at(before, top) { after.follows(contents) }

  forgotten_codes(before, after, contents, top, 2 * pair)

  if after.has_stopped_at(before, top) {
    prove every prefix in 0..after.shortcuts.size {
      prefix >= 1 << after.prefix_bits or after.has_shortcut(prefix)
    } by {
      node = before.shortcuts[prefix] / 16
      if node != root and not after.is_known(node / 2) {
        forgotten_codes(before, after, contents, top, node)
        shifts_add_up(
          prefix,
          before.prefix_bits - before.depth_of(node),
          before.depth_of(node) - before.depth_of(top),
        )
      }
    }
  }
}

pub spec fn Crown.has_stopped_at(self, before: Crown, node: Int) -> Bool {
  @shortcuts.size == before.shortcuts.size and every prefix in 0..@shortcuts.size {
    @shortcuts[prefix]
      == if @leads_to(prefix, node) {
        16 * node + @depth_of(node)
      } else {
        before.shortcuts[prefix]
      }
  }
}

pub spec fn Crown.has_learned(self, before: Crown, pair: Int) -> Bool {
  @routes.size == before.routes.size
    and every other in 0..@routes.size { other == pair or @routes[other] == before.routes[other] }
}

pub proof fn blank_crowns_follow(crown: Crown, contents: [Content]) {
  require crown.is_blank(), crown.size <= contents.size
  claim crown.follows(contents)
}
