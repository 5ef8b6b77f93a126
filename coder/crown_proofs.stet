// What the crown's tables have to hold, for its claims.

part of crown

pub spec fn Crown.is_known(self, pair: Int) -> Bool {
  0 <= pair < @routes.size and @routes[pair].code != 0
}

// A known node's code, and that code's length.
pub spec fn Crown.bits_of(self, node: Int) -> Int {
  if node >= 2 and @is_known(node / 2) { Int(@routes[node / 2].code) / 256 + node % 2 } else { 0 }
}

pub spec fn Crown.depth_of(self, node: Int) -> Int {
  claim 0 <= result < 256

  if node >= 2 and @is_known(node / 2) { Int(@routes[node / 2].code) % 256 } else { 0 }
}

pub spec fn Crown.weight_of(self, node: Int) -> Int {
  if 0 <= node < max_size { @weights[node] } else { 0 }
}

spec fn Crown.leads_to(self, prefix: Int, node: Int) -> Bool {
  depth = @depth_of(node)
  (node == root or (node >= 2 and @is_known(node / 2)))
    and depth <= @prefix_bits
    and prefix >> (@prefix_bits - depth) == @bits_of(node)
}

spec fn Crown.has_shortcut(self, prefix: Int) -> Bool {
  0 <= prefix < @shortcuts.size
    and @leads_to(prefix, @shortcuts[prefix] / 16)
    and @shortcuts[prefix] % 16 == @depth_of(@shortcuts[prefix] / 16)
}

pub spec fn Crown.has_shortcuts(self) -> Bool {
  every prefix in 0..@shortcuts.size { prefix >= 1 << @prefix_bits or @has_shortcut(prefix) }
}

// Only the crown's own pairs are known, and each one's code fits its length.
pub spec fn Crown.is_in_order(self) -> Bool {
  @shortcuts.size == 1 << prefix_bits_for(u32(2 * @routes.size))
    and 1 << @prefix_bits <= @shortcuts.size
    and every pair in 0..@routes.size {
      code = Int(@routes[pair].code)
      code == 0
        or (1 <= pair < @size / 2
          and 1 <= code % 256 <= max_depth
          and code / 256 % 2 == 0
          and code / 256 + 1 < 1 << (code % 256))
    }
}

// Nothing ties with the root or with padding, which is counted no more often than the root.
pub spec fn Crown.has_stops(self, total: Int) -> Bool {
  @weights[root] == u32.max_value() and every at in max_size..max_size + 2 * lanes {
    if at % 2 == 0 { @weights[at] == u32.max_value() } else { @weights[at] <= total }
  }
}

pub spec fn Crown.has_weights(self, tree: PlainTree) -> Bool {
  @size <= tree.weights.size and every node in 2..@size { @weights[node] == tree.weights[node] }
}

// A pair's route is its parent's, with one more step.
pub spec fn Crown.is_under(self, pair: Int, parent: Int) -> Bool {
  if not @is_known(pair) or not (parent == root or (parent >= 2 and @is_known(parent / 2))) {
    return false
  }

  route = @routes[pair]
  before = @routes[parent / 2]
  route.code == 512 * @bits_of(parent) + @depth_of(parent) + 1
    and route.above == (if @depth_of(parent) > lanes { before.steps[lanes - 1] } else { root })
    and every lane in 0..lanes {
      route.steps[lane]
        == if parent == root {
          max_size + 2 * lane + 1
        } else if lane == 0 {
          parent
        } else {
          before.steps[lane - 1]
        }
    }
}

pub spec fn Crown.has_routes(self, contents: [Content]) -> Bool {
  every pair in 1..@routes.size {
    not @is_known(pair) or @is_under(pair, branch_over(contents, pair))
  }
}

pub spec fn Crown.follows(self, contents: [Content]) -> Bool {
  opaque

  @size <= contents.size and @is_in_order() and @has_shortcuts() and @has_routes(contents)
}

// It knows no routes.
pub spec fn Crown.is_blank(self) -> Bool {
  @is_in_order()
    and @has_shortcuts()
    and @has_stops(0)
    and every pair in 0..@routes.size { @routes[pair].code == 0 }
}

// An update has gone from `start` to `next`, and has only added to the crown's weights.
pub spec fn Crown.has_counted(
  self,
  tree: PlainTree,
  before: PlainTree,
  start: Int,
  next: Int,
) -> Bool {
  tree.is_sound_but_for(next)
    and tree.counted(next) == before.counted(start)
    and tree.contents == before.contents
    and tree.total() == before.total() + Int(next == root)
    and @has_weights(tree)
    and before.weights.size == tree.size()
    and every node in 2..tree.size() {
      if node < @size {
        tree.weights[node] >= before.weights[node]
      } else {
        tree.weights[node] == before.weights[node]
      }
    }
}

// The node that a step stands for.
spec fn stood_for(step: Int) -> Int {
  if step > max_size { root } else { step }
}

spec fn above(contents: [Content], node: Int) -> Int {
  if node == root { root } else { parent_of(contents, node) }
}

// The next node to count, when a route's first lanes have been.
spec fn Route.next(self, lane: Int) -> Int {
  if 0 <= lane < lanes { stood_for(@steps[lane]) } else { @above }
}

spec fn Route.climbs(self, contents: [Content], node: Int, depth: Int) -> Bool {
  @next(0) == parent_of(contents, node) and every lane in 0..lanes {
    @next(lane + 1) == above(contents, @next(lane))
      and if lane + 1 < depth {
        2 <= @steps[lane] < node
      } else {
        @steps[lane] == max_size + 2 * (lane + 1 - depth) + 1
      }
  }
}

proof fn routes_climb(crown: Crown, contents: [Content], node: Int) {
  require is_tree(contents),
    crown.size <= contents.size,
    crown.is_in_order(),
    crown.has_routes(contents),
    node >= 2,
    crown.is_known(node / 2)
  decreases node
  claim crown.routes[node / 2].climbs(contents, node, crown.depth_of(node))

  parent_is_above(contents, node)
  parent = parent_of(contents, node)
  prove crown.is_under(node / 2, parent)
  if parent != root {
    routes_climb(crown, contents, parent)
    route = crown.routes[node / 2]
    before = crown.routes[parent / 2]
    prove crown.depth_of(node) == crown.depth_of(parent) + 1
    prove every lane in 0..lanes { route.next(lane + 1) == before.next(lane) }
    prove every lane in 0..lanes { route.next(lane + 1) == above(contents, route.next(lane)) } by {
      cases lane
    }
  }
}

pub proof fn known_codes_are_right(crown: Crown, contents: [Content], node: Int) {
  require is_tree(contents),
    crown.follows(contents),
    node == root or (node >= 2 and crown.is_known(node / 2))
  decreases node
  claim node < crown.size and crown.depth_of(node) <= max_depth
  claim crown.depth_of(node) == code_of(contents, node).size
  claim crown.bits_of(node) == value_of(code_of(contents, node))

  unfold crown.follows(contents)
  if node != root {
    code_extends_parents(contents, node)
    parent = parent_of(contents, node)
    prove crown.is_under(node / 2, parent)
    known_codes_are_right(crown, contents, parent)
    prove code_of(contents, node)[..crown.depth_of(parent)] == code_of(contents, parent)
  }
}
