import random
import ../tests/models/huffman { is_optimal_prefix_code }
import ./cells { Narrow }

fn new_tree(leaves: Size, total: u32, crown_weight: u32 = 4096) -> Tree<Narrow> {
  Tree<Narrow>.new(Limits {
    leaves,
    leaf_numbers: leaves,
    tracked_leaves: leaves,
    total,
    crown_weight,
  })
}

fn Tree.code_of(self, leaf: Leaf) -> Code { @code(@node_of(leaf)) }
fn Tree.count_of(self, leaf: Leaf) -> Int { @weight(@node_of(leaf)) }
fn Tree.counts(self) -> List<Int> { List.filled_by(@leaf_count, leaf => @count_of(u32(leaf))) }
fn Tree.add_next(edit self) { @add_leaf(@leaf_count, proof_only(:mark)) }
fn Tree.see(edit self, leaf: Leaf) { @increment(@node_of(leaf)) }

fn expect_sound(tree: Tree<Narrow>) {
  var rows = List<(Int, Text)>()
  for leaf in 0..tree.leaf_count {
    code = tree.code_of(leaf)
    rows.push((tree.count_of(leaf), code.bits.to_radix(2, code.length)))
    expect tree.follow(code.bits << (64 - code.length)) == (leaf, tree.node_of(leaf), code.length)
  }

  expect is_optimal_prefix_code(rows)

  weights = List.filled_by(tree.last_node(), index => tree.weight(root + u32(index)))
  expect weights.reversed().is_sorted()
  light = weights[tree.crown.size - 1..]
  expect light.all(weight => weight < tree.heavy_weight())
  for weight, first in tree.firsts {
    expect first == tree.crown.size + light.partition_point(other => other > weight)
  }
}

test "a common leaf gets a short code" {
  var tree = new_tree(4, 100)
  for _ in 0..2 { tree.add_next() }
  expect tree.is_full()
  expect tree.code_of(3).length == 2
  for _ in 0..3 { tree.see(3) }
  expect tree.counts() == [1, 1, 1, 4] and tree.code_of(3).length == 1
}

type Step = add | increment(u8) | halve

// The three heavy weights put nearly all of the nodes in the crown, some of them, and none.
test "the tree is optimal for a plain list of counts after every step" (steps: List<Step>) {
  var tree = new_tree(12, u32(steps.size + 100), each(2, 5, 3000)), counts: List<Int> = [1, 1]
  for step in steps {
    match step {
      :add => if counts.size < 12 {
        tree.add_next()
        counts.push(1)
      }
      :increment(pick) => {
        leaf = u32(pick) % tree.leaf_count
        tree.see(leaf)
        counts[leaf] += 1
      }
      :halve => {
        tree.halve()
        counts = counts.map(count => (count + 1) / 2)
      }
    }

    expect tree.counts() == counts
    expect_sound(tree)
  }
}

test "a restart leaves the starting tree, however large the crown was" (seed: u32) {
  var tree = new_tree(12, 200, each(2, 5, 3000)), rng = random.new(seed)
  for _ in 0..3 {
    for _ in 0..rng.below(11) { tree.add_next() }
    for _ in 0..rng.below(150) { tree.see(u32(rng.below(tree.leaf_count))) }
    expect_sound(tree)

    tree.restart()
    expect tree.counts() == [1, 1] and tree.code_of(0) == Code { bits: 0, length: 1 }
    expect_sound(tree)
  }
}

// An update takes a step for each node above the leaf's new place, so this limits its work.
test "an update never climbs a longer path than the code that was sent" (seed: u32) {
  var tree = new_tree(100, 1200, each(10, 1200)), rng = random.new(seed)
  for _ in 0..1000 {
    if rng.chance(0.1) and not tree.is_full() { tree.add_next() }
    leaf = u32(rng.below(rng.below(tree.leaf_count) + 1))
    sent = tree.code_of(leaf)
    tree.see(leaf)
    expect tree.code_of(leaf).length <= sent.length
  }

  expect_sound(tree)
}

test "a leaf can join a tree whose lightest leaf is heavy" {
  var tree = new_tree(3, 200, each(10, 200))
  for turn in 0..100 { tree.see(u32(turn % 2)) }
  tree.add_next()
  expect tree.counts() == [51, 51, 1]
  expect_sound(tree)
}

test "a large tree stays optimal as it's halved down to counts of 1" (seed: u32) {
  var tree = new_tree(50, 600, each(4, 600)), rng = random.new(seed)
  while not tree.is_full() { tree.add_next() }
  for _ in 0..500 { tree.see(u32(rng.below(rng.below(50) + 1))) }
  for _ in 0..9 {
    halves = tree.counts().map(count => (count + 1) / 2)
    tree.halve()
    expect tree.counts() == halves
    expect_sound(tree)
  }

  expect tree.counts().all(count => count == 1)
}

// Counts that grow this fast make a chain, which is deeper than a route's lanes and a shortcut's
// bits.
test "a deep crown stays sound as its branches trade places" (seed: u32) {
  var tree = new_tree(18, 8000, 2), rng = random.new(seed)
  while not tree.is_full() { tree.add_next() }
  var counts = tree.counts(), times = 1.0
  for leaf in 0..u32(16) {
    for _ in 0..(times.to_int() else panic("it's small")) {
      tree.see(leaf)
      counts[leaf] += 1
    }

    times *= 1.7
  }

  expect tree.code_of(17).length > 11
  for _ in 0..40 {
    leaf = u32(rng.below(18))
    tree.see(leaf)
    counts[leaf] += 1
  }

  expect tree.counts() == counts
  expect_sound(tree)
}

test "sending a leaf gives the code that it had, and counts it" (seed: u32) {
  var tree = new_tree(60, 500, each(6, 500)), rng = random.new(seed)
  for _ in 0..200 {
    if rng.chance(0.3) and not tree.is_full() { tree.add_next() }
    node = tree.node_of(u32(rng.below(tree.leaf_count)))
    var plain = copy tree
    plain.increment(node)
    code = tree.code(node)
    expect tree.send(node) == code and tree.cells == plain.cells and tree.holders == plain.holders
  }

  expect_sound(tree)
}

// The tables that an update may have to mend, as far as they can be seen.
data Tables { firsts: List<Node>, routes: List<Bool>, shortcuts: List<(u32, u32)> }

fn Tree.tables(self) -> Tables {
  Tables {
    firsts: @firsts,
    routes: List.filled_by(@crown.room() / 2, pair => @crown.knows(u32(2 * pair))),
    shortcuts: List.filled_by(2048, prefix => @crown.follow(u64(prefix) << 53)),
  }
}

fn changes<T: Equal>(before: [T], after: [T]) -> Int {
  var count = 0
  for index, item in before { count += Int(item != after[index]) }
  count
}

// A step is a route, or 16 bytes of a table. This doesn't see a write that changes nothing.
fn Tables.steps_to(self, after: Tables) -> Int {
  changes(@firsts, after.firsts).ceil_div(4)
    + changes(@routes, after.routes)
    + changes(@shortcuts, after.shortcuts).ceil_div(8)
}

// Sends 1,200 leaves from a tree that's all crown, and returns their bits and the steps of mending.
fn measure(leaves: u32, head_start: Int, next_leaf: fn(Int) -> Int) -> (Int, Int) {
  var tree = new_tree(leaves, 16_000, 4)
  while not tree.is_full() { tree.add_next() }
  for turn in 0..7 * leaves { tree.see(turn % leaves) }
  for _ in 0..head_start { tree.see(0) }

  var before = tree.tables(), bits = 0, steps = 0
  for turn in 0..1200 {
    bits += tree.send(tree.node_of(u32(next_leaf(turn)))).length
    after = tree.tables()
    steps += before.steps_to(after)
    before = after
  }

  (bits, steps)
}

// The claims on an update's steps leave out the mending of these tables, so these tests measure it.
test "mending the crown takes little work while favorites climb through wide ties" {
  leaves = each(32, 128, 512)
  var rng = random.new(1)
  (bits, steps) = measure(u32(leaves), 0, _ => rng.below(rng.below(rng.below(leaves) + 1) + 1))
  expect 0 < steps <= bits
}

// One leaf trades places with all the rest of the tree, just below the root, again and again.
test "mending the crown takes no more work for a larger tree, even if its top keeps flipping" {
  leaves = each(32, 128, 512)
  var rng = random.new(1)
  (_, steps) = measure(u32(leaves), 8 * (leaves - 2), turn => if (turn + 1) / 2 % 2 == 0 {
    0
  } else {
    1 + rng.below(leaves - 1)
  })

  expect 60 * 1200 < steps <= 75 * 1200
}
