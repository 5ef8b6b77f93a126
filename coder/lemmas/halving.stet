// Halving rebuilds a sound tree with the same leaves, in which no position is heavier than it was.

import ../format { Content, PlainTree, branch_over, place_of }
import ../model { Token }
import ./sums {
  late_pair, ones, parents_take_room, tip_sum, tips_are_as_many_as_the_cut, tips_weigh_the_total,
}

// How many leaves are in front of a position.
pub spec fn rank(tree: PlainTree, at: Int) -> Int { tree.halved_leaves(at).size() }

// Where the leaf with this rank is, if it's in front of `end`.
pub spec fn ranked(tree: PlainTree, index: Int, end: Int) -> Int {
  require end <= tree.size()
  claim if 0 <= index < rank(tree, end) {
    2 <= result < end and tree.contents[result] is :leaf(_) and rank(tree, result) == index
  }

  if end <= 2 {
    0
  } else if index < rank(tree, end - 1) {
    ranked(tree, index, end - 1)
  } else {
    end - 1
  }
}

pub proof fn ranks_rise(tree: PlainTree, at: Int, end: Int) {
  require 2 <= at <= end <= tree.size()
  decreases end

  spec leaves = tree.halved_leaves(end)
  claim rank(tree, at) <= rank(tree, end)
  claim if at < end and tree.contents[at] is :leaf(_) {
    rank(tree, at) < rank(tree, end)
      and leaves.contents[rank(tree, at)] == tree.contents[at]
      and leaves.weights[rank(tree, at)] == (tree.weight(at) + 1) / 2
  }

  if at < end { ranks_rise(tree, at, end - 1) }
}

proof fn leaves_are_tips(tree: PlainTree, cut: Int, end: Int) {
  require tree.is_sound(), 2 <= end <= tree.size()
  decreases end

  spec tips = tip_sum(tree.contents, ones(tree.size()), cut, end)
  claim rank(tree, end) <= tips
  claim if cut == tree.leaf_count() {
    rank(tree, end) == tips
      and 2 * tree.halved_leaves(end).weights.sum()
        <= tips + tip_sum(tree.contents, tree.weights, cut, end)
  }

  if end > 2 { leaves_are_tips(tree, cut, end - 1) }
}

pub proof fn all_the_leaves(tree: PlainTree) {
  require tree.is_sound()
  claim rank(tree, tree.size()) == tree.leaf_count()
  claim 2 * tree.halved_leaves(tree.size()).weights.sum() <= tree.total() + tree.leaf_count()

  leaves_are_tips(tree, tree.leaf_count(), tree.size())
  tips_are_as_many_as_the_cut(tree.contents, tree.leaf_count())
  tips_weigh_the_total(tree, 1, tree.leaf_count())
}

// The positions after `at` have been filled.
spec fn is_built(tree: PlainTree, pair: Int, at: Int) -> Bool {
  1 <= at < tree.size() == tree.weights.size
    and (every later in at + 1..tree.size() {
      every n in at + 1..later { tree.weights[n] >= tree.weights[later] }
    })
    and (every n in at + 1..tree.size() { tree.weights[n] >= 1 })
    and (every n in at + 1..tree.size() { place_of(tree.contents, tree.contents[n]) == n })
    and (every n in at + 1..tree.size() {
      if tree.contents[n] is :branch(p) {
        pair < p
          and n < 2 * p
          and 2 * p + 1 < tree.size()
          and tree.weights[n] == tree.weights[2 * p] + tree.weights[2 * p + 1]
      }
    })
    and every p in pair + 1..tree.leaf_count() { branch_over(tree.contents, p) > at }
}

spec fn has_taken(tree: PlainTree, before: PlainTree, waiting: Int, at: Int, token: Token) -> Bool {
  place = place_of(tree.contents, :leaf(token))
  is_taken = before.has(token) and rank(before, place_of(before.contents, :leaf(token))) >= waiting
  (place > at) == is_taken
    and (not is_taken or tree.weight(place) == (before.count_of(token) + 1) / 2)
}

// What holds of `before.halved()` each time that it's about to fill a position.
pub spec fn is_merging(tree: PlainTree, before: PlainTree, waiting: Int, at: Int) -> Bool {
  opaque

  leaves = before.halved_leaves(before.size())
  pair = at - waiting
  before.is_sound()
    and tree.size() == before.size()
    and is_built(tree, pair, at)
    and tree.contents[1] == :branch(1)
    and 0 <= waiting <= leaves.size()
    and 1 <= pair < tree.leaf_count()
    and at <= 2 * pair + 1
    and (waiting == 0 or tree.weight(at + 1) <= leaves.weight(waiting - 1))
    and (2 * pair <= at or tree.weight(at + 1) <= tree.weight(2 * pair) + tree.weight(2 * pair + 1))
    and (every n in at + 1..tree.size() { tree.weights[n] <= before.weights[n] })
    and (every token: Token { has_taken(tree, before, waiting, at, token) })
    and tree.weights[at + 1..2 * pair + 2].sum() + leaves.weights[..waiting].sum()
      == leaves.weights.sum()
}

pub proof fn merge_starts(before: PlainTree) {
  require before.is_sound()
  claim is_merging(before, before, before.leaf_count(), before.size() - 1)

  all_the_leaves(before)
  prove every token: Token {
    has_taken(before, before, before.leaf_count(), before.size() - 1, token)
  } by {
    if before.has(token) {
      ranks_rise(before, place_of(before.contents, :leaf(token)), before.size())
    }
  }
}

// One of the queues starts with a node that's no heavier than the one that was here.
proof fn a_head_is_light(tree: PlainTree, before: PlainTree, waiting: Int, at: Int) {
  require before.is_sound(),
    2 <= at < tree.size() == before.size() and tree.weights.size == tree.size()
  require 0 <= waiting <= rank(before, before.size()), 1 <= at - waiting < tree.leaf_count()
  require every n in at + 1..tree.size() { tree.weights[n] <= before.weights[n] }

  spec pair = at - waiting
  claim (waiting > 0
      and before.halved_leaves(before.size()).weight(waiting - 1) <= before.weights[at])
    or (2 * pair > at and tree.weight(2 * pair) + tree.weight(2 * pair + 1) <= before.weights[at])

  if waiting > rank(before, at) {
    leaf = ranked(before, waiting - 1, before.size())
    ranks_rise(before, leaf, before.size())
    if leaf < at { ranks_rise(before, leaf, at) }
  } else {
    leaves_are_tips(before, pair + 1, at)
    late = late_pair(before.contents, pair + 1, at)
    if late == 0 { parents_take_room(before.contents, pair + 1, at) }
  }
}

proof fn build_one(tree: PlainTree, pair: Int, at: Int, content: Content, weight: Int) {
  require is_built(tree, pair, at), at >= 2, weight >= 1, weight >= tree.weight(at + 1), pair >= 1
  require place_of(tree.contents, content) <= at
  require if content is :branch(p) {
    p == pair
      and at < 2 * p
      and 2 * p + 1 < tree.size()
      and weight == tree.weights[2 * p] + tree.weights[2 * p + 1]
  }

  spec next = tree.with_node(at, content, weight)
  spec next_pair = pair - Int(content is :branch(_))
  claim is_built(next, next_pair, at - 1)
}

pub spec fn takes_pair(tree: PlainTree, leaves: PlainTree, waiting: Int, at: Int) -> Bool {
  pair = at - waiting
  waiting == 0
    or (2 * pair > at
      and tree.weight(2 * pair) + tree.weight(2 * pair + 1) < leaves.weight(waiting - 1))
}

pub proof fn merge_pair(tree: PlainTree, before: PlainTree, waiting: Int, at: Int) {
  spec leaves = before.halved_leaves(before.size())

  require is_merging(tree, before, waiting, at), at >= 2, takes_pair(tree, leaves, waiting, at)

  spec pair = at - waiting
  spec weight = tree.weight(2 * pair) + tree.weight(2 * pair + 1)
  spec next = tree.with_node(at, :branch(pair), weight)
  claim is_merging(next, before, waiting, at - 1) and weight <= before.weight(at)
  claim next.merged(leaves, waiting, at - 1) == tree.merged(leaves, waiting, at)

  unfold is_merging(tree, before, waiting, at)
  a_head_is_light(tree, before, waiting, at)
  build_one(tree, pair, at, :branch(pair), weight)

  prove next.weights[at..2 * pair] == [weight] + tree.weights[at + 1..2 * pair]
  prove tree.weights[at + 1..2 * pair + 2]
    == tree.weights[at + 1..2 * pair] + [tree.weights[2 * pair], tree.weights[2 * pair + 1]]
}

pub proof fn merge_leaf(tree: PlainTree, before: PlainTree, waiting: Int, at: Int) {
  spec leaves = before.halved_leaves(before.size())

  require is_merging(tree, before, waiting, at), at >= 2, not takes_pair(tree, leaves, waiting, at)
  require 0 < waiting <= leaves.size()

  spec weight = leaves.weight(waiting - 1)
  spec content = leaves.contents[waiting - 1]
  spec next = tree.with_node(at, content, weight)
  claim is_merging(next, before, waiting - 1, at - 1) and weight <= before.weight(at)
  claim next.merged(leaves, waiting - 1, at - 1) == tree.merged(leaves, waiting, at)

  a_head_is_light(tree, before, waiting, at)
  pair = at - waiting
  leaf = ranked(before, waiting - 1, before.size())
  ranks_rise(before, leaf, before.size())
  build_one(tree, pair, at, content, weight)
  prove every token: Token { has_taken(next, before, waiting - 1, at - 1, token) } by {
    other = place_of(before.contents, :leaf(token))
    if other > 0 { ranks_rise(before, min(leaf, other), max(leaf, other)) }
  }

  if waiting > 1 {
    heavier = ranked(before, waiting - 2, before.size())
    ranks_rise(before, heavier, before.size())
    if leaf <= heavier { ranks_rise(before, leaf, heavier) }
  }

  prove next.weights[at..2 * pair + 2] == [weight] + tree.weights[at + 1..2 * pair + 2]
  prove 2 * pair < at or weight <= next.weight(2 * pair) + next.weight(2 * pair + 1)
}

pub proof fn merge_bounds(tree: PlainTree, before: PlainTree, waiting: Int, at: Int) {
  require is_merging(tree, before, waiting, at)

  spec pair = at - waiting
  claim 1 <= at < tree.size() == before.size() and tree.weights.size == tree.size()
  claim 0 <= waiting <= rank(before, before.size()) and 1 <= pair < tree.leaf_count()
  claim if 2 * pair > at >= 2 {
    tree.weight(2 * pair) + tree.weight(2 * pair + 1) <= before.total()
  }

  claim tree.contents[1] == :branch(1)
  claim every n in at + 1..tree.size() {
    place_of(tree.contents, tree.contents[n]) == n and tree.contents[n] != :branch(1)
  }

  claim if at == 1 {
    tree.merged(before.halved_leaves(before.size()), waiting, at) == tree
  }
}

proof fn merge_ends(tree: PlainTree, before: PlainTree, waiting: Int, at: Int) {
  require is_merging(tree, before, waiting, at)
  decreases max(at, 0)

  spec leaves = before.halved_leaves(before.size())
  claim is_merging(tree.merged(leaves, waiting, at), before, 0, 1)

  pair = at - waiting
  if at == 1 { return }
  if takes_pair(tree, leaves, waiting, at) {
    merge_pair(tree, before, waiting, at)
    merge_ends(
      tree.with_node(at, :branch(pair), tree.weight(2 * pair) + tree.weight(2 * pair + 1)),
      before,
      waiting,
      at - 1,
    )
  } else {
    merge_leaf(tree, before, waiting, at)
    merge_ends(
      tree.with_node(at, leaves.contents[waiting - 1], leaves.weight(waiting - 1)),
      before,
      waiting - 1,
      at - 1,
    )
  }
}

pub proof fn halving_is_sound(before: PlainTree) {
  require before.is_sound()

  spec tree = before.halved()
  claim tree.is_sound() and tree.size() == before.size()
  claim 2 * tree.total() <= before.total() + before.leaf_count()
  claim every at in 2..tree.size() { tree.weight(at) <= before.weight(at) }
  claim every token: Token { tree.has(token) == before.has(token) }
  claim every token: Token { tree.count_of(token) == (before.count_of(token) + 1) / 2 }

  merge_starts(before)
  merge_ends(before, before, before.leaf_count(), before.size() - 1)
  all_the_leaves(before)
}
