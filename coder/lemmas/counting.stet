// Counting a leaf keeps the sibling property, and changes no other leaf's count.

import ../format { Content, PlainTree, branch_over, first_of_weight, is_tree, parent_of, place_of }
import ../model { Token }

pub spec fn is_first(tree: PlainTree, at: Int) -> Bool {
  2 <= at < tree.weights.size and (at == 2 or tree.weights[at - 1] > tree.weights[at])
}

// How many nodes `tree.counted(at)` counts.
pub spec fn levels(tree: PlainTree, at: Int) -> Int {
  opaque

  decreases max(at, 0)
  claim result >= 0 and (at != 1 or result == 0)

  if not (2 <= at < tree.size() == tree.weights.size) { return 0 }
  first = first_of_weight(tree.weights, at)
  next = tree.swapped(at, first).raised(first)
  parent = parent_of(next.contents, first)
  if parent < first { 1 + levels(next, parent) } else { 1 }
}

pub proof fn parent_is_above(contents: [Content], at: Int) {
  require is_tree(contents), 2 <= at < contents.size
  claim 1 <= parent_of(contents, at) < at / 2 * 2
  claim contents[parent_of(contents, at)] == :branch(at / 2)
}

// The first half of a step: the node trades places with the first of its weight.
pub proof fn swap_step(tree: PlainTree, at: Int, first: Int) {
  require tree.is_sound_but_for(at), is_first(tree, first), 2 <= at
  require tree.weights[first] == tree.weights[at]

  spec next = tree.swapped(at, first)
  claim first <= at
  claim next.is_sound_but_for(first)
  claim next.counted(first) == tree.counted(at) and levels(next, first) == levels(tree, at)
  claim every token: Token { next.count_of(token) == tree.count_of(token) }
  claim every token: Token { next.has(token) == tree.has(token) }
  claim every pair in 1..tree.size() / 2 {
    tree.contents[at] == :branch(pair)
      or tree.contents[first] == :branch(pair)
      or branch_over(next.contents, pair) == branch_over(tree.contents, pair)
  }

  prove every n in 1..tree.size() { place_of(next.contents, next.contents[n]) == n }

  prove every pair in 1..tree.size() / 2 {
    branch_over(next.contents, pair) >= 1
      and (tree.contents[at] == :branch(pair)
        or tree.contents[first] == :branch(pair)
        or branch_over(next.contents, pair) == branch_over(tree.contents, pair))
  }

  prove first_of_weight(tree.weights, at) == first
  prove first_of_weight(tree.weights, first) == first
  prove next.swapped(first, first) == next
}

// The second half: it's counted, and its parent is next.
pub proof fn raise_step(tree: PlainTree, at: Int) {
  require tree.is_sound_but_for(at), is_first(tree, at)

  spec next = tree.raised(at)
  spec parent = parent_of(tree.contents, at)
  claim 1 <= parent < at / 2 * 2 and tree.contents[parent] == :branch(at / 2)
  claim next.is_sound_but_for(parent)
  claim next.counted(parent) == tree.counted(at) and levels(next, parent) == levels(tree, at) - 1
  claim next.total() == tree.total() + Int(parent == 1)

  prove tree.swapped(at, at) == tree
}

pub proof fn nothing_left_to_count(tree: PlainTree) { claim tree.counted(1) == tree }

pub proof fn counting_is_sound(tree: PlainTree, at: Int) {
  require tree.is_sound_but_for(at)
  decreases at

  spec next = tree.counted(at)
  claim next.is_sound() and next.size() == tree.size()
  claim next.total() == tree.total() + Int(at != 1)
  claim every token: Token { next.has(token) == tree.has(token) }
  claim every token: Token {
    next.count_of(token) == tree.count_of(token) + Int(tree.contents[at] == :leaf(token))
  }

  if at != 1 {
    first = first_of_weight(tree.weights, at)
    swapped = tree.swapped(at, first)
    swap_step(tree, at, first)
    raise_step(swapped, first)
    counting_is_sound(swapped.raised(first), parent_of(swapped.contents, first))
  }
}
