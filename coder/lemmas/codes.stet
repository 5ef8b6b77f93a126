// A tree's codes are a prefix code, and a light tree's are short.

import ../format { Content, PlainTree, code_of, is_tree, parent_of }

pub proof fn code_extends_parents(contents: [Content], at: Int) {
  require is_tree(contents), 2 <= at < contents.size

  spec parent = parent_of(contents, at)
  claim 1 <= parent < at / 2 * 2 and contents[parent] == :branch(at / 2)
  claim code_of(contents, at) == code_of(contents, parent) + [at % 2 == 1]
}

proof fn codes_differ(contents: [Content], a: Int, b: Int) {
  require is_tree(contents), 1 <= a < contents.size, 1 <= b < contents.size
  require code_of(contents, a) == code_of(contents, b)
  decreases a
  claim a == b

  if a > 1 and b > 1 {
    codes_differ(contents, parent_of(contents, a), parent_of(contents, b))
  }
}

pub proof fn no_code_starts_with_a_leafs(contents: [Content], leaf: Int, at: Int) {
  require is_tree(contents), 1 <= leaf < contents.size, 1 <= at < contents.size
  require contents[leaf] is :leaf(_), code_of(contents, leaf).is_prefix_of(code_of(contents, at))
  decreases at
  claim leaf == at

  if code_of(contents, leaf).size == code_of(contents, at).size {
    codes_differ(contents, leaf, at)
  } else {
    no_code_starts_with_a_leafs(contents, leaf, parent_of(contents, at))
  }
}

// A code only depends on the nodes in front of its own.
pub proof fn code_stays(before: [Content], after: [Content], at: Int) {
  require is_tree(before), is_tree(after), 1 <= at < before.size <= after.size
  require every n in 1..at { after[n] == before[n] }
  decreases at
  claim code_of(after, at) == code_of(before, at)

  if at > 1 { code_stays(before, after, parent_of(before, at)) }
}

// A node that weighs `weight`, under a parent that weighs `above`, needs this total to be so deep.
// It grows as Fibonacci's numbers do, since a parent's sibling is no lighter than its children.
pub spec fn least_total(depth: Int, weight: Int, above: Int) -> Int {
  decreases max(depth, 0)

  if depth <= 1 { above } else { least_total(depth - 1, above, weight + above) }
}

pub proof fn deep_nodes_need_a_total(
  tree: PlainTree,
  next: Int,
  at: Int,
  depth: Int,
  weight: Int,
  above: Int,
) {
  require tree.is_sound_but_for(next), 2 <= at < tree.size(), next == 1 or at <= next
  require depth <= code_of(tree.contents, at).size, weight <= tree.weights[at]
  require above <= tree.weights[at / 2 * 2] + tree.weights[at / 2 * 2 + 1]
  decreases at
  claim least_total(depth, weight, above) <= tree.total()

  parent = parent_of(tree.contents, at)
  if depth > 1 {
    deep_nodes_need_a_total(tree, next, parent, depth - 1, above, weight + above)
  }
}

pub const max_code_length = 45

pub proof fn codes_are_short(tree: PlainTree, at: Int) {
  require tree.is_sound(), 1 <= at < tree.size(), tree.total() < 1 << 32
  claim code_of(tree.contents, at).size <= max_code_length

  if code_of(tree.contents, at).size > max_code_length {
    deep_nodes_need_a_total(tree, 1, at, max_code_length + 1, 1, 2)

    // That's the 48th Fibonacci number, which is over 2^32.
    unfold least_total(max_code_length + 1, 1, 2) 48
  }
}
