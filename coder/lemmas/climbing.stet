// An update counts no more nodes than the leaf's code has bits.
//
// Each node that it counts adds 1 to the cost of the tree's own code. The old code would only have
// cost one more use of that leaf, and the new one is optimal, so it can't cost more.

import ../format { PlainTree, code_of, first_of_weight, parent_of }
import ./counting { levels, swap_step }
import ./optimal {
  cost, is_prefix_code, own_codes, own_codes_cost_the_weights, sound_trees_are_optimal,
}

spec fn price(tree: PlainTree, codes: [List<Bool>], at: Int) -> Int {
  if 0 <= at < min(tree.size(), codes.size) and tree.contents[at] is :leaf(_) {
    tree.weight(at) * codes[at].size
  } else {
    0
  }
}

proof fn two_prices_change(
  a: PlainTree,
  a_codes: [List<Bool>],
  b: PlainTree,
  b_codes: [List<Bool>],
  i: Int,
  j: Int,
  end: Int,
) {
  require end <= a.size(),
    a_codes.size == a.size(),
    b.size() == a.size(),
    b_codes.size == a.size(),
    2 <= i <= j
  require every at in 2..end {
    at == i or at == j or price(b, b_codes, at) == price(a, a_codes, at)
  }

  decreases max(end, 0)
  claim cost(b, b_codes, end)
    == cost(a, a_codes, end)
      + (if i < end { price(b, b_codes, i) - price(a, a_codes, i) } else { 0 })
      + (if i < j < end { price(b, b_codes, j) - price(a, a_codes, j) } else { 0 })

  if end > 2 { two_prices_change(a, a_codes, b, b_codes, i, j, end - 1) }
}

// The leaves take their old codes with them as they move.
proof fn old_codes_pay_for_it(tree: PlainTree, at: Int, codes: [List<Bool>]) {
  require tree.is_sound_but_for(at), is_prefix_code(tree, codes)
  decreases at

  spec extra = if tree.contents[at] is :leaf(_) { codes[at].size } else { 0 }
  claim tree.weights[2..].sum() + levels(tree, at) <= cost(tree, codes, tree.size()) + extra

  if at == 1 {
    sound_trees_are_optimal(tree, codes)
    own_codes_cost_the_weights(tree)
    return
  }

  first = first_of_weight(tree.weights, at)
  swapped = tree.swapped(at, first)
  next = swapped.raised(first)
  moved = codes.with_item_at(at, codes[first]).with_item_at(first, codes[at])
  swap_step(tree, at, first)
  two_prices_change(tree, codes, next, moved, first, at, tree.size())
  prove next.weights[2..] == tree.weights[2..].with_item_at(first - 2, tree.weights[first] + 1)
  old_codes_pay_for_it(next, parent_of(swapped.contents, first), moved)
}

pub proof fn updates_are_as_short_as_codes(tree: PlainTree, leaf: Int) {
  require tree.is_sound(), 2 <= leaf < tree.size(), tree.contents[leaf] is :leaf(_)
  claim levels(tree, leaf) <= code_of(tree.contents, leaf).size

  sound_trees_are_optimal(tree, [])
  own_codes_cost_the_weights(tree)
  old_codes_pay_for_it(tree, leaf, own_codes(tree))
}
