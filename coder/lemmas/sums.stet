// What a tree's nodes add up to.
//
// Cutting a tree at c keeps the pairs before c, and treats a branch over a later pair as a leaf.
// The leaves of what's kept are its tips. Each fact here follows by moving the cut a pair at a
// time.

import ../format { Content, PlainTree, branch_over, is_tree }

pub spec fn is_tip(content: Content, cut: Int) -> Bool {
  if content is :branch(pair) { pair >= cut } else { true }
}

// Adds up the values of the tips that are in front of a position.
pub spec fn tip_sum(contents: [Content], values: [Int], cut: Int, end: Int) -> Int {
  if end <= 2 or end > contents.size or end > values.size { return 0 }
  tip_sum(contents, values, cut, end - 1)
    + if is_tip(contents[end - 1], cut) { values[end - 1] } else { 0 }
}

pub spec fn ones(size: Int) -> [Int] {
  opaque

  claim result.size == max(size, 0) and every i in 0..result.size { result[i] == 1 }

  if size <= 0 { [] } else { ones(size - 1) + [1] }
}

// Moving the cut past a pair stops their parent being a tip.
pub proof fn next_cut(contents: [Content], values: [Int], cut: Int, end: Int) {
  require is_tree(contents), 2 <= cut < contents.size / 2, end <= contents.size == values.size
  decreases max(end, 0)

  spec parent = branch_over(contents, cut)
  claim 2 <= parent < 2 * cut and contents[parent] == :branch(cut)
  claim tip_sum(contents, values, cut + 1, end)
    == tip_sum(contents, values, cut, end) - if parent < end { values[parent] } else { 0 }

  if end > 2 { next_cut(contents, values, cut, end - 1) }
}

// And the pair become tips in its place.
pub proof fn cut_step(contents: [Content], values: [Int], cut: Int) {
  require is_tree(contents), 2 <= cut < contents.size / 2, contents.size == values.size

  spec parent = branch_over(contents, cut)
  claim 2 <= parent < 2 * cut and contents[parent] == :branch(cut)
  claim is_tip(contents[2 * cut], cut + 1) and is_tip(contents[2 * cut + 1], cut + 1)
  claim tip_sum(contents, values, cut + 1, 2 * cut + 2)
    == tip_sum(contents, values, cut, 2 * cut)
      - values[parent]
      + values[2 * cut]
      + values[2 * cut + 1]

  next_cut(contents, values, cut, 2 * cut)
}

pub proof fn first_cut(contents: [Content], values: [Int]) {
  require is_tree(contents), contents.size == values.size
  claim is_tip(contents[2], 2) and is_tip(contents[3], 2)
  claim tip_sum(contents, values, 2, 4) == values[2] + values[3]
}

pub proof fn tips_are_as_many_as_the_cut(contents: [Content], cut: Int) {
  require is_tree(contents), 2 <= cut <= contents.size / 2
  decreases cut
  claim tip_sum(contents, ones(contents.size), cut, 2 * cut) == cut

  if cut != 2 {
    tips_are_as_many_as_the_cut(contents, cut - 1)
    cut_step(contents, ones(contents.size), cut - 1)
  }
}

pub proof fn tips_weigh_the_total(tree: PlainTree, next: Int, cut: Int) {
  require tree.is_sound_but_for(next), 2 <= cut <= tree.leaf_count()
  decreases cut
  claim tip_sum(tree.contents, tree.weights, cut, 2 * cut)
    == tree.total() + Int(next != 1 and not is_tip(tree.contents[next], cut))

  if cut != 2 {
    tips_weigh_the_total(tree, next, cut - 1)
    cut_step(tree.contents, tree.weights, cut - 1)
  }
}

proof fn heavy_tips(tree: PlainTree, cut: Int, end: Int, least: Int) {
  require end <= tree.size() == tree.weights.size, every at in 2..end { tree.weights[at] >= least }
  decreases max(end, 0)
  claim tip_sum(tree.contents, tree.weights, cut, end)
    >= least * tip_sum(tree.contents, ones(tree.size()), cut, end)

  if end > 2 { heavy_tips(tree, cut, end - 1, least) }
}

// This is what limits the crown's size.
pub proof fn few_pairs_are_heavy(tree: PlainTree, next: Int, pairs: Int, least: Int) {
  require tree.is_sound_but_for(next), 2 <= pairs <= tree.leaf_count()
  require tree.weights[2 * pairs - 1] >= least
  claim least * pairs <= tree.total() + Int(next != 1)

  tips_are_as_many_as_the_cut(tree.contents, pairs)
  tips_weigh_the_total(tree, next, pairs)
  heavy_tips(tree, pairs, 2 * pairs, least)
}

proof fn all_are_tips_at_first(contents: [Content], end: Int) {
  require is_tree(contents), 2 <= end <= contents.size
  decreases end
  claim tip_sum(contents, ones(contents.size), 2, end) == end - 2

  if end > 2 { all_are_tips_at_first(contents, end - 1) }
}

// Returns a pair before the cut whose parent is at `end` or later, or 0 if there's none.
pub spec fn late_pair(contents: [Content], cut: Int, end: Int) -> Int {
  claim result == 0 or (2 <= result < cut and branch_over(contents, result) >= end)

  if cut <= 2 {
    0
  } else if branch_over(contents, cut - 1) >= end {
    cut - 1
  } else {
    late_pair(contents, cut - 1, end)
  }
}

// Each parent in front of `end` takes the place of a tip.
pub proof fn parents_take_room(contents: [Content], cut: Int, end: Int) {
  require is_tree(contents), 2 <= cut <= contents.size / 2, 2 <= end <= contents.size
  require late_pair(contents, cut, end) == 0
  decreases cut
  claim tip_sum(contents, ones(contents.size), cut, end) == end - cut

  if cut == 2 {
    all_are_tips_at_first(contents, end)
  } else {
    parents_take_room(contents, cut - 1, end)
    next_cut(contents, ones(contents.size), cut - 1, end)
  }
}
