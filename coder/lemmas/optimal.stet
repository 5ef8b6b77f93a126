// A tree with the sibling property is an optimal prefix code.
//
// Any prefix code's lengths meet Kraft's inequality. Any such lengths can be rearranged, at no
// cost, until the last pair of the tree has the longest, and that pair can then be joined into its
// parent. That's Huffman's own argument.

import ../format { Content, PlainTree, branch_over, code_of }
import ./codes { no_code_starts_with_a_leafs }
import ./sums { cut_step, first_cut, is_tip, tip_sum }

// This gives each position a code, and no leaf's code starts with another's.
pub spec fn is_prefix_code(tree: PlainTree, codes: [List<Bool>]) -> Bool {
  codes.size == tree.size() and every a in 2..codes.size {
    every b in 2..codes.size {
      if a != b and tree.contents[a] is :leaf(_) and tree.contents[b] is :leaf(_) {
        not codes[a].is_prefix_of(codes[b])
      }
    }
  }
}

// The bits that it takes to send each leaf in front of `end` as often as its count says.
pub spec fn cost(tree: PlainTree, codes: [List<Bool>], end: Int) -> Int {
  at = end - 1
  if at < 2 or at >= tree.size() or at >= codes.size { return 0 }
  cost(tree, codes, at)
    + if tree.contents[at] is :leaf(_) { tree.weight(at) * codes[at].size } else { 0 }
}

pub spec fn own_codes(tree: PlainTree) -> [List<Bool>] {
  range_list(0, tree.size()).map(at => code_of(tree.contents, at))
}

pub spec fn is_optimal_beside(tree: PlainTree, rival: [List<Bool>]) -> Bool {
  is_prefix_code(tree, own_codes(tree))
    and (not is_prefix_code(tree, rival)
      or cost(tree, own_codes(tree), tree.size()) <= cost(tree, rival, tree.size()))
}

pub proof fn sound_trees_are_optimal(tree: PlainTree, rival: [List<Bool>]) {
  require tree.is_sound()
  claim is_optimal_beside(tree, rival)

  own = own_codes(tree)
  prove every a in 2..own.size {
    every b in 2..own.size {
      if a != b and tree.contents[a] is :leaf(_) and tree.contents[b] is :leaf(_) {
        not own[a].is_prefix_of(own[b])
      }
    }
  } by {
    no_code_starts_with_a_leafs(tree.contents, a, b)
  }

  if is_prefix_code(tree, rival) {
    longest = longest_of(rival)
    cost_is_of_tips(tree, own, tree.size())
    cost_is_of_tips(tree, rival, tree.size())
    own_cost(tree, tree.leaf_count())
    kraft(tree, rival, longest, [])
    sum_within(
      tree.contents,
      shares(lengths_of(rival), longest),
      shares_under(rival, longest, []),
      tree.leaf_count(),
      tree.size(),
      0,
      0,
      0,
      0,
    )
    least_cost(tree, lengths_of(rival), tree.leaf_count(), longest)
  }
}

pub proof fn own_codes_cost_the_weights(tree: PlainTree) {
  require tree.is_sound()
  claim cost(tree, own_codes(tree), tree.size()) == tree.weights[2..].sum()

  cost_is_of_tips(tree, own_codes(tree), tree.size())
  own_cost(tree, tree.leaf_count())
}

spec fn longest_of(codes: [List<Bool>]) -> Int {
  claim result >= 0 and every at in 0..codes.size { codes[at].size <= result }

  last = codes.last() else return 0
  max(last.size, longest_of(codes[..codes.size - 1]))
}

spec fn lengths_of(codes: [List<Bool>]) -> [Int] {
  opaque

  claim result.size == codes.size and every at in 0..codes.size { result[at] == codes[at].size }

  codes.map(code => code.size)
}

spec fn prices(tree: PlainTree, lengths: [Int]) -> [Int] {
  opaque

  claim result.size == lengths.size
    and every at in 0..lengths.size { result[at] == tree.weight(at) * lengths[at] }

  range_list(0, lengths.size).map(at => tree.weight(at) * lengths[at])
}

// How many of the strings of `longest` bits start with each code.
spec fn shares(lengths: [Int], longest: Int) -> [Int] {
  opaque

  claim result.size == lengths.size
    and every at in 0..lengths.size { result[at] == pow2(longest - lengths[at]) }

  lengths.map(length => pow2(longest - length))
}

spec fn shares_under(codes: [List<Bool>], longest: Int, prefix: [Bool]) -> [Int] {
  opaque

  claim result.size == codes.size and every at in 0..codes.size {
    result[at] == if prefix.is_prefix_of(codes[at]) { pow2(longest - codes[at].size) } else { 0 }
  }

  codes.map(code => if prefix.is_prefix_of(code) { pow2(longest - code.size) } else { 0 })
}

spec fn counts_in(contents: [Content], cut: Int, end: Int, at: Int) -> Bool {
  2 <= at < end and at < contents.size and is_tip(contents[at], cut)
}

// No tip has more in a than in b, apart from these extras at two of them.
proof fn sum_within(
  contents: [Content],
  a: [Int],
  b: [Int],
  cut: Int,
  end: Int,
  i: Int,
  at_i: Int,
  j: Int,
  at_j: Int,
) {
  require end <= contents.size, a.size == contents.size, b.size == contents.size
  require every at in 2..end {
    if is_tip(contents[at], cut) {
      a[at] <= b[at] + (if at == i { at_i } else { 0 }) + (if at == j { at_j } else { 0 })
    }
  }

  decreases max(end, 0)
  claim tip_sum(contents, a, cut, end)
    <= tip_sum(contents, b, cut, end)
      + (if counts_in(contents, cut, end, i) { at_i } else { 0 })
      + (if counts_in(contents, cut, end, j) { at_j } else { 0 })

  if end > 2 { sum_within(contents, a, b, cut, end - 1, i, at_i, j, at_j) }
}

proof fn sum_within_two(contents: [Content], a: [Int], b: [Int], c: [Int], cut: Int, end: Int) {
  require end <= contents.size,
    a.size == contents.size,
    b.size == contents.size,
    c.size == contents.size
  require every at in 2..end {
    if is_tip(contents[at], cut) { a[at] <= b[at] + c[at] }
  }

  decreases max(end, 0)
  claim tip_sum(contents, a, cut, end)
    <= tip_sum(contents, b, cut, end) + tip_sum(contents, c, cut, end)

  if end > 2 { sum_within_two(contents, a, b, c, cut, end - 1) }
}

proof fn sum_within_half(contents: [Content], a: [Int], b: [Int], cut: Int, end: Int, odd: Int) {
  require end <= contents.size, a.size == contents.size, b.size == contents.size
  require every at in 2..end {
    if is_tip(contents[at], cut) { 2 * a[at] <= b[at] + Int(at == odd) }
  }

  decreases max(end, 0)
  claim 2 * tip_sum(contents, a, cut, end) <= tip_sum(contents, b, cut, end) + Int(odd < end)

  if end > 2 { sum_within_half(contents, a, b, cut, end - 1, odd) }
}

proof fn sum_is_not_negative(contents: [Content], a: [Int], cut: Int, end: Int) {
  require every at in 0..a.size { a[at] >= 0 }
  decreases max(end, 0)
  claim tip_sum(contents, a, cut, end) >= 0

  if end > 2 { sum_is_not_negative(contents, a, cut, end - 1) }
}

proof fn cost_is_of_tips(tree: PlainTree, codes: [List<Bool>], end: Int) {
  require tree.is_sound(), end <= tree.size(), codes.size == tree.size()
  decreases max(end, 0)
  claim cost(tree, codes, end)
    == tip_sum(tree.contents, prices(tree, lengths_of(codes)), tree.leaf_count(), end)

  if end > 2 { cost_is_of_tips(tree, codes, end - 1) }
}

// Each node's weight is paid once, for the bit that leads to it.
proof fn own_cost(tree: PlainTree, cut: Int) {
  require tree.is_sound(), 2 <= cut <= tree.leaf_count()
  decreases cut

  spec lengths = lengths_of(own_codes(tree))
  claim tip_sum(tree.contents, prices(tree, lengths), cut, 2 * cut)
    == tree.weights[2..2 * cut].sum()

  a = 2 * cut - 2
  parent = branch_over(tree.contents, cut - 1)
  prove lengths[a] == lengths[parent] + 1 and lengths[a + 1] == lengths[parent] + 1
  if cut == 2 {
    first_cut(tree.contents, prices(tree, lengths))
  } else {
    own_cost(tree, cut - 1)
    cut_step(tree.contents, prices(tree, lengths), cut - 1)
    pair_pays(
      tree.weight(parent),
      tree.weight(a),
      tree.weight(a + 1),
      lengths[parent],
      lengths[a],
      lengths[a + 1],
    )
  }
}

proof fn pair_pays(parent: Int, a: Int, b: Int, length: Int, a_length: Int, b_length: Int) {
  require parent == a + b, a_length == length + 1, b_length == length + 1
  claim a * a_length + b * b_length == parent * length + a + b
}

spec fn leaf_with_code(tree: PlainTree, codes: [List<Bool>], code: [Bool], end: Int) -> Int {
  require end <= tree.size(), end <= codes.size
  claim result == 0
    or (2 <= result < end and tree.contents[result] is :leaf(_) and codes[result] == code)
  claim result != 0 or every at in 2..end { tree.contents[at] is :branch(_) or codes[at] != code }

  if end <= 2 { return 0 }
  if tree.contents[end - 1] is :leaf(_) and codes[end - 1] == code {
    end - 1
  } else {
    leaf_with_code(tree, codes, code, end - 1)
  }
}

proof fn kraft(tree: PlainTree, codes: [List<Bool>], longest: Int, prefix: [Bool]) {
  require tree.is_sound(), is_prefix_code(tree, codes), prefix.size <= longest
  require every at in 0..codes.size { codes[at].size <= longest }
  decreases longest - prefix.size

  spec under = shares_under(codes, longest, prefix)
  claim tip_sum(tree.contents, under, tree.leaf_count(), tree.size()) <= pow2(longest - prefix.size)

  leaf = leaf_with_code(tree, codes, prefix, tree.size())
  if leaf != 0 or prefix.size == longest {} else {
    kraft(tree, codes, longest, prefix + [false])
    kraft(tree, codes, longest, prefix + [true])

    sum_within_two(
      tree.contents,
      under,
      shares_under(codes, longest, prefix + [false]),
      shares_under(codes, longest, prefix + [true]),
      tree.leaf_count(),
      tree.size(),
    )
  }
}

spec fn tip_with_length(
  contents: [Content],
  lengths: [Int],
  cut: Int,
  length: Int,
  end: Int,
) -> Int {
  require end <= contents.size, end <= lengths.size
  claim result == 0
    or (2 <= result < end and is_tip(contents[result], cut) and lengths[result] == length)
  claim result != 0 or every at in 2..end { not is_tip(contents[at], cut) or lengths[at] != length }

  if end <= 2 { return 0 }
  if is_tip(contents[end - 1], cut) and lengths[end - 1] == length {
    end - 1
  } else {
    tip_with_length(contents, lengths, cut, length, end - 1)
  }
}

proof fn trade_is_no_dearer(heavy: Int, light: Int, short: Int, long: Int) {
  require heavy >= light, short <= long
  claim heavy * short + light * long <= heavy * long + light * short
}

proof fn least_cost(tree: PlainTree, lengths: [Int], cut: Int, longest: Int) {
  require tree.is_sound(), 2 <= cut <= tree.leaf_count(), lengths.size == tree.size(), longest >= 0
  require every at in 2..2 * cut {
    if is_tip(tree.contents[at], cut) { 0 <= lengths[at] <= longest }
  }

  require tip_sum(tree.contents, shares(lengths, longest), cut, 2 * cut) <= pow2(longest)
  decreases (cut, longest, Int(lengths[2 * cut - 1] < longest), Int(lengths[2 * cut - 2] < longest))
  claim tip_sum(tree.contents, prices(tree, lengths), cut, 2 * cut)
    >= tree.weights[2..2 * cut].sum()

  contents = tree.contents
  end = 2 * cut
  room = shares(lengths, longest)
  paid = prices(tree, lengths)
  prove is_tip(contents[end - 2], cut) and is_tip(contents[end - 1], cut)
  short = if lengths[end - 1] < longest { end - 1 } else { end - 2 }
  long = tip_with_length(contents, lengths, cut, longest, short)
  if cut == 2 {
    first_cut(contents, room)
  } else if lengths[short] == longest {
    // The last pair has the longest codes, so its parent can take their place.
    sum_is_not_negative(contents, room, cut, end - 2)
    parent = branch_over(contents, cut - 1)
    joined = lengths.with_item_at(parent, longest - 1)
    cut_step(contents, shares(joined, longest), cut - 1)
    cut_step(contents, prices(tree, joined), cut - 1)
    sum_within(contents, shares(joined, longest), room, cut, end, 0, 0, 0, 0)
    sum_within(contents, prices(tree, joined), paid, cut, end, 0, 0, 0, 0)
    least_cost(tree, joined, cut - 1, longest)
    pair_pays(
      tree.weight(parent),
      tree.weight(end - 2),
      tree.weight(end - 1),
      joined[parent],
      joined[end - 2],
      joined[end - 1],
    )
  } else if long != 0 {
    // A heavier tip has a longer code, so they trade.
    traded = lengths.with_item_at(long, lengths[short]).with_item_at(short, longest)
    new_room = shares(traded, longest)
    new_paid = prices(tree, traded)
    sum_within(
      contents,
      new_room,
      room,
      cut,
      end,
      long,
      room[short] - room[long],
      short,
      room[long] - room[short],
    )
    sum_within(
      contents,
      new_paid,
      paid,
      cut,
      end,
      long,
      new_paid[long] - paid[long],
      short,
      new_paid[short] - paid[short],
    )
    trade_is_no_dearer(tree.weight(long), tree.weight(short), lengths[short], longest)
    least_cost(tree, traded, cut, longest)
  } else {
    // At most one code is that long, and it can lose its last bit.
    clipped = lengths.with_item_at(end - 1, min(lengths[end - 1], longest - 1))

    sum_within_half(contents, shares(clipped, longest - 1), room, cut, end, end - 1)
    sum_within(contents, prices(tree, clipped), paid, cut, end, 0, 0, 0, 0)
    least_cost(tree, clipped, cut, longest - 1)
  }
}
