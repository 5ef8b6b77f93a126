// What a whole token does to an end's state.

import ../format { PlainTree, State, last_symbol, place_of }
import ../model { Settings, Token }
import ./counting { counting_is_sound }
import ./growing { renamed, renaming_is_sound }
import ./halving { all_the_leaves, halving_is_sound, rank }

pub proof fn counting_a_token(tree: PlainTree, token: Token) {
  require tree.is_sound(), tree.has(token)

  spec next = tree.after_counting(token)
  claim 2 <= place_of(tree.contents, :leaf(token)) < tree.size()
  claim next.is_sound() and next.size() == tree.size() and next.total() == tree.total() + 1
  claim every other: Token { next.has(other) == tree.has(other) }
  claim every other: Token {
    next.count_of(other) == tree.count_of(other) + Int(other == token)
  }

  at = place_of(tree.contents, :leaf(token))
  counting_a_leaf(tree, at)
}

// A leaf that's about to be counted doesn't weigh too little yet, since it has no children.
pub proof fn counting_a_leaf(tree: PlainTree, at: Int) {
  require tree.is_sound(), 2 <= at < tree.size(), tree.contents[at] is :leaf(_)

  spec next = tree.counted(at)
  claim tree.is_sound_but_for(at)
  claim next.is_sound() and next.size() == tree.size() and next.total() == tree.total() + 1
  claim every other: Token { next.has(other) == tree.has(other) }
  claim every other: Token {
    next.count_of(other) == tree.count_of(other) + Int(tree.contents[at] == :leaf(other))
  }

  counting_is_sound(tree, at)
}

pub proof fn a_full_tree_has_a_symbol(tree: PlainTree) {
  require tree.is_sound(), tree.leaf_count() >= 3
  claim last_symbol(tree.contents) >= 2
}

// A symbol only leaves a full tree, and no symbol that stays has a lower count.
pub spec fn may_leave(tree: PlainTree, token: Token, capacity: Int) -> Bool {
  token is :symbol(_) and tree.leaf_count() == capacity + 2 and every other: u32 {
    not tree.has(:symbol(other)) or tree.count_of(token) <= tree.count_of(:symbol(other))
  }
}

pub proof fn admitting_a_token(tree: PlainTree, token: Token, capacity: Int) {
  require tree.can_send(capacity), not tree.has(token), capacity >= 1

  spec next = tree.after_admitting(token, capacity)
  claim next.can_send(capacity) and next.has(token) and next.total() == tree.total() + 1
  claim tree.leaf_count() <= next.leaf_count() <= tree.leaf_count() + 1
  claim every other: Token { not next.has(other) or other == token or tree.has(other) }
  claim every other: Token {
    not tree.has(other) or next.has(other) or may_leave(tree, other, capacity)
  }

  if tree.leaf_count() < capacity + 2 {
    counting_is_sound(tree.split(token), tree.size() + 1)
  } else {
    rarest = last_symbol(tree.contents)
    renaming_is_sound(tree, rarest, token)
    counting_a_leaf(renamed(tree, rarest, token), rarest)
  }
}

pub proof fn tokens_keep_it_sound(state: State, token: Token, settings: Settings) {
  require state.is_sound(settings)

  spec next = state.after(token, settings)
  claim next.is_sound(settings) and next.tree.has(token)
  claim state.tree.leaf_count()
    <= next.tree.leaf_count()
    <= state.tree.leaf_count() + Int(not state.tree.has(token))
  claim next.tree.total() <= state.tree.total() + 2
  claim every other: Token {
    not next.tree.has(other) or other == token or state.tree.has(other)
  }

  claim every other: Token {
    not state.tree.has(other)
      or next.tree.has(other)
      or (not state.tree.has(token) and may_leave(state.tree, other, settings.capacity))
  }

  tree = state.tree
  counted = tree.after(token, settings.capacity)
  if tree.has(token) {
    counting_a_token(tree, token)
  } else {
    counting_a_token(tree, :escape)
    escaped = tree.after_counting(:escape)
    admitting_a_token(escaped, token, settings.capacity)
  }

  halving_is_sound(counted)
}

// The capacity only matters to a tree that has reached it.
pub proof fn spare_capacity_is_unseen(tree: PlainTree, token: Token, a: Int, b: Int) {
  require tree.can_send(a), a == b or tree.leaf_count() < min(a, b) + 2
  claim tree.after(token, a) == tree.after(token, b)

  counting_a_token(tree, :escape)
}

// How many symbols are in front of a position.
pub spec fn symbols_before(tree: PlainTree, end: Int) -> Int {
  if end <= 2 or end > tree.size() { return 0 }
  symbols_before(tree, end - 1) + Int(tree.contents[end - 1] is :leaf(:symbol(_)))
}

proof fn leaves_by_kind(tree: PlainTree, end: Int) {
  require tree.is_sound(), tree.has(:escape), tree.has(:mark), 2 <= end <= tree.size()
  decreases end
  claim rank(tree, end)
    == symbols_before(tree, end)
      + Int(place_of(tree.contents, :leaf(:escape)) < end)
      + Int(place_of(tree.contents, :leaf(:mark)) < end)

  if end > 2 { leaves_by_kind(tree, end - 1) }
}

pub proof fn two_leaves_are_not_symbols(tree: PlainTree, end: Int) {
  require tree.is_sound(), tree.has(:escape), tree.has(:mark), 2 <= end <= tree.size()
  decreases tree.size() - end
  claim symbols_before(tree, end) + 2 <= tree.leaf_count()
  claim end < tree.size() or symbols_before(tree, end) + 2 == tree.leaf_count()

  if end < tree.size() {
    two_leaves_are_not_symbols(tree, end + 1)
  } else {
    leaves_by_kind(tree, end)
    all_the_leaves(tree)
  }
}
