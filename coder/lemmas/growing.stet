// Giving a new symbol a leaf keeps the sibling property, and drops only the rarest symbol.

import ../format { Content, PlainTree, branch_over, first_tree, is_tree, last_symbol, place_of }
import ../model { Token }
import ./counting { counting_is_sound }
import ./sums { is_tip }

pub proof fn first_tree_is_sound() {
  spec tree = first_tree()
  claim tree.is_sound() and tree.total() == 2
  claim every token: Token { tree.has(token) == (token is not :symbol(_)) }

  prove tree.contents[1] == :branch(1)
    and tree.contents[2] == :leaf(:escape)
    and tree.contents[3] == :leaf(:mark)
  prove branch_over(tree.contents, 1) == 1
}

proof fn split_moves_places(tree: PlainTree, token: Token, content: Content) {
  require tree.is_sound(), not tree.has(token)

  spec was = place_of(tree.contents, content)
  spec last = tree.size() - 1
  claim place_of(tree.split(token).contents, content)
    == if content == :leaf(token) {
      last + 2
    } else if content == :branch(tree.leaf_count()) {
      last
    } else if was == last {
      last + 1
    } else {
      was
    }

  next = tree.split(token).contents
  prove tree.contents[last] is :leaf(_)
  prove next[last] == :branch(tree.leaf_count())
    and next[last + 1] == tree.contents[last]
    and next[last + 2] == :leaf(token)
  prove every at in 1..last { next[at] == tree.contents[at] }
  prove was == 0 or was == last or next[was] == content
  now = place_of(next, content)
  prove now == 0 or now >= last or tree.contents[now] == content
}

pub proof fn splitting_is_sound(tree: PlainTree, token: Token) {
  require tree.is_sound(), not tree.has(token)

  spec next = tree.split(token)
  claim tree.contents[tree.size() - 1] is :leaf(_)
  claim next.size() == tree.size() + 2 and next.is_sound_but_for(tree.size() + 1)
  claim next.total() == tree.total()
  claim every other: Token { next.has(other) == (other == token or tree.has(other)) }
  claim every other: Token { next.count_of(other) == tree.count_of(other) }
  claim every pair in 1..tree.leaf_count() {
    branch_over(next.contents, pair) == branch_over(tree.contents, pair)
  }

  prove tree.contents[tree.size() - 1] is :leaf(_)
  prove every at in 1..next.size() { place_of(next.contents, next.contents[at]) == at } by {
    split_moves_places(tree, token, next.contents[at])
  }

  prove every pair in 1..next.leaf_count() {
    branch_over(next.contents, pair)
      == if pair == tree.leaf_count() { tree.size() - 1 } else { branch_over(tree.contents, pair) }
  } by {
    split_moves_places(tree, token, :branch(pair))
  }

  prove every other: Token {
    next.has(other) == (other == token or tree.has(other))
      and next.count_of(other) == tree.count_of(other)
  } by {
    split_moves_places(tree, token, :leaf(other))
  }

  prove is_tree(next.contents)
}

pub spec fn renamed(tree: PlainTree, at: Int, token: Token) -> PlainTree {
  tree.with_node(at, :leaf(token), tree.weight(at))
}

proof fn renaming_moves_places(tree: PlainTree, at: Int, token: Token, content: Content) {
  require tree.is_sound(), not tree.has(token), 2 <= at < tree.size()

  spec was = place_of(tree.contents, content)
  claim place_of(renamed(tree, at, token).contents, content)
    == if content == :leaf(token) { at } else if was == at { 0 } else { was }

  next = renamed(tree, at, token).contents
  prove next[at] == :leaf(token)
  prove was == 0 or was == at or next[was] == content
  now = place_of(next, content)
  prove now == 0 or now == at or tree.contents[now] == content
}

pub proof fn renaming_is_sound(tree: PlainTree, at: Int, token: Token) {
  require tree.is_sound(), not tree.has(token), 2 <= at < tree.size(), tree.contents[at] is :leaf(_)

  spec next = renamed(tree, at, token)
  claim next.is_sound() and next.weights == tree.weights
  claim every other: Token {
    next.has(other) == (other == token or (tree.has(other) and tree.contents[at] != :leaf(other)))
  }

  claim every pair in 1..tree.leaf_count() {
    branch_over(next.contents, pair) == branch_over(tree.contents, pair)
  }

  prove next.weights == tree.weights
  prove every n in 1..next.size() { place_of(next.contents, next.contents[n]) == n } by {
    renaming_moves_places(tree, at, token, next.contents[n])
  }

  prove every pair in 1..tree.leaf_count() {
    branch_over(next.contents, pair) == branch_over(tree.contents, pair)
  } by {
    renaming_moves_places(tree, at, token, :branch(pair))
  }

  prove every other: Token {
    next.has(other) == (other == token or (tree.has(other) and tree.contents[at] != :leaf(other)))
  } by {
    renaming_moves_places(tree, at, token, :leaf(other))
  }

  prove is_tree(next.contents)
}
