// Giving a new symbol a leaf keeps the sibling property, and drops only the rarest symbol.

import ../format { PlainTree, branch_over, first_tree }
import ../model { Token }

pub proof fn first_tree_is_sound() {
  spec tree = first_tree()
  claim tree.is_sound() and tree.total() == 2
  claim every token: Token { tree.has(token) == (token is not :symbol(_)) }
}

pub proof fn splitting_is_sound(tree: PlainTree, token: Token) {
  require tree.is_sound(), not tree.has(token)

  spec next = tree.split(token)
  claim tree.contents[tree.size() - 1] is :leaf(_)
  claim next.size() == tree.size() + 2 and next.is_sound_but_for(tree.size() + 1)
  claim next.total() == tree.total()
  claim every other: Token { next.has(other) == (other == token or tree.has(other)) }
  claim every other: Token { next.count_of(other) == tree.count_of(other) }
  claim every pair in 1..tree.leaf_count() {
    branch_over(next.contents, pair) == branch_over(tree.contents, pair)
  }
}

pub spec fn renamed(tree: PlainTree, at: Int, token: Token) -> PlainTree {
  tree.with_node(at, :leaf(token), tree.weight(at))
}

pub proof fn renaming_is_sound(tree: PlainTree, at: Int, token: Token) {
  require tree.is_sound(), not tree.has(token), 2 <= at < tree.size(), tree.contents[at] is :leaf(_)

  spec next = renamed(tree, at, token)
  claim next.is_sound() and next.weights == tree.weights
  claim every other: Token {
    next.has(other) == (other == token or (tree.has(other) and tree.contents[at] != :leaf(other)))
  }

  claim every pair in 1..tree.leaf_count() {
    branch_over(next.contents, pair) == branch_over(tree.contents, pair)
  }
}
