// How a Model stands for the state of FORMAT.md, for its claims.

part of model

pub spec fn Model.state(self) -> State {
  State { tree: @tree.plain, until_halving: @until_halving }
}

spec fn name_for(leaf: Int, held: u32?) -> Token? {
  if held is some(symbol) { :symbol(symbol) } else { first_name(leaf) }
}

// The tree and the symbol table agree on every leaf.
spec fn Model.has_symbols(self) -> Bool {
  @symbols.is_sound()
    and @symbols.capacity() == @settings.capacity
    and @tree.max_leaves() == @settings.capacity + 2
    and @symbols.count() + 2 == @tree.plain.leaf_count()
    and @tree.tracks(mark_leaf)
    and @tree.names.size == @symbols.held.size
    and (every leaf in 0..@tree.names.size {
      @tree.names[leaf] == name_for(leaf, @symbols.held[leaf])
    })
    and every leaf in 0..@symbols.held.size {
      if @symbols.held[leaf] is some(symbol) { @tree.plain.has(:symbol(symbol)) }
    }
}

spec fn Model.is_whole(self) -> Bool {
  @tree.is_sound() and @tree.plain.can_send(@settings.capacity) and @has_symbols()
}

pub spec fn Model.is_sound(self) -> Bool { @is_whole() and @state().is_sound(@settings) }

// It has room for any stream. Only the copy that `codebook_after` makes has less.
pub spec fn Model.is_lasting(self) -> Bool {
  @is_sound()
    and @settings.tree_limits().suit(C.link_limit, C.weight_limit)
    and @tree.max_total >= 4 * @settings.halving_period + @settings.capacity + 2
}

pub spec fn Model.is_ready(self) -> Bool {
  @is_sound() and @tree.plain.total() + 2 <= @tree.max_total
}

pub spec fn Model.is_sender(self) -> Bool { @tree.tracks(@tree.names.size - 1) }

pub spec fn Model.can_guess(self, leaf: Int) -> Bool { 0 <= leaf < @symbols.guess_limit() }

// It's sound, and has moved on from `before` by one token.
pub spec fn Model.follows(self, before: Model<C>, token: Token) -> Bool {
  @is_sound() and @is_like(before) and @state() == before.state().after(token, @settings)
}

pub spec fn Model.is_like(self, other: Model<C>) -> Bool {
  @settings == other.settings
    and @tree.max_total == other.tree.max_total
    and @is_sender() == other.is_sender()
    and @symbols.guess_limit() == other.symbols.guess_limit()
}

pub spec fn Model.place_of(self, token: Token) -> Int {
  place_of(@tree.plain.contents, :leaf(token))
}

pub spec fn Model.token_at(self, node: Int) -> Token? {
  if 2 <= node < @tree.plain.size() and @tree.plain.contents[node] is :leaf(token) {
    token
  } else {
    none
  }
}

// What the number of the leaf at a node says about its token.
pub proof fn numbers_tell_tokens<C: Cell>(model: Model<C>, node: Int) {
  require model.is_whole(), 2 <= node < model.tree.plain.size()

  spec leaf = model.tree.number_at(node)
  claim model.token_at(node) == model.tree.name_of(leaf)
    and (leaf < 0) == (model.token_at(node) is none)
  claim (leaf == escape_leaf) == (model.token_at(node) == some(:escape))
  claim (leaf == mark_leaf) == (model.token_at(node) == some(:mark))
  claim if model.token_at(node) is some(token) { model.place_of(token) == node }

  tree.nodes_have_names(model.tree, node)
}

// A token's leaf is the only one with its name.
proof fn names_tell_nodes<C: Cell>(model: Model<C>, leaf: Int, token: Token) {
  require model.is_whole(), model.tree.name_of(leaf) == token

  spec node = model.place_of(token)
  claim 2 <= node < model.tree.plain.size() and model.tree.number_at(node) == leaf

  numbers_tell_tokens(model, node)
}

// All that's needed to count the token at a node, and to know what comes of it.
proof fn before_counting<C: Cell>(model: Model<C>, node: Int) {
  require model.is_ready(), model.token_at(node) is not none

  spec tree = model.tree.plain
  spec token = model.token_at(node) else Token.mark
  claim model.tree.is_counting(node) and model.place_of(token) == node
  claim tree.counted(node).can_send(model.settings.capacity)
    and tree.counted(node).size() == tree.size()
  claim tree.counted(node).total() == tree.total() + 1
  claim every other: Token { tree.counted(node).has(other) == tree.has(other) }
  claim model.state().after(token, model.settings).is_sound(model.settings)

  counting_a_leaf(tree, node)
  tokens_keep_it_sound(model.state(), token, model.settings)
}

spec fn Model.can_admit(self, symbol: u32) -> Bool {
  @is_whole() and not @tree.plain.has(:symbol(symbol)) and @tree.plain.total() < @tree.max_total
}

spec fn Model.has_admitted(self, before: Model<C>, symbol: u32) -> Bool {
  @is_whole()
    and @is_like(before)
    and @tree.plain == before.tree.plain.after_admitting(:symbol(symbol), @settings.capacity)
}

pub spec fn AnyModel.settings(self) -> Settings {
  match self {
    :narrow(narrow) => narrow.settings
    :wide(wide) => wide.settings
  }
}

pub spec fn AnyModel.state(self) -> State {
  match self {
    :narrow(narrow) => narrow.state()
    :wide(wide) => wide.state()
  }
}

pub spec fn AnyModel.can_be(self, role: Role) -> Bool {
  match self {
    :narrow(narrow) => narrow.is_lasting() and (role is :receiver or narrow.is_sender())
    :wide(wide) => wide.is_lasting() and (role is :receiver or wide.is_sender())
  }
}

// Each entry is a leaf of the tree, with its count.
pub spec fn lists(entries: [Entry], tree: PlainTree) -> Bool {
  every entry in entries {
    tree.has(entry.token) and entry.count == tree.count_of(entry.token)
  }
}

proof fn less_capacity_suits(
  large: Settings,
  small: Settings,
  total: u32,
  link_limit: Int,
  weight_limit: Int,
) {
  require large.tree_limits().suit(link_limit, weight_limit)
  require small.capacity <= large.capacity, small.halving_period == large.halving_period
  require 2 <= total <= small.tree_limits().total
  claim Limits { ..small.tree_limits(), total }.suit(link_limit, weight_limit)

  a = small.tree_limits().total / 2
  b = large.tree_limits().total / 2
  smaller_roots(a, b, Int(a).isqrt(), Int(b).isqrt())
}

proof fn smaller_roots(a: Int, b: Int, a_root: Int, b_root: Int) {
  require a <= b, a_root >= 0, b_root >= 0, a_root * a_root <= a, b < (b_root + 1) * (b_root + 1)
  claim a_root <= b_root
}
