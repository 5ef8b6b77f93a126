// What each end of a stream knows: which symbols are in the tree, and how common they are. Both
// ends count the same tokens in a Model, which is what keeps their trees identical.

part model_proofs

import ./cells { Cell, Narrow, Wide }
import ./format { PlainTree, State, code_of, first_state, last_symbol, place_of }
import ./lemmas/climbing { updates_are_as_short_as_codes }
import ./lemmas/codes { max_code_length }
import ./lemmas/growing { first_tree_is_sound, renamed, renaming_is_sound, splitting_is_sound }
import ./lemmas/counting { counting_is_sound }
import ./lemmas/halving { halving_is_sound }
import ./lemmas/limits { are_alike }
import ./lemmas/tokens {
  a_full_tree_has_a_symbol, admitting_a_token, counting_a_leaf, spare_capacity_is_unseen,
  symbols_before, two_leaves_are_not_symbols, tokens_keep_it_sound,
}
import ./symbols { SymbolTable, first_symbol_leaf }
import ./tree { Code, Leaf, Limits, Node, Tree, first_name, leaves_can_be_counted, takes_at_most }

pub type SymbolBits = Int where 1 <= it <= 32

// The upper limits keep positions and weights within 32 bits.
pub type Capacity = Int where 1 <= it <= 1 << 30
pub type HalvingPeriod = Int where 1 <= it <= 1 << 29

// Only a checked stream carries its settings. Otherwise both ends have to be given the same ones.
pub data Settings {
  symbol_bits: SymbolBits = 32,             // A new symbol is spelled out in this many bits.
  capacity: Capacity = 1 << 16,             // The most symbols that the tree holds at once.
  halving_period: HalvingPeriod = 1 << 19,  // The symbols and marks from one halving to the next.
}

// Leaves out the room that a stream with at most this many new symbols and tokens can't use, so
// that a short message doesn't pay for a large tree. The stream's bits stay the same.
pub fn fitted(settings: Settings, new_symbols: Int, tokens: Int) -> Settings {
  require new_symbols >= 0, tokens >= 0
  claim are_alike(result, settings, new_symbols, tokens)

  Settings {
    ..settings,
    capacity: min(settings.capacity - 1, new_symbols) + 1,
    halving_period: min(settings.halving_period - 1, tokens) + 1,
  }
}

// Does the same for a stream of this many bits. A code is at least a bit long.
pub fn fitted_to_bits(settings: Settings, bits: Int) -> Settings {
  require bits >= 0

  fitted(settings, new_symbols: bits / (1 + settings.symbol_bits), tokens: bits)
}

// What a leaf stands for. The escape announces a new symbol, and the mark a flush or the end.
pub type Token = symbol(u32) | escape | mark

// A leaf of the tree, with its code written in 0s and 1s.
pub data Entry { token: Token, count: Int, code: Text }

pub const escape_leaf: Leaf = 0
pub const mark_leaf: Leaf = 1

// A tree with no more leaves than this stays in the cache.
const cached_leaves = 2048

pub type Model<C: Cell> {
  pub readonly settings: Settings,
  pub readonly tree: Tree<C>,
  symbols: SymbolTable,
  until_halving: HalvingPeriod,
}

// A receiver reaches a symbol's node by its code, so it needn't keep track of where each one is.
pub type Role = sender | receiver

// A model with the smallest cells that its settings allow.
pub type AnyModel = narrow(Model<Narrow>) | wide(Model<Wide>)

pub fn AnyModel.new(settings: Settings, role: Role) -> AnyModel {
  claim never panics
  claim result.can_be(role)
    and result.settings() == settings
    and result.state() == first_state(settings)

  if settings.tree_limits().fit_narrow_cells() { return :narrow(Model<Narrow>.new(settings, role)) }
  :wide(Model<Wide>.new(settings, role))
}

pub fn AnyModel.restart(edit self) {
  proved require @can_be(:receiver)
  claim never panics
  claim @can_be(:receiver) and @can_be(:sender) == (old self).can_be(:sender)
  claim @settings() == (old self).settings() and @state() == first_state(@settings())

  match edit self {
    :narrow(narrow) => narrow.restart()
    :wide(wide) => wide.restart()
  }
}

pub fn AnyModel.codebook(self) -> List<Entry> {
  proved require @can_be(:receiver)
  claim lists(result, @state().tree)

  match self {
    :narrow(narrow) => narrow.codebook()
    :wide(wide) => wide.codebook()
  }
}

// The codebook that it would have after these symbols.
pub fn AnyModel.codebook_after(self, symbols: [u32]) -> List<Entry> {
  proved require @can_be(:sender), symbols.size <= 1 << 16
  claim lists(result, @state().after_all(symbols, @settings()).tree)

  match self {
    :narrow(narrow) => narrow.codebook_after(symbols)
    :wide(wide) => wide.codebook_after(symbols)
  }
}

pub fn Model.new(settings: Settings, role: Role = :sender) -> Model<C> {
  proved require settings.tree_limits().suit(C.link_limit, C.weight_limit)
  claim never panics
  claim result.is_lasting() and (role is :receiver or result.is_sender())
  claim result.settings == settings and result.state() == first_state(settings)

  var limits = settings.tree_limits()
  if role is :receiver { limits.tracked_leaves = first_symbol_leaf }
  Model {
    settings,
    tree: Tree<C>.new(limits),
    symbols: SymbolTable.new(settings.capacity),
    until_halving: settings.halving_period,
  }
}

fn Settings.tree_limits(self) -> Limits {
  claim never panics
  claim result.suit(Wide.link_limit, Wide.weight_limit)
  claim result.leaves == @capacity + 2 and result.total == 4 * @halving_period + result.leaves
  claim result.crown_weight == Int(result.total / 2).isqrt() + 2
  claim result.leaf_numbers == result.tracked_leaves == symbols.leaf_limit(@capacity)

  leaves = @capacity + first_symbol_leaf

  // State.is_sound, in format.stet, says why the counts never add up to more.
  total = u32(4 * @halving_period + leaves)

  // The crown is quicker while its ties are rare, and the chance of a tie at some weight grows with
  // the total over that weight's square. The factor was found by timing.
  crown_weight = (total / 2).isqrt() + 2

  leaf_numbers = symbols.leaf_limit(@capacity)
  Limits { leaves, leaf_numbers, tracked_leaves: leaf_numbers, total, crown_weight }
}

pub inline fn Model.leaf_of(self, symbol: u32) -> Leaf? {
  proved require @is_whole()
  claim never panics
  claim if result is some(leaf) {
    @tree.plain.has(:symbol(symbol))
      and @tree.number_at(@place_of(:symbol(symbol))) == leaf < @tree.names.size
  } else {
    not @tree.plain.has(:symbol(symbol))
  }

  found = @symbols.leaf_of(symbol)
  proof {
    if @tree.plain.has(:symbol(symbol)) { numbers_tell_tokens(self, @place_of(:symbol(symbol))) }
  }

  found
}

// Guesses at each symbol's leaf, and starts to fetch what sending it will read.
pub inline fn Model.look_ahead(self, symbols: [u32], edit guesses: [Leaf]) {
  require guesses.size == symbols.size
  proved require @is_sound(), @is_sender()
  claim never panics
  claim every index in 0..guesses.size { @can_guess(guesses[index]) }

  is_large = @tree.leaf_count > cached_leaves
  if is_large {
    for symbol in symbols { @symbols.prefetch(symbol) }
  }

  for index, symbol in symbols { guesses[index] = @symbols.guess(symbol) }
  if is_large { @tree.prefetch(guesses) }
}

// A guess may be wrong, or out of date. That only costs time.
pub inline fn Model.node_of(self, symbol: u32, guess: Leaf) -> Node? {
  proved require @is_sound(), @is_sender(), @can_guess(guess)
  claim never panics
  claim if result is some(node) {
    @token_at(node) == some(:symbol(symbol)) and node == @place_of(:symbol(symbol))
  } else {
    not @tree.plain.has(:symbol(symbol))
  }

  node = @tree.node_of(guess)
  if guess >= first_symbol_leaf and @symbol_at(guess) == symbol and @tree.has_leaf_at(node, guess) {
    proof numbers_tell_tokens(self, node)
    return node
  }

  @tree.node_of(try @leaf_of(symbol))
}

// The node of the escape or the mark.
pub inline fn Model.node_of_fixed(self, leaf: Leaf) -> Node {
  proved require @is_whole(), leaf < first_symbol_leaf
  spec token = if leaf == escape_leaf { Token.escape } else { Token.mark }
  claim never panics
  claim @token_at(result) == token and result == @place_of(token)

  proof names_tell_nodes(self, leaf, token)
  @tree.node_of(leaf)
}

pub inline fn Model.symbol_at(self, leaf: Leaf) -> u32 {
  require leaf >= first_symbol_leaf
  proved require @is_whole(), @can_guess(leaf) or @tree.name_of(leaf) is not none
  claim never panics
  claim @tree.name_of(leaf) is none or @tree.name_of(leaf) == some(:symbol(result))

  @symbols.symbol_at(leaf)
}

// Counts the mark or the symbol at a node.
pub inline fn Model.record(edit self, node: Node) {
  proved require @is_ready(), @token_at(node) is not none
  claim takes_at_most(code_of((old @tree).plain.contents, node).size + 1)

  // Every symbol keeps its leaf, even through a halving.
  claim identical(@symbols, old @symbols)
  claim never allocates
  claim never panics except ["deep recursion"]
  claim if (old self).token_at(node) is some(token) { @follows(old self, token) }

  proof before_counting(self, node)
  proof updates_are_as_short_as_codes(@tree.plain, node)
  @tree.increment(node)
  @age()
}

// Does the same, and returns the code that it had.
pub inline fn Model.send(edit self, node: Node) -> Code {
  proved require @is_ready(), @token_at(node) is not none
  claim identical(@symbols, old @symbols)
  claim never allocates
  claim never panics except ["deep recursion"]
  claim if (old self).token_at(node) is some(token) { @follows(old self, token) }
  claim result.spells(code_of((old @tree).plain.contents, node))
    and result.length <= max_code_length
  claim takes_at_most(result.length + 1)

  proof before_counting(self, node)
  proof updates_are_as_short_as_codes(@tree.plain, node)
  code = @tree.send(node)
  @age()
  code
}

// Counts an escape, and adds the symbol that it announced.
pub fn Model.admit(edit self, symbol: u32) {
  proved require @is_ready(), not @tree.plain.has(:symbol(symbol))
  claim if not (old @tree).is_full() { SymbolTable.remove never called }
  claim never panics except ["deep recursion"]
  claim @follows(old self, :symbol(symbol))
  claim @leaf_of(symbol) is not none

  escape = @node_of_fixed(escape_leaf)
  proof tokens_keep_it_sound(@state(), :symbol(symbol), @settings)
  proof before_counting(self, escape)
  @tree.increment(escape)
  prove @is_whole()
  proof admitting_a_token(@tree.plain, :symbol(symbol), @settings.capacity)
  if @tree.is_full() { @replace_rarest(symbol) } else { @add(symbol) }
  @age()
}

inline fn Model.add(edit self, symbol: u32) {
  proved require @can_admit(symbol), @tree.leaf_count < @tree.max_leaves()
  claim never panics except ["deep recursion"]
  claim @has_admitted(old self, symbol)

  spec token = Token.symbol(symbol)
  proof admitting_a_token(@tree.plain, token, @settings.capacity)
  proof splitting_is_sound(@tree.plain, token)
  proof counting_is_sound(@tree.plain.split(token), @tree.plain.size() + 1)
  @tree.add_leaf(@symbols.insert(symbol), proof_only(token))
}

// Drops the rarest symbol, and gives its place to a new one with 1 added to the count, as the
// Space-Saving algorithm does. A newcomer that started again from 1 would always be the next to go.
fn Model.replace_rarest(edit self, symbol: u32) {
  proved require @can_admit(symbol), @tree.leaf_count == @tree.max_leaves()
  claim never panics except ["deep recursion"]
  claim @has_admitted(old self, symbol)

  spec token = Token.symbol(symbol)
  spec rarest = last_symbol(@tree.plain.contents)
  proof a_full_tree_has_a_symbol(@tree.plain)
  proof numbers_tell_tokens(self, rarest)
  (leaf, node) = @tree.lightest_leaf(first_symbol_leaf) else panic("a full tree holds a symbol")
  proof {
    numbers_tell_tokens(self, node)
    prove node == rarest
    admitting_a_token(@tree.plain, token, @settings.capacity)
    renaming_is_sound(@tree.plain, node, token)
    counting_a_leaf(renamed(@tree.plain, node, token), node)
    prove every other in 0..@symbols.held.size {
      other == leaf or @symbols.held[other] != @symbols.held[leaf]
    } by {
      symbols.symbols_have_one_leaf(@symbols, leaf, other)
    }
  }

  @symbols.remove(leaf)
  @tree.renumber(node, @symbols.insert(symbol), proof_only(token))
  proof leaves_can_be_counted(@tree, node)
  @tree.increment(node)
}

inline fn Model.age(edit self) {
  proved require @is_whole()
  claim never panics
  claim @is_whole()
    and @is_like(old self)
    and @state() == (old self).state().aged(@settings.halving_period)

  if @until_halving > 1 {
    @until_halving -= 1
  } else {
    proof halving_is_sound(@tree.plain)
    @tree.halve()
    @until_halving = @settings.halving_period
  }
}

// Forgets every symbol. They're removed one by one, since clearing the tables would take as long
// for a few symbols as for a full tree.
fn Model.restart(edit self) {
  proved require @is_lasting()
  claim never allocates
  claim never panics
  claim @is_lasting() and @is_like(old self) and @state() == first_state(@settings)

  for node in 2..2 * @tree.leaf_count {
    invariant @symbols.is_sound() and @symbols.held.size == (old @symbols).held.size
    invariant @symbols.count() == (old @symbols).count() - symbols_before(@tree.plain, node)
    invariant every leaf in 0..@symbols.held.size {
      @symbols.held[leaf]
        == if (old @symbols).held[leaf] is some(symbol) and @place_of(:symbol(symbol)) >= node {
          some(symbol)
        } else {
          none
        }
    }

    proof numbers_tell_tokens(old self, node)
    if @tree.leaf_at(node) is some(leaf) and leaf >= first_symbol_leaf { @symbols.remove(leaf) }
  }

  proof two_leaves_are_not_symbols(@tree.plain, @tree.plain.size())
  proof first_tree_is_sound()
  @tree.restart()
  @until_halving = @settings.halving_period
}

// Lists every leaf, in the order of their codes.
pub fn Model.codebook(self) -> List<Entry> {
  proved require @is_sound()
  claim lists(result, @tree.plain)
  claim never panics

  var entries = @tree.leaves().map(((leaf, node)) => @entry(leaf, node))
  entries.sort_by(entry => entry.code[..])
  entries
}

// This counts the symbols in a copy, which is only as large as the leaves in use.
fn Model.codebook_after(self, symbols: [u32]) -> List<Entry> {
  proved require @is_lasting(), symbols.size <= 1 << 16
  claim lists(result, @state().after_all(symbols, @settings).tree)
  claim never panics except ["deep recursion"]

  if symbols.is_empty() { return @codebook() }

  var model = @copy_with_room(symbols.size)
  for done, symbol in symbols {
    invariant model.state() == @state().after_all(symbols[..done], @settings)
    invariant model.tree.plain.leaf_count() <= @tree.leaf_count + done
    invariant model.tree.plain.total() <= @tree.plain.total() + 2 * done

    proof tokens_keep_it_sound(model.state(), :symbol(symbol), model.settings)
    proof spare_capacity_is_unseen(
      model.tree.plain,
      :symbol(symbol),
      model.settings.capacity,
      @settings.capacity,
    )
    if model.node_of(symbol, escape_leaf) is some(node) {
      model.record(node)
    } else {
      model.admit(symbol)
    }
  }

  model.codebook()
}

// Returns a copy that has room for this many more symbols.
fn Model.copy_with_room(self, room: Size) -> Model<C> {
  proved require @is_lasting(), 1 <= room <= 1 << 16
  claim result.is_sound() and result.is_sender() and result.state() == @state()
  claim result.settings
    == Settings { ..@settings, capacity: min(@settings.capacity, @tree.leaf_count + room) }
  claim result.tree.max_total >= min(
    4 * @settings.halving_period + result.settings.capacity + 2,
    @tree.plain.total() + 2 * room,
  )
  claim never panics

  capacity = min(@settings.capacity, @tree.leaf_count + room)
  settings = Settings { ..@settings, capacity }
  total = u32(min(settings.tree_limits().total, @tree.total() + 2 * room))
  var table = SymbolTable.new(capacity), numbers = List.filled(2 * @tree.leaf_count, escape_leaf)
  for node in 2..2 * @tree.leaf_count {
    invariant table.is_sound()
      and table.capacity() == capacity
      and table.held.size == symbols.leaf_limit(capacity)
    invariant table.count() == symbols_before(@tree.plain, node)
    invariant every leaf in 0..table.held.size {
      if table.held[leaf] is some(symbol) { 0 < @place_of(:symbol(symbol)) < node }
    }

    invariant every done in 2..node {
      if @token_at(done) is some(token) {
        numbers[done] < table.held.size
          and name_for(numbers[done], table.holding(numbers[done])) == token
      }
    }

    proof numbers_tell_tokens(self, node)
    proof two_leaves_are_not_symbols(@tree.plain, node + 1)
    leaf = @tree.leaf_at(node) else continue
    numbers[node] = if leaf < first_symbol_leaf { leaf } else { table.insert(@symbol_at(leaf)) }
  }

  spec names = range_list(0, table.held.size).map(leaf => name_for(leaf, table.holding(leaf)))
  proof two_leaves_are_not_symbols(@tree.plain, @tree.plain.size())
  proof less_capacity_suits(@settings, settings, total, C.link_limit, C.weight_limit)
  tree = @tree.copy_for(Limits { ..settings.tree_limits(), total }, numbers, proof_only(names))
  Model { settings, tree, symbols: table, until_halving: @until_halving }
}

fn Model.entry(self, leaf: Leaf, node: Node) -> Entry {
  proved require @is_sound(), 1 <= node < @tree.plain.size(), leaf == @tree.number_at(node)
  claim @tree.plain.has(result.token) and result.count == @tree.plain.count_of(result.token)
  claim never panics

  proof numbers_tell_tokens(self, node)
  token: Token = match leaf {
    model.escape_leaf => :escape
    model.mark_leaf => :mark
    else => :symbol(@symbol_at(leaf))
  }

  code = @tree.code(node)
  Entry { token, count: @tree.weight(node), code: code.bits.to_radix(2, code.length) }
}
