// What each end of a stream knows: which symbols are in the tree, and how common they are. Both
// ends count the same tokens in a Model, which is what keeps their trees identical.

import ./cells { Cell, Narrow, Wide }
import ./symbols { SymbolTable, first_symbol_leaf }
import ./tree { Code, Leaf, Limits, Node, Tree }

pub type SymbolBits = Int where 1 <= it <= 32

// The upper limits keep positions and weights within 32 bits.
pub type Capacity = Int where 1 <= it <= 1 << 30
pub type HalvingPeriod = Int where 1 <= it <= 1 << 29

// A stream doesn't carry its settings, so both ends have to be given the same ones.
pub data Settings {
  symbol_bits: SymbolBits = 32,             // A new symbol is spelled out in this many bits.
  capacity: Capacity = 1 << 16,             // The most symbols that the tree holds at once.
  halving_period: HalvingPeriod = 1 << 19,  // The symbols and marks from one halving to the next.
}

// What a leaf stands for. The escape announces a new symbol, and the mark a flush or the end.
pub type Token = symbol(u32) | escape | mark

// A leaf of the tree, with its code written in 0s and 1s.
pub data Entry { token: Token, count: Int, code: Text }

pub const escape_leaf: Leaf = 0
pub const mark_leaf: Leaf = 1

// A tree with no more leaves than this stays in the cache.
const cached_leaves = 2048

pub type Model<C: Cell> {
  pub readonly settings: Settings,
  pub readonly tree: Tree<C>,
  symbols: SymbolTable,
  until_halving: HalvingPeriod,
}

// A receiver reaches a symbol's node by its code, so it needn't keep track of where each one is.
pub type Role = sender | receiver

// A model with the smallest cells that its settings allow.
pub type AnyModel = narrow(Model<Narrow>) | wide(Model<Wide>)

pub fn AnyModel.new(settings: Settings, role: Role) -> AnyModel {
  if settings.tree_limits().fit_narrow_cells() { return :narrow(Model<Narrow>.new(settings, role)) }
  :wide(Model<Wide>.new(settings, role))
}

pub fn AnyModel.codebook(self) -> List<Entry> {
  match self {
    :narrow(narrow) => narrow.codebook()
    :wide(wide) => wide.codebook()
  }
}

// The codebook that it would have after these symbols.
pub fn AnyModel.codebook_after(self, symbols: [u32]) -> List<Entry> {
  match self {
    :narrow(narrow) => narrow.codebook_after(symbols)
    :wide(wide) => wide.codebook_after(symbols)
  }
}

pub fn Model.new(settings: Settings, role: Role = :sender) -> Model<C> {
  var limits = settings.tree_limits()
  if role is :receiver { limits.tracked_leaves = first_symbol_leaf }
  Model {
    settings,
    tree: Tree<C>.new(limits),
    symbols: SymbolTable.new(settings.capacity),
    until_halving: settings.halving_period,
  }
}

fn Settings.tree_limits(self) -> Limits {
  leaves = @capacity + first_symbol_leaf

  // A period adds at most 2 for each symbol, if all of them are escaped, and a halving rounds up by
  // at most a half for each leaf. This is the total at which a halving takes off as much as that.
  total = u32(4 * @halving_period + leaves)

  // The crown is quicker while its ties are rare, and the chance of a tie at some weight grows with
  // the total over that weight's square. The factor was found by timing.
  crown_weight = (total / 2).isqrt() + 2

  leaf_numbers = symbols.leaf_limit(@capacity)
  Limits { leaves, leaf_numbers, tracked_leaves: leaf_numbers, total, crown_weight }
}

pub inline fn Model.leaf_of(self, symbol: u32) -> Leaf? { @symbols.leaf_of(symbol) }

// Guesses at each symbol's leaf, and starts to fetch what sending it will read.
pub inline fn Model.look_ahead(self, symbols: [u32], edit guesses: [Leaf]) {
  require guesses.size == symbols.size

  is_large = @tree.leaf_count > cached_leaves
  if is_large {
    for symbol in symbols { @symbols.prefetch(symbol) }
  }

  for index, symbol in symbols { guesses[index] = @symbols.guess(symbol) }
  if is_large { @tree.prefetch(guesses) }
}

// A guess may be wrong, or out of date. That only costs time.
pub inline fn Model.node_of(self, symbol: u32, guess: Leaf) -> Node? {
  node = @tree.node_of(guess)
  if guess >= first_symbol_leaf and @symbol_at(guess) == symbol and @tree.has_leaf_at(node, guess) {
    return node
  }

  @tree.node_of(try @leaf_of(symbol))
}

pub inline fn Model.symbol_at(self, leaf: Leaf) -> u32 {
  require leaf >= first_symbol_leaf

  @symbols.symbol_at(leaf)
}

// Counts the mark or the symbol at a node.
pub inline fn Model.record(edit self, node: Node) {
  // Every symbol keeps its leaf, even through a halving.
  claim identical(@symbols, old @symbols)
  claim never allocates

  @tree.increment(node)
  @age()
}

// Does the same, and returns the code that it had.
pub inline fn Model.send(edit self, node: Node) -> Code {
  claim identical(@symbols, old @symbols)
  claim never allocates

  code = @tree.send(node)
  @age()
  code
}

// Counts an escape, and adds the symbol that it announced.
pub fn Model.admit(edit self, symbol: u32) {
  proved require @leaf_of(symbol) is none
  claim if not (old @tree).is_full() { SymbolTable.remove never called }

  @tree.increment(@tree.node_of(escape_leaf))
  if @tree.is_full() {
    @replace_rarest(symbol)
  } else {
    @tree.add_leaf(@symbols.insert(symbol), proof_only(:symbol(symbol)))
  }

  @age()
}

// Drops the rarest symbol, and gives its place to a new one with 1 added to the count, as the
// Space-Saving algorithm does. A newcomer that started again from 1 would always be the next to go.
fn Model.replace_rarest(edit self, symbol: u32) {
  (leaf, node) = @tree.lightest_leaf(first_symbol_leaf) else panic("a full tree holds a symbol")
  @symbols.remove(leaf)
  @tree.renumber(node, @symbols.insert(symbol), proof_only(:symbol(symbol)))
  @tree.increment(node)
}

inline fn Model.age(edit self) {
  if @until_halving > 1 {
    @until_halving -= 1
  } else {
    @tree.halve()
    @until_halving = @settings.halving_period
  }
}

// Lists every leaf, in the order of their codes.
pub fn Model.codebook(self) -> List<Entry> {
  var entries = @tree.leaves().map(((leaf, node)) => @entry(leaf, node))
  entries.sort_by(entry => entry.code[..])
  entries
}

// This counts the symbols in a copy, which is only as large as the leaves in use.
fn Model.codebook_after(self, symbols: [u32]) -> List<Entry> {
  if symbols.is_empty() { return @codebook() }

  capacity = min(@settings.capacity, @tree.leaf_count + symbols.size)
  settings = Settings { ..@settings, capacity }
  total = u32(min(settings.tree_limits().total, @tree.total() + 2 * symbols.size))
  var table = SymbolTable.new(capacity)
  var numbers = List.filled(2 * @tree.leaf_count, escape_leaf)
  for (leaf, node) in @tree.leaves() {
    numbers[node] = if leaf < first_symbol_leaf { leaf } else { table.insert(@symbol_at(leaf)) }
  }

  tree = @tree.copy_for(Limits { ..settings.tree_limits(), total }, numbers, proof_only([]))
  var model = Model { settings, tree, symbols: table, until_halving: @until_halving }
  for symbol in symbols {
    if model.leaf_of(symbol) is some(leaf) {
      model.record(model.tree.node_of(leaf))
    } else {
      model.admit(symbol)
    }
  }

  model.codebook()
}

fn Model.entry(self, leaf: Leaf, node: Node) -> Entry {
  token: Token = match leaf {
    model.escape_leaf => :escape
    model.mark_leaf => :mark
    else => :symbol(@symbol_at(leaf))
  }

  code = @tree.code(node)
  Entry { token, count: @tree.weight(node), code: code.bits.to_radix(2, code.length) }
}
