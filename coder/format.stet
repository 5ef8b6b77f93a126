// FORMAT.md, written out for the claims to refer to. None of this is compiled.

import cursor/bits
import ./model { Settings, Token }

// Pair p is the siblings at positions 2p and 2p + 1.
pub spec type Content = branch(Int) | leaf(Token)

// The list of nodes. The root is at 1, and neither its weight nor position 0 means anything.
pub spec data PlainTree { contents: List<Content>, weights: List<Int> }

pub spec fn first_tree() -> PlainTree {
  PlainTree {
    contents: [:branch(0), :branch(1), :leaf(:escape), :leaf(:mark)],
    weights: [0, 0, 1, 1],
  }
}

pub spec fn PlainTree.size(self) -> Int { @contents.size }

// The position that has this content, or 0 if there's none.
pub spec fn place_of(contents: [Content], content: Content) -> Int {
  opaque

  claim result == 0 or (0 < result < contents.size and contents[result] == content)
  claim every at in 1..contents.size {
    if contents[at] == content { result >= at }
  }

  last = contents.last() else return 0
  if last == content { contents.size - 1 } else { place_of(contents[..contents.size - 1], content) }
}

pub spec fn branch_over(contents: [Content], pair: Int) -> Int {
  opaque

  claim result == place_of(contents, :branch(pair))

  place_of(contents, :branch(pair))
}

pub spec fn parent_of(contents: [Content], at: Int) -> Int { branch_over(contents, at / 2) }

// The contents make one binary tree, in which children come after their parent, and no token has
// two leaves.
pub spec fn is_tree(contents: [Content]) -> Bool {
  contents.size >= 4
    and contents.size % 2 == 0
    and contents[1] == :branch(1)
    and (every at in 1..contents.size { place_of(contents, contents[at]) == at })
    and (every at in 1..contents.size {
      if contents[at] is :branch(pair) { at < 2 * pair < contents.size }
    })
    and (every pair in 1..contents.size / 2 { branch_over(contents, pair) >= 1 })
}

pub spec fn is_heaviest_first(weights: [Int]) -> Bool {
  every later in 2..weights.size {
    every at in 2..later { weights[at] >= weights[later] }
  }
}

// Gallager's sibling property, in the middle of an update: the node at `next` is still to be
// counted, and so weighs 1 too little.
pub spec fn PlainTree.is_sound_but_for(self, next: Int) -> Bool {
  is_tree(@contents)
    and @weights.size == @size()
    and 1 <= next < @size()
    and is_heaviest_first(@weights)
    and (every at in 2..@size() {
      @weights[at] >= if at == next == @size() - 1 { 0 } else { 1 }
    })
    and every at in 2..@size() {
      if @contents[at] is :branch(pair) {
        @weights[at] + Int(at == next) == @weights[2 * pair] + @weights[2 * pair + 1]
      }
    }
}

pub spec fn PlainTree.is_sound(self) -> Bool { @is_sound_but_for(1) }

pub spec fn PlainTree.total(self) -> Int {
  if @weights.size < 4 { 0 } else { @weights[2] + @weights[3] }
}

// The first node of the run of equal weights that this one is in.
pub spec fn first_of_weight(weights: [Int], at: Int) -> Int {
  require 2 <= at < weights.size
  claim 2 <= result <= at and weights[result] == weights[at]
  claim result == 2 or weights[result - 1] != weights[at]

  if at > 2 and weights[at - 1] == weights[at] { first_of_weight(weights, at - 1) } else { at }
}

pub spec fn PlainTree.swapped(self, a: Int, b: Int) -> PlainTree {
  require 0 <= a < @size(), 0 <= b < @size()

  PlainTree {
    ..self,
    contents: @contents.with_item_at(a, @contents[b]).with_item_at(b, @contents[a]),
  }
}

pub spec fn PlainTree.raised(self, at: Int) -> PlainTree {
  require 0 <= at < @weights.size

  PlainTree { ..self, weights: @weights.with_item_at(at, @weights[at] + 1) }
}

// Swaps a node with the first of its weight and adds 1 to it, and so on up to the root.
pub spec fn PlainTree.counted(self, at: Int) -> PlainTree {
  opaque

  decreases max(at, 0)

  if not (2 <= at < @size() == @weights.size) { return self }
  first = first_of_weight(@weights, at)
  next = @swapped(at, first).raised(first)
  parent = parent_of(next.contents, first)
  if parent < first { next.counted(parent) } else { next }
}

// A token's count, which is 0 if it has no leaf.
pub spec fn PlainTree.count_of(self, token: Token) -> Int {
  at = place_of(@contents, :leaf(token))
  if 0 < at < @weights.size { @weights[at] } else { 0 }
}

pub spec fn PlainTree.has(self, token: Token) -> Bool { place_of(@contents, :leaf(token)) > 0 }

// Makes the last node a branch over the leaf that was there, and a new one with a count of 0.
pub spec fn PlainTree.split(self, token: Token) -> PlainTree {
  last = @size() - 1
  if last < 0 or @weights.size != @size() { return self }
  PlainTree {
    contents: @contents.with_item_at(last, :branch(@size() / 2)) + [@contents[last], :leaf(token)],
    weights: @weights + [@weights[last], 0],
  }
}

// The last position that holds a symbol, or 0 if there's none.
pub spec fn last_symbol(contents: [Content]) -> Int {
  opaque

  claim result == 0 or (0 < result < contents.size and contents[result] is :leaf(:symbol(_)))
  claim every at in result + 1..contents.size { contents[at] is not :leaf(:symbol(_)) }

  last = contents.last() else return 0
  if last is :leaf(:symbol(_)) {
    contents.size - 1
  } else {
    last_symbol(contents[..contents.size - 1])
  }
}

pub spec fn PlainTree.with_node(self, at: Int, content: Content, weight: Int) -> PlainTree {
  if not (0 <= at < @size() == @weights.size) { return self }
  PlainTree {
    contents: @contents.with_item_at(at, content),
    weights: @weights.with_item_at(at, weight),
  }
}

pub spec fn PlainTree.weight(self, at: Int) -> Int {
  if 0 <= at < @weights.size { @weights[at] } else { 0 }
}

pub spec fn PlainTree.leaf_count(self) -> Int { @size() / 2 }

pub spec fn PlainTree.after_counting(self, token: Token) -> PlainTree {
  @counted(place_of(@contents, :leaf(token)))
}

// What follows the escape of a new symbol.
pub spec fn PlainTree.after_admitting(self, token: Token, capacity: Int) -> PlainTree {
  if @leaf_count() < capacity + 2 { return @split(token).counted(@size() + 1) }
  rarest = last_symbol(@contents)
  @with_node(rarest, :leaf(token), @weight(rarest)).counted(rarest)
}

// The leaves that are in front of a position, in their order, and with their counts halved.
pub spec fn PlainTree.halved_leaves(self, end: Int) -> PlainTree {
  claim result.weights.size == result.size() <= max(end - 2, 0)

  if end <= 2 or end > @size() { return PlainTree { contents: [], weights: [] } }
  before = @halved_leaves(end - 1)
  if @contents[end - 1] is :branch(_) { return before }
  PlainTree {
    contents: before.contents + [@contents[end - 1]],
    weights: before.weights + [(@weight(end - 1) + 1) / 2],
  }
}

// Fills the positions from `at` down to 2. The first `waiting` leaves are still in their queue, and
// the other positions go to the branches over pairs 2 to `at - waiting`.
pub spec fn PlainTree.merged(self, leaves: PlainTree, waiting: Int, at: Int) -> PlainTree {
  opaque

  decreases max(at, 0)

  if at < 2 or not (0 <= waiting <= leaves.size()) { return self }
  pair = at - waiting
  pair_weight = @weight(2 * pair) + @weight(2 * pair + 1)
  if waiting == 0 or (2 * pair > at and pair_weight < leaves.weight(waiting - 1)) {
    return @with_node(at, :branch(pair), pair_weight).merged(leaves, waiting, at - 1)
  }

  @with_node(at, leaves.contents[waiting - 1], leaves.weight(waiting - 1))
    .merged(leaves, waiting - 1, at - 1)
}

pub spec fn PlainTree.halved(self) -> PlainTree {
  @merged(@halved_leaves(@size()), @leaf_count(), @size() - 1)
}

// The path from the root to a position, with true for a 1.
pub spec fn code_of(contents: [Content], at: Int) -> [Bool] {
  decreases max(at, 0)

  parent = parent_of(contents, at)
  if at < 2 or parent >= at { [] } else { code_of(contents, parent) + [at % 2 == 1] }
}

// All that an end of a stream knows.
pub spec data State { tree: PlainTree, until_halving: Int }

pub spec fn first_state(settings: Settings) -> State {
  State { tree: first_tree(), until_halving: settings.halving_period }
}

// The tree after a symbol or a flush's mark, before any halving.
pub spec fn PlainTree.after(self, token: Token, capacity: Int) -> PlainTree {
  if @has(token) {
    @after_counting(token)
  } else {
    @after_counting(:escape).after_admitting(token, capacity)
  }
}

pub spec fn State.aged(self, halving_period: Int) -> State {
  if @until_halving > 1 { return State { ..self, until_halving: @until_halving - 1 } }
  State { tree: @tree.halved(), until_halving: halving_period }
}

pub spec fn State.after(self, token: Token, settings: Settings) -> State {
  State { ..self, tree: @tree.after(token, settings.capacity) }.aged(settings.halving_period)
}

pub spec fn PlainTree.can_send(self, capacity: Int) -> Bool {
  @is_sound() and @has(:escape) and @has(:mark) and @leaf_count() <= capacity + 2
}

// A token adds at most 2 to the total, and a halving takes off as much as a period can add.
pub spec fn State.is_sound(self, settings: Settings) -> Bool {
  @tree.can_send(settings.capacity)
    and 1 <= @until_halving <= settings.halving_period
    and @tree.total() + 2 * @until_halving <= 4 * settings.halving_period + @tree.leaf_count()
}

// The number that some bits spell, with the first of them highest.
pub spec fn value_of(code: [Bool]) -> Int {
  claim 0 <= result < 1 << code.size

  last = code.last() else return 0
  2 * value_of(code[..code.size - 1]) + Int(last)
}

pub spec fn State.after_all(self, symbols: [u32], settings: Settings) -> State {
  last = symbols.last() else return self
  @after_all(symbols[..symbols.size - 1], settings).after(:symbol(last), settings)
}

// What a stream is made of.
pub spec type Event = symbol(u32) | flush | end

// A list of any length, for a claim about every stream.
pub spec data Stream { events: List<Event> }

pub spec fn Event.token(self) -> Token {
  if self is :symbol(symbol) { :symbol(symbol) } else { :mark }
}

pub spec fn Event.fits(self, settings: Settings) -> Bool {
  if self is :symbol(symbol) { symbol < 1 << settings.symbol_bits } else { true }
}

// A number's lowest bits, with the highest of them first.
pub spec fn spelled(number: u64, size: Int) -> [Bool] {
  opaque

  claim result.size == max(size, 0)
    and every i in 0..result.size { result[i] == has_bit(number, size - 1 - i) }

  range_list(0, size).map(i => has_bit(number, size - 1 - i))
}

// The bits of some bytes, starting from the highest of each.
pub spec fn unpacked(bytes: [u8]) -> [Bool] {
  opaque

  claim result.size == 8 * bytes.size
    and every i in 0..result.size { result[i] == (bits.bit_at(bytes, i) == 1) }

  range_list(0, 8 * bytes.size).map(i => bits.bit_at(bytes, i) == 1)
}

// The leaf whose code an event starts with.
pub spec fn PlainTree.leaf_for(self, event: Event) -> Token {
  if @has(event.token()) { event.token() } else { :escape }
}

// What follows that code, if it ends this many bits into the stream.
pub spec fn PlainTree.tail_for(self, event: Event, settings: Settings, offset: Int) -> [Bool] {
  if event is :symbol(symbol) {
    return if @has(:symbol(symbol)) { [] } else { spelled(symbol, settings.symbol_bits) }
  }

  [event is :end] + spelled(0, 7 - offset % 8)
}

pub spec fn PlainTree.code_for(self, token: Token) -> [Bool] {
  code_of(@contents, place_of(@contents, :leaf(token)))
}

// An event's bits, if it starts this many bits into the stream.
pub spec fn PlainTree.bits_for(self, event: Event, settings: Settings, offset: Int) -> [Bool] {
  code = @code_for(@leaf_for(event))
  code + @tail_for(event, settings, offset + code.size)
}

pub spec fn state_after(events: [Event], settings: Settings) -> State {
  opaque

  last = events.last() else return first_state(settings)
  before = state_after(events[..events.size - 1], settings)
  if last is :end { before } else { before.after(last.token(), settings) }
}

pub spec fn stream_of(events: [Event], settings: Settings) -> [Bool] {
  opaque

  last = events.last() else return []
  earlier = events[..events.size - 1]
  before = stream_of(earlier, settings)
  before + state_after(earlier, settings).tree.bits_for(last, settings, before.size % 8)
}

// Every symbol fits, and nothing follows the end.
pub spec fn are_sendable(events: [Event], settings: Settings) -> Bool {
  every at in 0..events.size {
    events[at].fits(settings) and (events[at] is not :end or at == events.size - 1)
  }
}

pub spec fn has_end(events: [Event]) -> Bool { events.size > 0 and events[events.size - 1] is :end }

pub spec fn symbols_of(events: [Event]) -> [u32] {
  last = events.last() else return []
  before = symbols_of(events[..events.size - 1])
  if last is :symbol(symbol) { before + [symbol] } else { before }
}

pub spec fn events_of(symbols: [u32]) -> [Event] {
  opaque

  claim result.size == symbols.size
    and every at in 0..symbols.size { result[at] == :symbol(symbols[at]) }

  symbols.map(symbol => Event.symbol(symbol))
}
