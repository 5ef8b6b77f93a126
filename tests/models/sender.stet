// An encoder that follows FORMAT.md with no tricks, and shares no code with the package. Unlike
// decoder.stet, it's quick enough for millions of symbols.

import onepass { Entry, Settings, Token }

type Content = branch(Int) | leaf(Token)
type Node { weight: Int, content: Content }

pub type PlainSender {
  settings: Settings,
  nodes: List<Node> = [],
  places: Map<Content, Int> = Map(),
  tokens: Int = 0,
  pub readonly bytes: List<u8> = [],
  spare_bits: Int = 0,  // How much of the last byte is still free.
}

pub fn PlainSender.new(settings: Settings) -> PlainSender {
  var sender = PlainSender { settings }
  sender.push(Node { weight: 2, content: :branch(1) })
  sender.push(Node { weight: 1, content: :leaf(:escape) })
  sender.push(Node { weight: 1, content: :leaf(:mark) })
  sender
}

pub fn PlainSender.put(edit self, symbol: u32) {
  token = Token.symbol(symbol)
  if @places.has(:leaf(token)) {
    @write(@code(token))
  } else {
    @write(@code(:escape) + symbol.to_radix(2, @settings.symbol_bits))
    @count(:escape)
    @make_leaf(token)
  }

  @count(token)
  @age()
}

pub fn PlainSender.flush(edit self) {
  @write(@code(:mark) + "0")
  @spare_bits = 0
  @count(:mark)
  @age()
}

pub fn PlainSender.finish(edit self) { @write(@code(:mark) + "1") }

// This is for a checked stream, whose blocks end without a mark.
pub fn PlainSender.take_padded(edit self) -> List<u8> {
  @spare_bits = 0
  @bytes.take()
}

pub fn PlainSender.codebook(self) -> List<Entry> {
  var entries = List<Entry>()
  for node in @nodes {
    if node.content is :leaf(token) {
      entries.push(Entry { token, count: node.weight, code: @code(token) })
    }
  }

  entries.sorted_by(entry => entry.code[..])
}

pub fn PlainSender.has(self, token: Token) -> Bool { @places.has(:leaf(token)) }

// Follows the bits from the root to a leaf. Returns none if they run out first.
pub fn PlainSender.follow(self, edit bits: Deque<Int>) -> Token? {
  var at = 0
  loop {
    match @nodes[at].content {
      :branch(first_child) => at = first_child + (try bits.pop_front())
      :leaf(token) => return token
    }
  }
}

fn PlainSender.code(self, token: Token) -> Text {
  var at = @places[:leaf(token)], code = ""
  while at > 0 {
    code.insert(0, if at % 2 == 1 { "0" } else { "1" })
    at = @parent_of(at)
  }

  code
}

fn PlainSender.parent_of(self, at: Int) -> Int { @places[:branch(at - 1 + at % 2)] }

fn PlainSender.count(edit self, token: Token) {
  var at = @places[:leaf(token)]
  loop {
    node = @nodes[at]
    first = @nodes.partition_point(other => other.weight > node.weight)
    @set(at, copy @nodes[first])
    @set(first, Node { ..node, weight: node.weight + 1 })
    if first == 0 { return }
    at = @parent_of(first)
  }
}

fn PlainSender.make_leaf(edit self, token: Token) {
  size = @nodes.size
  if (size + 1) / 2 < @settings.capacity + 2 {
    last = @nodes[size - 1]
    @set(size - 1, Node { ..last, content: :branch(size) })
    @push(last)
    @push(Node { weight: 0, content: :leaf(token) })
  } else {
    at = @nodes.find_last_where(node => node.content is :leaf(:symbol(_))) else panic("it's full")
    @places.swap_remove(@nodes[at].content)
    @set(at, Node { weight: @nodes[at].weight, content: :leaf(token) })
  }
}

fn PlainSender.age(edit self) {
  @tokens += 1
  if @tokens % @settings.halving_period != 0 { return }

  var leaves = Deque<Node>(), branches = Deque<Node>()
  for node in reverse @nodes {
    if node.content is :leaf(_) {
      leaves.push_back(Node { ..node, weight: (node.weight + 1) / 2 })
    }
  }

  for at in reverse 0..@nodes.size {
    is_leaf_next =
      branches.is_empty() or (leaves.size > 0 and leaves[0].weight <= branches[0].weight)
    next = if is_leaf_next { leaves.pop_front() } else { branches.pop_front() }
    @set(at, next else panic("every place gets a node"))
    if at % 2 == 1 {
      [left, right] = @nodes[at..at + 2] else panic("that's two nodes")
      branches.push_back(Node { weight: left.weight + right.weight, content: :branch(at) })
    }
  }
}

fn PlainSender.push(edit self, node: Node) {
  @places[node.content] = @nodes.size
  @nodes.push(node)
}

fn PlainSender.set(edit self, at: Int, node: Node) {
  @places[node.content] = at
  @nodes[at] = node
}

fn PlainSender.write(edit self, digits: Str) {
  for digit in digits.bytes {
    if @spare_bits == 0 {
      @bytes.push(0)
      @spare_bits = 8
    }

    @spare_bits -= 1
    @bytes[@bytes.size - 1] |= (digit - '0') << @spare_bits
  }
}
