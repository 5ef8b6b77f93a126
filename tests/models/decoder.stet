// A slow decoder that follows FORMAT.md word for word, and shares no code with the package.

import onepass { Settings }
import ./bits { bits_of, take_number }

type Content = branch(Int) | symbol(u32) | escape | mark
type Node { weight: Int, content: Content }
pub type Ending = end | cut | damaged

fn count(edit nodes: List<Node>, leaf: Content) {
  var content = leaf
  while nodes.find_where(node => node.content == content) is some(at) {
    first = nodes.find_where(node => node.weight == nodes[at].weight) else panic("it finds itself")
    nodes.swap(at, first)
    nodes[first].weight += 1
    if first == 0 { return }
    content = :branch(if first % 2 == 1 { first } else { first - 1 })
  }
}

fn add_symbol(edit nodes: List<Node>, symbol: u32, capacity: Int) {
  count(edit nodes, :escape)
  if nodes.count(node => node.content is :symbol(_)) < capacity {
    last = nodes[nodes.size - 1]
    nodes[nodes.size - 1].content = :branch(nodes.size)
    nodes.extend([last, Node { weight: 0, content: :symbol(symbol) }])
  } else {
    at = nodes.find_last_where(node => node.content is :symbol(_)) else panic("the tree is full")
    nodes[at].content = :symbol(symbol)
  }

  count(edit nodes, :symbol(symbol))
}

fn halved(nodes: [Node]) -> List<Node> {
  var leaves = List<Node>(), branches = List<Node>(), rebuilt = List<Node>()
  for node in reverse nodes {
    if node.content is not :branch(_) {
      leaves.push(Node { ..node, weight: (node.weight + 1) / 2 })
    }
  }

  while rebuilt.size < nodes.size {
    is_leaf_next =
      branches.is_empty() or (leaves.size > 0 and leaves[0].weight <= branches[0].weight)
    rebuilt.insert(0, if is_leaf_next { leaves.remove(0) } else { branches.remove(0) })
    if rebuilt.size % 2 == 0 {
      weight = rebuilt[0].weight + rebuilt[1].weight
      branches.push(Node { weight, content: :branch(nodes.size - rebuilt.size) })
    }
  }

  rebuilt
}

pub fn plain_decode(bytes: [u8], settings: Settings) -> (List<u32>, Ending) {
  var bits = bits_of(bytes), symbols = List<u32>(), tokens = 0
  var nodes: List<Node> = [
    Node { weight: 2, content: :branch(1) },
    Node { weight: 1, content: :escape },
    Node { weight: 1, content: :mark },
  ]

  loop {
    match nodes[find_leaf(nodes, edit bits) else return (symbols, :cut)].content {
      :symbol(symbol) => {
        symbols.push(symbol)
        count(edit nodes, :symbol(symbol))
      }
      :escape => {
        symbol = u32(take_number(edit bits, settings.symbol_bits) else return (symbols, :cut))
        if nodes.any(node => node.content == :symbol(symbol)) { return (symbols, :damaged) }
        symbols.push(symbol)
        add_symbol(edit nodes, symbol, settings.capacity)
      }
      else => {
        flag = take_number(edit bits, 1) else return (symbols, :cut)
        if take_number(edit bits, bits.size % 8) != 0 { return (symbols, :damaged) }
        if flag == 1 { return (symbols, :end) }
        count(edit nodes, :mark)
      }
    }

    tokens += 1
    if tokens % settings.halving_period == 0 { nodes = halved(nodes) }
  }
}

fn find_leaf(nodes: [Node], edit bits: Deque<Int>) -> Int? {
  var at = 0
  while nodes[at].content is :branch(first_child) { at = first_child + (try bits.pop_front()) }
  at
}
