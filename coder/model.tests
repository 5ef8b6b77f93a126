import sim
import ../tests/helpers/collisions { symbol_with_hash }
import ../tests/models/huffman { is_optimal_prefix_code }

fn Model.see(edit self, symbols: [u32]) {
  for symbol in symbols {
    if @leaf_of(symbol) is some(leaf) { @record(@tree.node_of(leaf)) } else { @admit(symbol) }
  }
}

fn Model.counts(self) -> Map<Token, Int> {
  Map.of(@codebook(), entry => (entry.token, entry.count))
}

test "the rarest symbol makes room, and the newcomer takes over its count" {
  var model = Model<Narrow>.new(Settings { capacity: 2 })
  model.see([7, 7, 7, 7, 8, 8, 9])
  counts = model.counts()
  expect counts[:symbol(7)] == 4 and counts[:symbol(9)] == 3 and not counts.has(:symbol(8))
  expect counts[:escape] == 4 and counts[:mark] == 1  // Both started at 1.
}

test "an old habit is forgotten" {
  var model = Model<Narrow>.new(Settings { capacity: 4, halving_period: 10 })
  model.see(List.filled(1000, u32(7)))
  model.see(List.filled(50, u32(8)))
  expect model.counts()[:symbol(7)] == 1 and model.counts()[:symbol(8)] == 10
}

test "a stream of nothing but escapes stays within the total that the tree was made for" {
  var model =
    Model<Narrow>.new(Settings { capacity: each(1, 5, 100), halving_period: each(1, 7, 20) })
  for symbol in 0..u32(300) {
    model.admit(symbol)
    expect model.counts().values().sum()
      <= 4 * model.settings.halving_period + model.settings.capacity + 2
  }
}

type Small = u32 where it < 8

test "the counts follow the rules, and the code is optimal for them" (symbols: List<Small>) {
  capacity = each(1, 3, 8)
  halving_period = each(1, 5, 1000)
  var model = Model<Narrow>.new(Settings { capacity, halving_period })
  var counts = Map<Token, Int>.of_pairs([(:escape, 1), (:mark, 1)])
  for index, symbol in symbols {
    model.see([symbol])
    actual = model.counts()
    token = Token.symbol(symbol)
    if not counts.has(token) {
      counts[:escape] += 1
      if counts.size == capacity + 2 {
        [dropped] = counts.keys().filter(key => not actual.has(key)) else panic("one has to leave")
        expect dropped is :symbol(_)
        expect counts.all((other, count) => other is not :symbol(_) or count >= counts[dropped])
        counts[token] = counts[dropped]
        counts.swap_remove(dropped)
      }
    }

    counts.increment(token)
    if (index + 1) % halving_period == 0 {
      for key in counts.keys() { counts[key] = (counts[key] + 1) / 2 }
    }

    expect actual == counts
    expect is_optimal_prefix_code(model.codebook().map(entry => (entry.count, entry.code)))
  }
}

test "the default settings get narrow cells, and a large tree or a long period gets wide ones" {
  expect AnyModel.new(Settings {}, :sender) is :narrow(_)
  expect AnyModel.new(Settings { capacity: 1 << 18 }, :sender) is :wide(_)
  expect AnyModel.new(Settings { capacity: 1, halving_period: 1 << 23 }, :sender) is :wide(_)
}

// test/large.stet sends a stream at these settings.
test "the largest settings that get narrow cells" {
  largest = Settings { capacity: 145_630, halving_period: 4_153_800 }
  expect largest.tree_limits().fit_narrow_cells()
  expect not Settings { capacity: 145_631, halving_period: 1 }.tree_limits().fit_narrow_cells()
  expect not Settings { ..largest, halving_period: 4_153_801 }.tree_limits().fit_narrow_cells()
}

test "the cells' width makes no difference" (symbols: List<Small>) {
  settings = Settings { capacity: 5, halving_period: 20 }
  var narrow = Model<Narrow>.new(settings), wide = Model<Wide>.new(settings)
  narrow.see(symbols)
  wide.see(symbols)
  expect narrow.codebook() == wide.codebook()
}

test "admitting symbols never allocates, even if they all overflow one bucket" {
  var model = Model<Narrow>.new(Settings { capacity: 100, halving_period: 70 })
  colliding = List.filled_by(300, hash => symbol_with_hash(u32(hash)))
  expect sim.bytes_allocated(() => model.see(colliding)) == 0
}

// With a shift of 0, the symbols all overflow one bucket.
test "after a restart, a model goes on as a new one does" (first: List<u8>, second: List<u8>) {
  settings = Settings { capacity: each(1, 5, 40), halving_period: each(3, 1000) }
  shift = each(0, 24)
  var restarted = Model<Narrow>.new(settings), fresh = Model<Narrow>.new(settings)
  for _ in 0..5 {
    restarted.see(first.map(hash => symbol_with_hash(u32(hash) << shift)))
  }

  restarted.restart()
  expect restarted.codebook() == fresh.codebook()

  symbols = (second + first).map(hash => symbol_with_hash(u32(hash) << shift))
  restarted.see(symbols)
  fresh.see(symbols)
  expect restarted.codebook() == fresh.codebook()
}
