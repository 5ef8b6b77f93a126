type ShortGap = Int where 1 <= it <= 4
type Step = symbol(u32) | gap(ShortGap)

test "items agree with a plain list" (steps: List<Step>) {
  var items = Items.new(), plain = List<Item>()
  for step in steps {
    match step {
      :symbol(symbol) => {
        items.add_symbol(symbol)
        plain.push(:symbol(symbol))
      }
      :gap(count) => {
        items.add_lost(count)
        plain.grow_by(count, :lost)
      }
    }
  }

  expect items.size == plain.size and items.lost_count() == plain.count(item => item is :lost)
  for position in -2..plain.size + 2 { expect items.get(position) == plain.get(position) }
}

test "items reach the last position that a stream can have" {
  last = Int.max_value() - 1
  var items = Items.new()
  items.add_symbol(1)
  items.add_lost(last - 1)
  items.add_symbol(2)

  expect items.size == last + 1 and items.lost_count() == last - 1
  expect items.get(0) == some(:symbol(1)) and items.get(last) == some(:symbol(2))
  expect items.get(each(1, 1 << 32, last - 1)) == some(:lost)
  expect items.get(each(Int.min_value(), last + 1)) is none
}
