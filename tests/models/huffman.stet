// What it means to be an optimal prefix code, from the textbook. This uses nothing of the package.

// The fewest bits in which any prefix code can send each symbol as often as its count says.
pub fn least_cost(counts: [Int]) -> Int {
  var heap = Heap<Int>(), cost = 0
  for count in counts { heap.push(count, is_less) }
  while heap.pop(is_less) is some(a) and heap.pop(is_less) is some(b) {
    cost += a + b
    heap.push(a + b, is_less)
  }

  cost
}

fn is_less(a: Int, b: Int) -> Bool { a < b }

// Each row is a count and a code, which is written in 0s and 1s.
pub fn is_optimal_prefix_code(rows: [(Int, Text)]) -> Bool {
  codes = rows.map(row => row.1).sorted()
  for i in 1..codes.size {
    if codes[i].starts_with(codes[i - 1]) { return false }
  }

  rows.sum(((count, code)) => count * code.size) == least_cost(rows.map(row => row.0))
}

expect least_cost([45, 13, 12, 16, 9, 5]) == 224
expect is_optimal_prefix_code([(3, "0"), (1, "10"), (1, "11")])
expect not is_optimal_prefix_code([(1, "0"), (3, "10"), (1, "11")])
expect not is_optimal_prefix_code([(3, "1"), (1, "10"), (1, "00")])
