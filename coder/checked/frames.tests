fn Scanner.bodies(edit self, bytes: [u8]) -> List<List<u8>> {
  var found = List<List<u8>>()
  @push(bytes)
  while @find_body() is some(body) {
    found.push(body)
    @pass_frame()
  }

  found
}

fn bodies_in(bytes: [u8], piece_size: Int) -> List<List<u8>> {
  var scanner = Scanner.new(), found = List<List<u8>>()
  for piece in bytes.chunks(piece_size) { found.append(scanner.bodies(piece)) }
  found
}

test "a frame's bytes" {
  expect framed([]) == [0, 0, 129, 128, 128, 1, 2, 129, 128, 128, 0, 255]
  expect framed([7, 0, 0, 255, 9])
    == [0, 0, 134, 128, 128, 2, 7, 1, 3, 255, 9, 23, 134, 128, 128, 0, 255]

  full = List.filled(254, u8(7))
  expect framed(full) == concat([[0, 0, 128, 130, 128, 255], full, [1, 250, 128, 130, 128, 0, 255]])
  expect framed(full + [0])
    == concat([[0, 0, 129, 130, 128, 255], full, [1, 1, 251, 129, 130, 128, 0, 255]])
}

test "runs of about the longest size come back" {
  run = List.filled(each(0, 253, 254, 255, 507, 508, 509), each(u8(1), 255))
  body = run + List.filled(each(0..3), u8(0)) + run.first_items(each(0, 1, 254))
  frame = framed(body)
  expect not frame[2..frame.size - 2].has(0) and frame.size <= body.size + 12 + body.size / 254
  expect bodies_in(frame, each(1, 1000)) == [body]
}

test "a run that's cut short isn't read, even if the sizes and the sum are right" {
  expect bodies_in([0, 0, 130, 128, 128, 2, 7, 10, 130, 128, 128, 0, 255], 1) == [[7]]
  expect bodies_in([0, 0, 130, 128, 128, 3, 7, 11, 130, 128, 128, 0, 255], 1).is_empty()
}

test "a frame is found at its last byte, whatever came before" (noise: List<u8>, body: List<u8>) {
  frame = framed(body)
  var scanner = Scanner.new()
  _ = scanner.bodies(noise + each(frame[..0], frame[..1], frame[..2], [0, 0, 254]))
  expect scanner.bodies(frame[..frame.size - 1]).is_empty()

  scanner.push([255, 1, 2])
  expect scanner.find_body() == body and scanner.unread() == frame + [1, 2]
}

test "a frame inside a body isn't found, wherever the scanner starts" (body: List<u8>) {
  inner = framed(body.first_items(20))
  outer = framed(inner + inner)
  for start in 1..outer.size { expect bodies_in(outer[start..], 7).is_empty() }
}

// The body holds as much of another frame as it can, and nothing here has a check to fall back on.
test "after any one fault, only the undamaged frames are found" (body: List<u8>) {
  inner = framed(body.first_items(5))
  frame = framed(body.last_items(5) + [1, 1] + inner.map(byte => max(byte, 1)) + each([], inner))
  (earlier, later) = (framed([1]), framed([2]))

  var damaged = List<List<u8>>()
  for from in 0..frame.size {
    for bit in 0..8 {
      damaged.push(frame[..from] + [frame[from] ^ (u8(1) << bit)] + frame[from + 1..])
    }

    for to in from + 1..=frame.size {
      damaged.push(frame[..from] + frame[to..])
      damaged.push(frame[..from] + List.filled(to - from, u8(0)) + frame[to..])
    }
  }

  for bytes in damaged {
    expect bytes == frame or bodies_in(earlier + bytes + later, 1000) == [[1], [2]]
  }
}

test "a frame that never ends doesn't pile up" {
  var scanner = Scanner.new()
  _ = scanner.bodies([0, 0])
  piece = List.filled(1 << 16, u8(254))
  for _ in 0..80 {
    expect scanner.bodies(piece).is_empty()
    expect scanner.input.size <= max_frame_size + piece.size
  }

  expect scanner.input.size <= piece.size + 1 and scanner.bodies(framed([5])) == [[5]]
}
