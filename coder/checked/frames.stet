// Wraps a block's body so that it can be found in any bytes, wherever a receiver starts to look.
//
// Whoever picks the symbols can pick the body and its check, so a frame has to show a fault without
// help from those:
// - Its only zeros are those of its start and its end, and one fault can't fake both. Nor can a
//   frame that was cut off hide the next one.
// - Its size is at both ends, so whatever is left after zeroed or lost bytes has a wrong one.
// - Its sum covers the bytes as they're sent. The body's check doesn't, and one changed code can
//   move many of the body's zeros.

part faults, frames_proofs

const frame_start: [u8] = [0, 0]
const frame_end: [u8] = [0, 255]

// The start and the size come before the runs, and the sum, the size and the end after them.
const head_size = 5
const tail_size = 6

// A body is cut into runs without zeros. Each follows a code, which is its size plus 1.
const max_run = 254

// A receiver gives up on a longer frame, so that noise can't pile up. A symbol takes at most 77
// bits, so a sender's frames stay below 640,000 bytes.
pub const max_frame_size = 1 << 20

pub fn framed(body: [u8]) -> List<u8> {
  claim is_frame_of(result, body)
  claim result.size <= body.size + 12 + body.size / 254
  claim never panics
  claim terminates

  runs = cut_into_runs(body)
  size = size_field(runs)
  concat([frame_start, size, runs, [sum_field(runs)], size, frame_end])
}

// Returns the body, if the bytes are a frame.
fn unframed(bytes: [u8]) -> List<u8>? {
  proved require has_start(bytes, bytes.size - 2), bytes[bytes.size - 2] == 0
  claim if result is some(body) { is_frame_of(bytes, body) } else { not is_frame(bytes) }
  claim never panics
  claim terminates

  if bytes.size < head_size + tail_size or not bytes.ends_with(frame_end) { return none }

  runs_end = bytes.size - tail_size
  runs = bytes[head_size..runs_end]
  size = size_field(runs)
  if bytes[frame_start.size..head_size] != size
      or bytes[runs_end + 1..bytes.size - frame_end.size] != size
      or bytes[runs_end] != sum_field(runs) {
    return none
  }

  joined(runs)
}

// Seven bits to a byte, so that none is zero.
fn size_field(runs: [u8]) -> [u8; 3] {
  size = runs.size
  [u8(128 + size % 128), u8(128 + (size >> 7) % 128), u8(128 + (size >> 14) % 128)]
}

fn sum_field(runs: [u8]) -> u8 { u8(1 + runs.sum(byte => Int(byte)) % 255) }

fn cut_into_runs(body: [u8]) -> List<u8> {
  claim are_runs(result) and body_of(result) == body and not result.has(0)
  claim result.size <= body.size + 1 + body.size / 254
  claim never panics
  claim terminates

  var runs = List<u8>(), at = 0
  runs.reserve(body.size + 1 + body.size / max_run)
  loop {
    invariant spread(runs) == body[..at] and 254 * runs.size <= 255 * at
    decreases body.size - at

    spec earlier = runs
    run = body[at..].first_items(max_run)
    size = run.find_or_end(0)
    runs.push(u8(size + 1))
    runs.extend(run[..size])
    proof {
      added = [u8(size + 1)] + run[..size]
      runs_join(earlier, added)
    }

    at += size
    if size == max_run { continue }
    if at == body.size { return runs }
    at += 1
  }
}

// Puts a body together again from its codes and runs, unless the last run is cut short.
fn joined(runs: [u8]) -> List<u8>? {
  proved require not runs.has(0)
  claim if result is some(body) {
    are_runs(runs) and body == body_of(runs)
  } else {
    not are_runs(runs)
  }

  claim never panics
  claim terminates

  var body = List<u8>(), rest = runs
  body.reserve(runs.size)
  while rest.first() is some(code) {
    // The body so far and the runs that are left make up the whole.
    invariant body + spread(rest) == spread(runs)
    decreases rest.size

    body.extend(try rest.slice(1, code))
    if code <= max_run { body.push(0) }
    rest = rest[code..]
  }

  // No zero follows the last run.
  if body.last() == some(0) { body.pop() }
  body
}

// Finds the frames in bytes that arrive in pieces.
pub type Scanner {
  input: List<u8> = [],
  start: Size = 0,    // The bytes before this have been used or skipped.
  scanned: Size = 0,  // This many after it are a frame's start and then no zeros.
}
  claim @start <= @input.size and @scanned < max_frame_size
  claim @scanned == 0 or has_start(@input[@start..], @scanned)

pub spec fn Scanner.has_frame(self) -> Bool { @scanned + 2 <= @unread().size }

// The frame that `find_body` has just found.
pub spec fn Scanner.frame(self) -> [u8] { @unread()[..min(@scanned + 2, @unread().size)] }

pub fn Scanner.new() -> Scanner { Scanner {} }

pub fn Scanner.unread(self) -> [u8] { @input[@start..] }

pub fn Scanner.push(edit self, bytes: [u8]) {
  claim @unread() == (old self).unread() + bytes
  claim never panics

  // Waiting until half has been read keeps the moving of bytes linear in the stream's size.
  if 2 * @start >= @input.size {
    @input.remove_range(0, @start)
    @start = 0
  }

  @input.extend(bytes)
}

// Skips to the next whole frame, and returns its body. That frame is still unread.
pub fn Scanner.find_body(edit self) -> List<u8>? {
  // It skips no byte that could start a frame, whatever is still to come.
  claim @input == old @input and @start >= old @start
  claim start_no_frame(@input, old @start, @start)

  // It only waits for a frame that hasn't all arrived, and holds no more than one could have.
  claim if result is some(body) {
    @has_frame() and is_frame_of(@frame(), body)
  } else {
    @unread().size < max_frame_size and every frame: Frame {
      not frame.may_start(@unread()) or frame.bytes.size > @unread().size
    }
  }

  claim never panics
  claim terminates

  loop {
    decreases @input.size - @start

    if @scanned == 0 and not @find_start() { return none }

    // If this is a frame, the next zero is that of its end.
    bytes = @input[@start..]
    zero = @scanned + bytes[@scanned..].find_or_end(0)
    size = zero + frame_end.size
    if size <= max_frame_size {
      @scanned = zero
      if size > bytes.size { return none }
      if unframed(bytes[..size]) is some(body) { return body }
    }

    @start += 1
    @scanned = 0
  }
}

// Skips to the next two zeros, or else to the last byte, which could be the first of them.
fn Scanner.find_start(edit self) -> Bool {
  proved require @scanned == 0
  claim @input == old @input and @start >= old @start and start_no_frame(@input, old @start, @start)
  claim if result { @scanned == 2 } else { @unread().size <= 1 }
  claim never panics

  found = @unread().find_bytes(frame_start)
  next = if found is some(offset) { @start + offset } else { max(@start, @input.size - 1) }
  prove every at in @start..next { @input[at] != 0 or @input[at + 1] != 0 } by {
    prove not appears_at(@unread(), frame_start, at - @start)
  }

  @start = next
  if found is none { return false }

  // Only the last two of many zeros can start a frame, and a lost write can leave a great many.
  while @input.get(@start + 2) == some(0) {
    decreases @input.size - @start

    @start += 1
  }

  @scanned = frame_start.size
  true
}

// Moves past the frame that `find_body` has just found.
pub fn Scanner.pass_frame(edit self) {
  proved require @has_frame()
  claim (old self).unread() == (old self).frame() + @unread()
  claim never panics

  @start += @scanned + frame_end.size
  @scanned = 0
}
