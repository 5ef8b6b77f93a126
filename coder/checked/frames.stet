// Wraps a block's body so that it can be found in any bytes, wherever a receiver starts to look.
//
// A frame starts with two zeros, and has no others. So nothing in a body looks like the start of a
// frame, even with one byte damaged, and a frame that was cut off can't hide the next one.

part faults, frames_proofs

const frame_start: [u8] = [0, 0]

// A body is cut into runs without zeros. Each follows a code, which is its size plus 1.
const max_run = 253
const end_code: u8 = 255

// A receiver gives up on a longer frame, so that noise can't pile up. A symbol takes at most 77
// bits, so a sender's frames stay below 640,000 bytes.
pub const max_frame_size = 1 << 20

pub fn framed(body: [u8]) -> List<u8> {
  claim is_frame_of(result, body)
  claim every at in 2..result.size { result[at] != 0 }
  claim result.size <= body.size + 4 + body.size / 253
  claim never panics
  claim terminates

  var frame = copy frame_start, at = 0
  loop {
    invariant 0 <= at <= body.size and is_scanned(frame, frame.size)
    invariant spread(frame[2..]) == body[..at] and 253 * (frame.size - 2) <= 254 * at
    invariant every done in 2..frame.size { frame[done] != 0 }
    decreases body.size - at

    spec earlier = frame[2..]
    run = body[at..].first_items(max_run)
    size = run.find_or_end(0)
    frame.push(u8(size + 1))
    frame.extend(run[..size])
    proof {
      added = [u8(size + 1)] + run[..size]
      prove first_run(added) == size + 1 and frame[2..] == earlier + added
      runs_join(earlier, added)
    }

    at += size
    if size == max_run { continue }
    if at == body.size { break }
    at += 1
  }

  spec runs = frame[2..]
  frame.push(end_code)
  prove frame[2..frame.size - 1] == runs
  frame
}

// Puts a body together again from its codes and runs.
fn joined(runs: [u8]) -> List<u8> {
  proved require are_runs(runs)
  claim result == body_of(runs)
  claim never panics
  claim terminates

  var body = List<u8>(), rest = runs
  while rest.first() is some(code) {
    invariant are_runs(rest) and body + spread(rest) == spread(runs)
    decreases rest.size

    body.extend(rest[1..code])
    if code <= max_run { body.push(0) }
    rest = rest[code..]
  }

  // No zero follows the last run.
  if body.last() == some(0) { body.pop() }
  body
}

// Finds the frames in bytes that arrive in pieces.
pub type Scanner {
  input: List<u8> = [],
  start: Size = 0,    // The bytes before this have been used or skipped.
  scanned: Size = 0,  // This many after it are a frame's start and whole runs.
}
  claim @start <= @input.size and @scanned < max_frame_size
  claim @scanned == 0 or is_scanned(@input[@start..], @scanned)

pub spec fn Scanner.has_frame(self) -> Bool { @scanned < @unread().size }

// The frame that `find_body` has just found.
pub spec fn Scanner.frame(self) -> [u8] { @unread()[..min(@scanned + 1, @unread().size)] }

pub fn Scanner.new() -> Scanner { Scanner {} }

pub fn Scanner.unread(self) -> [u8] { @input[@start..] }

pub fn Scanner.push(edit self, bytes: [u8]) {
  claim @unread() == (old self).unread() + bytes
  claim never panics

  // Waiting until half has been read keeps the moving of bytes linear in the stream's size.
  if 2 * @start >= @input.size {
    @input.remove_range(0, @start)
    @start = 0
  }

  @input.extend(bytes)
}

// Skips to the next whole frame, and returns its body. That frame is still unread.
pub fn Scanner.find_body(edit self) -> List<u8>? {
  // It skips no byte that could start a frame, whatever is still to come.
  claim @input == old @input and @start >= old @start
  claim start_no_frame(@input, old @start, @start)

  // It only waits for a frame that hasn't all arrived, and holds no more than one could have.
  claim if result is some(body) {
    @has_frame() and is_frame_of(@frame(), body)
  } else {
    @unread().size < max_frame_size and every frame: Frame {
      not frame.may_start(@unread()) or frame.bytes.size > @unread().size
    }
  }

  claim never panics
  claim terminates

  loop {
    invariant @input == old @input and old @start <= @start <= @input.size
    decreases (@input.size - @start, max_frame_size - @scanned)

    if @scanned == 0 and not @find_start() { return none }

    bytes = @input[@start..]
    rest = bytes[@scanned..]
    prove every frame: Frame {
      if frame.may_start(bytes) {
        size = frame.bytes.size
        @scanned == size - 1 or (@scanned < size and first_run(frame.bytes[@scanned..size - 1]) > 0)
      }
    } by {
      frames_go_on(frame, bytes, @scanned)
    }

    code = try rest.first()
    if code == end_code { return joined(bytes[frame_start.size..@scanned]) }
    if code == 0 or rest.first_items(code).has(0) or @scanned + code >= max_frame_size {
      @start += 1
      @scanned = 0
    } else if code <= rest.size {
      proof runs_join(bytes[2..@scanned], rest[..code])
      @scanned += code
    } else {
      return none
    }
  }
}

// Skips to the next two zeros, or else to the last byte, which could be the first of them.
fn Scanner.find_start(edit self) -> Bool {
  proved require @scanned == 0
  claim @input == old @input and @start >= old @start and start_no_frame(@input, old @start, @start)
  claim if result { @scanned == 2 } else { @unread().size <= 1 }
  claim never panics

  found = @unread().find_bytes(frame_start)
  next = if found is some(offset) { @start + offset } else { max(@start, @input.size - 1) }
  prove every at in @start..next { @input[at] != 0 or @input[at + 1] != 0 } by {
    prove not appears_at(@unread(), frame_start, at - @start)
  }

  @start = next
  if found is none { return false }
  @scanned = frame_start.size
  true
}

// Moves past the frame that `find_body` has just found.
pub fn Scanner.pass_frame(edit self) {
  proved require @has_frame()
  claim (old self).unread() == (old self).frame() + @unread()
  claim never panics

  @start += @scanned + 1
  @scanned = 0
}
