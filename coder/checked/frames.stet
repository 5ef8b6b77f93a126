// Wraps a block's body so that it can be found in any bytes, wherever a receiver starts to look.
//
// A frame starts with two zeros, and has no others. So nothing in a body looks like the start of a
// frame, even with one byte damaged, and a frame that was cut off can't hide the next one.

const frame_start: [u8] = [0, 0]

// A body is cut into runs without zeros. Each follows a code, which is its size plus 1.
const max_run = 253
const end_code: u8 = 255

// A receiver gives up on a longer frame, so that noise can't pile up.
pub const max_frame_size = 1 << 20

pub fn framed(body: [u8]) -> List<u8> {
  var frame = copy frame_start, at = 0
  loop {
    run = body[at..].first_items(max_run)
    size = run.find_or_end(0)
    frame.push(u8(size + 1))
    frame.extend(run[..size])
    at += size
    if size == max_run { continue }
    if at == body.size { break }
    at += 1
  }

  frame.push(end_code)
  frame
}

// Puts a body together again from its codes and runs.
fn joined(runs: [u8]) -> List<u8> {
  var body = List<u8>(), at = 0
  while at < runs.size {
    code = Int(runs[at])
    body.extend(runs[at + 1..at + code])
    at += code
    if code <= max_run and at < runs.size { body.push(0) }
  }

  body
}

// Finds the frames in bytes that arrive in pieces.
pub type Scanner {
  input: List<u8> = [],
  start: Size = 0,    // The bytes before this have been used or skipped.
  scanned: Size = 0,  // This many after it are a frame's start and whole runs.
}

pub fn Scanner.new() -> Scanner { Scanner {} }

pub fn Scanner.unread(self) -> [u8] { @input[@start..] }

pub fn Scanner.push(edit self, bytes: [u8]) {
  // Waiting until half has been read keeps the moving of bytes linear in the stream's size.
  if 2 * @start >= @input.size {
    @input.remove_range(0, @start)
    @start = 0
  }

  @input.extend(bytes)
}

// Skips to the next whole frame, and returns its body. That frame is still unread.
pub fn Scanner.find_body(edit self) -> List<u8>? {
  loop {
    if @scanned == 0 {
      @start += (@unread().find_bytes(frame_start) else {
        @start = max(@start, @input.size - 1)
        return none
      })

      @scanned = frame_start.size
    }

    rest = @unread()[@scanned..]
    code = try rest.first()
    if code == end_code { return joined(@unread()[frame_start.size..@scanned]) }
    if code == 0 or rest.first_items(code).has(0) or @scanned + code >= max_frame_size {
      @start += 1
      @scanned = 0
    } else if code <= rest.size {
      @scanned += code
    } else {
      return none
    }
  }
}

// Moves past the frame that `find_body` has just found.
pub fn Scanner.pass_frame(edit self) {
  @start += @scanned + 1
  @scanned = 0
}
