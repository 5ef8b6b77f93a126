// The frames of CHECKED.md, for the claims.

part of frames

// The size of the run that starts these bytes, with its code, or else 0.
spec fn first_run(bytes: [u8]) -> Int {
  code = bytes.first() else return 0
  if code < end_code and code <= bytes.size and not bytes[..code].has(0) { code } else { 0 }
}

spec fn are_runs(bytes: [u8]) -> Bool {
  decreases bytes.size

  size = first_run(bytes)
  bytes.size == 0 or (size > 0 and are_runs(bytes[size..]))
}

// The runs' bytes, with a zero after each run that isn't of the longest size.
spec fn spread(runs: [u8]) -> [u8] {
  decreases runs.size
  claim result.size <= runs.size

  size = first_run(runs)
  if size == 0 { return [] }
  runs[1..size] + (if size <= max_run { [0] } else { [] }) + spread(runs[size..])
}

spec fn body_of(runs: [u8]) -> [u8] {
  bytes = spread(runs)
  if bytes.last() == some(0) { bytes[..bytes.size - 1] } else { bytes }
}

pub spec fn is_frame_of(frame: [u8], body: [u8]) -> Bool {
  is_frame(frame) and body == body_of(frame[2..frame.size - 1])
}

spec fn is_frame(frame: [u8]) -> Bool {
  frame.size >= 3
    and frame[0] == 0
    and frame[1] == 0
    and frame[frame.size - 1] == end_code
    and are_runs(frame[2..frame.size - 1])
}

// A list of any length, for a claim about every frame.
pub spec data Frame { bytes: List<u8> }

// These bytes are the start of the frame, or start with it, and it isn't too long to be read.
pub spec fn Frame.may_start(self, bytes: [u8]) -> Bool {
  is_frame(@bytes)
    and @bytes.size <= max_frame_size
    and every at in 0..min(@bytes.size, bytes.size) { @bytes[at] == bytes[at] }
}

// No frame starts between these positions, whatever bytes are still to come.
spec fn start_no_frame(bytes: [u8], from: Int, to: Int) -> Bool {
  0 <= from and to <= bytes.size and every frame: Frame {
    every at in from..to { not frame.may_start(bytes[at..]) }
  }
}

proof fn runs_join(a: [u8], b: [u8]) {
  require are_runs(a), are_runs(b)
  decreases a.size
  claim are_runs(a + b) and spread(a + b) == spread(a) + spread(b)

  if a.size > 0 {
    size = first_run(a)
    runs_join(a[size..], b)
  }
}

// Runs can only be read in one way.
proof fn runs_agree(some_runs: [u8], all_runs: [u8]) {
  require are_runs(some_runs), are_runs(all_runs)
  require every at in 0..min(some_runs.size, all_runs.size + 1) {
    some_runs[at] == (all_runs + [end_code])[at]
  }

  decreases some_runs.size
  claim some_runs.size <= all_runs.size and are_runs(all_runs[some_runs.size..])

  if some_runs.size > 0 {
    size = first_run(some_runs)
    runs_agree(some_runs[size..], all_runs[size..])
  }
}

// The first `scanned` bytes are a frame's start and whole runs.
spec fn is_scanned(bytes: [u8], scanned: Int) -> Bool {
  2 <= scanned <= bytes.size and bytes[0] == 0 and bytes[1] == 0 and are_runs(bytes[2..scanned])
}

// What comes next in a frame is its end or a whole run.
proof fn frames_go_on(frame: Frame, bytes: [u8], scanned: Int) {
  require frame.may_start(bytes), is_scanned(bytes, scanned)

  spec size = frame.bytes.size
  claim scanned < size
  claim scanned == size - 1 or first_run(frame.bytes[scanned..size - 1]) > 0

  runs_agree(bytes[2..scanned], frame.bytes[2..size - 1])
}
