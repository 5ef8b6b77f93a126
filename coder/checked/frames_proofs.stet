// The frames of CHECKED.md, for the claims.

part of frames

// The size of the run that starts these bytes, with its code, or else 0.
spec fn first_run(bytes: [u8]) -> Int {
  code = bytes.first() else return 0
  if code <= bytes.size { code } else { 0 }
}

spec fn are_runs(bytes: [u8]) -> Bool {
  decreases bytes.size

  size = first_run(bytes)
  bytes.size == 0 or (size > 0 and are_runs(bytes[size..]))
}

// The runs' bytes, with a zero after each run that isn't of the longest size.
spec fn spread(runs: [u8]) -> [u8] {
  decreases runs.size
  claim result.size <= runs.size

  size = first_run(runs)
  if size == 0 { return [] }
  runs[1..size] + (if size <= max_run { [0] } else { [] }) + spread(runs[size..])
}

spec fn body_of(runs: [u8]) -> [u8] {
  bytes = spread(runs)
  if bytes.last() == some(0) { bytes[..bytes.size - 1] } else { bytes }
}

pub spec fn is_frame_of(frame: [u8], body: [u8]) -> Bool {
  is_frame(frame) and body == body_of(frame[5..frame.size - 6])
}

spec fn is_frame(frame: [u8]) -> Bool {
  size = frame.size
  size >= 11
    and has_start(frame, size - 2)
    and is_size_at(frame, 2, size - 11)
    and are_runs(frame[5..size - 6])
    and frame[size - 6] == 1 + frame[5..size - 6].sum(byte => Int(byte)) % 255
    and is_size_at(frame, size - 5, size - 11)
    and frame[size - 2] == 0
    and frame[size - 1] == 255
}

// The bytes start with two zeros, and have no others among the first `size`.
spec fn has_start(bytes: [u8], size: Int) -> Bool {
  2 <= size <= bytes.size
    and bytes[0] == 0
    and bytes[1] == 0
    and every at in 2..size { bytes[at] != 0 }
}

spec fn is_size_at(bytes: [u8], at: Int, size: Int) -> Bool {
  0 <= at <= bytes.size - 3
    and bytes[at] == 128 + size % 128
    and bytes[at + 1] == 128 + size / 128 % 128
    and bytes[at + 2] == 128 + size / 16_384 % 128
}

// A list of any length, for a claim about every frame.
pub spec data Frame { bytes: List<u8> }

// These bytes are the start of the frame, or start with it, and it isn't too long to be read.
pub spec fn Frame.may_start(self, bytes: [u8]) -> Bool {
  is_frame(@bytes)
    and @bytes.size <= max_frame_size
    and every at in 0..min(@bytes.size, bytes.size) { @bytes[at] == bytes[at] }
}

// No frame starts between these positions, whatever bytes are still to come.
spec fn start_no_frame(bytes: [u8], from: Int, to: Int) -> Bool {
  0 <= from and to <= bytes.size and every frame: Frame {
    every at in from..to { not frame.may_start(bytes[at..]) }
  }
}

proof fn runs_join(a: [u8], b: [u8]) {
  require are_runs(a), are_runs(b)
  decreases a.size
  claim are_runs(a + b) and spread(a + b) == spread(a) + spread(b)

  if a.size > 0 {
    size = first_run(a)
    runs_join(a[size..], b)
  }
}
