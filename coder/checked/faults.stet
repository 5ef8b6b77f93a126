// The damage that a frame has to show, whatever its body is. This is only for the claims.

part of frames

// A byte can be changed to any other, which covers a flipped bit.
pub spec type Fault = changed(Int, u8) | zeroed(Int, Int) | lost(Int, Int)

// The fault is inside the frame, and turns it into `damaged`.
pub spec fn Fault.turns(self, frame: [u8], damaged: [u8]) -> Bool {
  damaged != frame and match self {
    :changed(at, byte) => 0 <= at < frame.size and damaged == frame.with_item_at(at, byte)
    :zeroed(from, to) => damaged.size == frame.size and every at in 0..frame.size {
      damaged[at] == if from <= at < to { 0 } else { frame[at] }
    }
    :lost(from, to) => 0 <= from <= to <= frame.size and damaged == frame[..from] + frame[to..]
  }
}

pub spec fn are_frames(frames: [Frame]) -> Bool {
  every frame in frames { is_frame(frame.bytes) }
}

pub spec fn bytes_of(frames: [Frame]) -> [u8] {
  last = frames.last() else return []
  bytes_of(frames[..frames.size - 1]) + last.bytes
}

pub spec fn has_frame_at(bytes: [u8], start: Int, end: Int) -> Bool {
  0 <= start <= end <= bytes.size and is_frame(bytes[start..end])
}

// What's left of a frame's start or its end has the wrong size beside it.
pub proof fn damaged_frames_hold_none(
  frame: [u8],
  fault: Fault,
  damaged: [u8],
  start: Int,
  end: Int,
) {
  require is_frame(frame), frame.size <= max_frame_size, fault.turns(frame, damaged)
  claim not has_frame_at(damaged, start, end)

  if has_frame_at(damaged, start, end) {
    found = damaged[start..end]

    // One fault can't fake both a start and an end, so one of the sizes is the real frame's.
    prove start == 0 or end == damaged.size

    // So the frame is as long as it was, which only leaves a changed byte for the sum to show.
    prove found.size == frame.size
    if fault is :changed(at, byte) and 5 <= at < frame.size - 6 {
      runs = frame[5..frame.size - 6]
      prove found[5..frame.size - 6] == runs.with_item_at(at - 5, byte)
    }
  }
}

// No frame reaches over the end or the start of a whole one, so each lies on one side.
pub proof fn frames_stay_apart(left: [u8], right: [u8], start: Int, end: Int) {
  require has_frame_at(left + right, start, end)
  require left.size == 0 or right.size == 0 or ends_as_frame(left) or right.starts_with([0, 0])
  claim if end <= left.size {
    has_frame_at(left, start, end) and left[start..end] == (left + right)[start..end]
  } else {
    has_frame_at(right, start - left.size, end - left.size)
      and right[start - left.size..end - left.size] == (left + right)[start..end]
  }

  // A frame that spanned the two would hold the last byte of `left`.
  found = (left + right)[start..end]
  if start < left.size < end { prove found[left.size - start - 1] == left[left.size - 1] }
}

pub spec fn ends_as_frame(bytes: [u8]) -> Bool {
  bytes.size >= 3 and bytes[bytes.size - 3] != 0 and bytes.ends_with([0, 255])
}

pub proof fn whole_frames_hold_no_others(frames: [Frame], start: Int, end: Int) {
  require are_frames(frames)
  decreases frames.size

  spec bytes = bytes_of(frames)
  claim bytes.size == 0 or (bytes.starts_with([0, 0]) and ends_as_frame(bytes))
  claim if has_frame_at(bytes, start, end) { frames.has(Frame { bytes: bytes[start..end] }) }

  if frames.last() is some(last) {
    earlier = frames[..frames.size - 1]
    whole_frames_hold_no_others(earlier, start, end)
  }
}
