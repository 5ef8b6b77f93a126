// The damage that a frame has to show, whatever its body is. This is only for the claims.

part of frames

// A byte can be changed to any other, which covers a flipped bit.
pub spec type Fault = changed(Int, u8) | zeroed(Int, Int) | lost(Int, Int)

// The fault is inside the frame, and turns it into `damaged`.
pub spec fn Fault.turns(self, frame: [u8], damaged: [u8]) -> Bool {
  damaged != frame and match self {
    :changed(at, byte) => 0 <= at < frame.size and damaged == frame.with_item_at(at, byte)
    :zeroed(from, to) => damaged.size == frame.size and every at in 0..frame.size {
      damaged[at] == if from <= at < to { 0 } else { frame[at] }
    }
    :lost(from, to) => 0 <= from <= to <= frame.size and damaged == frame[..from] + frame[to..]
  }
}

pub spec fn are_frames(frames: [Frame]) -> Bool {
  every frame in frames { is_frame(frame.bytes) }
}

pub spec fn bytes_of(frames: [Frame]) -> [u8] {
  last = frames.last() else return []
  bytes_of(frames[..frames.size - 1]) + last.bytes
}

pub spec fn has_frame_at(bytes: [u8], start: Int, end: Int) -> Bool {
  0 <= start <= end <= bytes.size and is_frame(bytes[start..end])
}
