import unix

// The most bytes that this process has held so far.
pub fn peak_memory() -> Int {
  :ok(_, _, peak) = Process.resource_usage() else panic("the system doesn't report its memory")
  peak
}
