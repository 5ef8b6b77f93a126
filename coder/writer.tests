import cursor/bits

type Width = Int where 0 <= it <= 32
type Call = write(u32, Width) | commit | pad

test "it writes what the standard library does, and holds back the same bits" (calls: List<Call>) {
  var writer = Writer.new(), bytes = List<u8>(), word = u64(0), word_size = 0
  for call in calls.first_items(max_writes - 1) {
    match call {
      :write(number, width) => {
        value = u64(number) % (1 << width)
        writer.write(value, width)
        bits.append(edit bytes, edit word, edit word_size, value, width)
        continue
      }
      :commit => writer.commit()
      :pad => {
        writer.pad()
        bits.pad(edit bytes, edit word, edit word_size)
      }
    }

    expect writer.take_output() == bytes.take()
  }
}
