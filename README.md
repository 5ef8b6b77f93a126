# onepass
This package compresses streams of 32-bit symbols, such as word numbers or event codes, as they come. It's an adaptive Huffman coder: both ends start with the same tiny tree and repair it after every symbol, so nothing is counted in advance and no code table is sent. New symbols enter through an escape, counts are halved now and then so that old habits fade, and the rarest symbol leaves when the tree is full.

There are three ways to use it:
- Choose a **plain stream** if the bytes will arrive undamaged and both ends know the settings. It's the smallest, but it has no check, so damage or other settings can give wrong symbols with no failure.
- Choose a **checked stream** if bytes can be flipped, lost, repeated or reordered, or a receiver may join late. The receiver tells you which symbols it missed.
- Choose a **salvage** if you hold the bytes of a damaged checked message, and want what's left with each symbol at its position.

Run `stet add DIR local/onepass` in your program's folder, where DIR is this one. To try an example, save it there as example.stet and run `stet run example.stet`. In this folder, `stet run demo/main.stet` shows a tree learning.

## Plain streams
```stet
import local/onepass { Decoder, Encoder, Settings }

fn main() {
  // Both ends need the same settings.
  settings = Settings { symbol_bits: 10 }

  // A whole stream at once.
  bytes = onepass.encode([200, 200, 404, 200], settings)
  Console.print("{onepass.decode(bytes, settings)}")  // [200, 200, 404, 200]

  // Or as the symbols come.
  var sender = Encoder.new(settings), receiver = Decoder.new(settings)
  sender.put(200)
  sender.put(503)
  receiver.push(sender.flush())
  while receiver.next() is :symbol(status) { Console.print("{status}") }

  receiver.push(sender.finish())
  if receiver.next() is not :end { Console.print("The stream was cut short.") }
}
```

`put` fails if a symbol doesn't fit in `symbol_bits`. `flush` returns the bytes for every symbol so far, and costs a few bytes. `take_bytes` costs nothing, but may hold back the last few symbols.

`push` takes bytes that are split anywhere. `next` returns `:symbol(n)`, `:needs_input` or `:end`, or fails with `Damage`. After the end, `unread()` returns the bytes that followed. On either end, `codebook()` lists the tree's leaves with their counts and codes. FORMAT.md describes the bits.

| Setting | Default | Range | Meaning |
|-|-|-|-|
| `symbol_bits` | 32 | 1 to 32 | The bits in which a new symbol is spelled out. |
| `capacity` | 65,536 | 1 to 2^30 | The most symbols in the tree at once. The alphabet can be larger. |
| `halving_period` | 524,288 | 1 to 2^29 | The symbols and flushes between halvings. |

A number outside these ranges panics, so check one that comes from outside, as in `onepass.Capacity.of(n)`.

**A shorter halving period doesn't always forget sooner,** because no count falls below 1. After 50,000 symbols that were sent once each, four others in turn settle at 2.25 bits at the default period, 4 at 16,384 and 7 at 1,024. A halving also visits every node, so keep the period at several times the number of symbols in the tree.

**Spare capacity costs memory.** Each end reserves up to 51 bytes for each symbol of capacity, a byte for every 128 of the period, and about 80 KB more, or 2 to 3 MB by default. The calls for a whole message only reserve what it could need.

## Checked streams
A checked stream carries its own settings, and sends its symbols in blocks with a 32-bit check. Now and then the tree restarts, and the next block is an *entry point*, which needs no earlier bytes. So are the first block and the end. Damage costs the symbols from its block to the next intact entry point. CHECKED.md describes the bytes.

```stet
import local/onepass { CheckedDecoder, CheckedEncoder, Framing, Settings }

fn main() {
  // A whole stream at once.
  bytes = onepass.encode_checked([200, 200, 404, 200])
  Console.print("{onepass.decode_checked(bytes)}")  // [200, 200, 404, 200]

  // Or as the symbols come.
  var sender = CheckedEncoder.new(Settings { symbol_bits: 10 }, Framing { stream_number: 7 })
  sender.put(200)
  _ = sender.flush()  // These bytes are lost.
  sender.restart()
  sender.put(503)

  var receiver = CheckedDecoder.new()
  receiver.push(sender.finish())
  loop {
    match receiver.next() {
      :symbol(status) => Console.print("{status}")
      :gap(gap) => Console.print("Lost {gap.count} from position {gap.position}.")
      :needs_input | :cut_short => return Console.print("The stream was cut short.")
      :end => return
    }
  }
}
```

The two ends have the calls that plain ones do, and the sender also has `restart`. `take_bytes` returns the blocks that have closed, and a block closes when it's full, or at a `flush` or a `restart`.

`next` gives a symbol once its whole block has arrived. It returns `:cut_short` at an entry point with other `Settings` or `Framing`, or at a first block that differs from the one that it used. It fails with `CapacityTooLarge`, before it reserves any room, if the stream needs more than `max_capacity`. That's 65,536 unless you pass another to `CheckedDecoder.new`, `decode_checked` or `salvage_checked`. `decode_checked` also fails with a `Gap`, or with `WrongSize` for a missing end or bytes after it.

After a cut or a failure, `unread()` returns the bytes from that entry point on, for a new receiver. **Handing them over copies them,** which takes quadratic time if many streams were pushed at once. Push small pieces, or salvage the streams in turn.

| Framing | Default | Range | Meaning |
|-|-|-|-|
| `stream_number` | 0 | Any u32 | Tells this stream from others on its channel. |
| `block_size` | 4,096 | 1 to 65,536 | The most symbols in a block. Smaller ones arrive sooner. |
| `restart_interval` | 65,536 | 1 to 2^30 | The symbols between restarts. A shorter one loses less to damage, and takes more bytes. |

These limits hold for a salvage too:
- **A stranger's 400 KB can take minutes to read,** since a stream brings its own halving period, which may be very short.
- **Damage can pass the check by chance,** about once in 2^32 damaged blocks, and then give wrong symbols, gaps or ends. The check has no key, so it doesn't stop a forger.
- **That's far likelier if the symbols were picked for it,** since whoever picks them can pick the check. One flipped bit, or one run of zeroed or lost bytes inside one block, never misleads. Two such faults can, and so can a loss that spans blocks, or bytes that are swapped or overwritten.
- **Streams with the same number and settings can mix,** even after one fault, if either first block is lost or late, or the two are identical. A receiver then carries on with the second one's symbols. So give each stream on a channel its own number.

## Salvaging a message
`salvage_checked` gives an item for each position that a CheckedDecoder would report, as a symbol or in a gap.

```stet
import local/onepass { Framing }

fn main() {
  framing = Framing { stream_number: 7, block_size: 2, restart_interval: 4 }
  var bytes = onepass.encode_checked([10, 11, 12, 13, 14, 15], framing: framing)
  bytes[70] ^= 1  // This is in the second block.
  bytes.append(onepass.encode_checked([5], framing: Framing { stream_number: 8 }))

  var rest = bytes[..]
  while not rest.is_empty() {
    salvaged = onepass.salvage_checked(rest)
    number = salvaged.stream_number else break  // No entry point was left.
    items = salvaged.items

    // Stream 7 lost 2 of 6, and then stream 8 lost 0 of 1.
    Console.print("Stream {number} lost {items.lost_count()} of {items.size}.")
    match items.get(3) {
      some(:symbol(word)) => Console.print("Position 3 has {word}.")
      some(:lost) => Console.print("Position 3 is lost.")
      none => Console.print("There's no position 3.")
    }

    if salvaged.stop is not :end { Console.print("Its end is missing, so more may be lost.") }
    rest = salvaged.unread
  }
}
```

`stop` is `:end`, `:another_stream` or `:out_of_bytes`. `unread` borrows the bytes after the end, or those from the other stream on, and is empty if they ran out. Go by `stream_number` and not by the order of the results, since a repeated end or first block can look like one more message. A few bytes can give up to 2^63 - 1 lost items, so check `items.size` before you go through them all.

**A salvage that fails on a capacity hands back no bytes,** so that message blocks those after it unless you raise `max_capacity`. That's its only failure.

## Speed
Each end takes about 30 ns for an event code and 100 ns for a word, on one core. bench/README.md has the figures, and says how to measure them.

## What's proved, and what's only tested
The proofs hold for all settings. proved.stet and the claims on the public calls state them, and a first `stet prove` takes about six minutes, or one in a program that imports the package. `stet test --scripts` runs the tests.

For both kinds of stream, though at a checked receiver the first two need the same condition as its symbols do:
- **The tree is an optimal prefix code after every symbol.** This is proved.
- **The tree never has more than `capacity` symbols.** This is proved, and so is that, between restarts, one only leaves a full tree, and none that stays has a lower count. The newcomer takes over that count.
- **An ordinary update takes time in proportion to the code's length,** however many counts tie. The steps that count a known symbol are proved to be at most one for each bit and one more, with at most as many swaps. Their time is only tested, as are finding the leaf, mending the tables, and that unused capacity doesn't slow a halving or a restart.
- **No bytes make a call panic, and `next` and the calls for a whole message always return.** This is proved, unless a Decoder has had over 2^59 bytes or a checked sender 2^63 symbols. It assumes enough memory, and stack for two recursions of 24 levels. It covers the guards that `stet check -v` lists as unproved.
- **A sender refuses just the symbols that don't fit,** and a refusal changes nothing. This is proved.
- **A codebook shows the tree.** It's proved that each entry is a leaf with its count. That all are listed, in order and with the right codes, is only tested.
- **Updates don't allocate.** This is proved for finding, counting and dropping a symbol, and for halvings and restarts. It's only tested for adding a symbol, which may allocate in a copy of a Decoder. That a short message reserves little is only tested too.
- **The bytes are those of FORMAT.md and CHECKED.md.** A plain stream is proved to follow coder/format.stet, and a block's fields to be read as they were written, and only if its check is right. Agreement with the two pages is only tested, against simple coders that were written from them.

For a plain stream:
- **You get back exactly the symbols that you sent, and both ends hold the same tree.** This is proved for undamaged bytes and equal settings, however the bytes are split, and for symbols that had been dropped. It's also proved that a flush delivers every symbol so far, that `take_bytes` leaves at most 31 bits behind, and that `encode` writes what an unflushed Encoder does.
- **A stream that's cut short is never taken for a whole one.** This is proved, and so is that `decode` accepts nothing but one whole stream. The count of trailing bytes is only tested.
- **`Damage` means that no Encoder with those settings wrote the bytes.** This is proved. That bad padding or an escaped known symbol is reported, at the right bit and again at each call, is only tested.

For a checked stream:
- **Each position is reported once and in order,** as a symbol or in one gap. This is proved for any bytes.
- **Each symbol is the one that was sent at its position,** and leaves the tree that the sender had. This is proved if a CheckedDecoder took its settings and every block that it used from one CheckedEncoder, which can fail within the limits above. That `encode_checked` and `decode_checked` agree with those two is only tested.
- **A salvaged item is the symbol that was sent there, or is lost.** This is proved on the same condition, and `lost_count` is proved right. That a salvage gives every symbol that a receiver would, and the right stop, bytes and number, is only tested.
- **Symbols arrive, and damage costs nothing before its block or from the next intact entry point on.** This is only tested, even with no damage. It's proved that the search for blocks misses none that has fully arrived.
- **One fault in a block never misleads, whatever the symbols are.** It's proved that one changed byte, or one run of zeroed or lost bytes, never makes another block. That covers a block of up to 1 MiB with whole blocks or nothing on each side. That a sender's are smaller, and that a receiver then reports the right symbols, gap and end, is only tested.
- **A receiver stops at the end, at another stream or at too large a capacity.** This is only tested, as are the bytes that it hands back. So it's only tested that a cut stream isn't taken for a whole one, and that a different first block stops it. It's proved that its tree never passes `max_capacity`, and that once it has stopped, every later `next` has the same outcome.
- **A block adds at most 32 bytes and 1% to its coded symbols,** and an entry point 16 bytes more. This is proved.
- **Noise doesn't pile up.** A waiting receiver holds back less than 1 MiB, besides the first block that it used. Its memory is only tested.
- **A salvage's time and memory follow the bytes up to where it stops,** however long its gaps are and whatever comes after. This is only tested.
