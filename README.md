# onepass
An adaptive Huffman coder for streams of 32-bit symbols, such as word numbers or event codes. Both ends start with the same tiny tree and repair it after every symbol, so nothing is counted in advance and no code table is sent. New symbols enter through an escape, counts are halved now and then so that old habits fade, and the rarest symbol leaves when the tree is full.

Add it to a program with `stet add DIR local/onepass`, where DIR is this folder.

```stet
import local/onepass { Decoder, Encoder, Settings }

fn main() {
  // Both ends need the same settings.
  settings = Settings { symbol_bits: 10 }

  // A whole stream at once.
  bytes = onepass.encode([200, 200, 404, 200], settings)
  Console.print("{onepass.decode(bytes, settings)}")  // [200, 200, 404, 200]

  // Or as the symbols come.
  var sender = Encoder.new(settings), receiver = Decoder.new(settings)
  sender.put(200)
  sender.put(503)
  receiver.push(sender.flush())
  while receiver.next() is :symbol(status) { Console.print("{status}") }

  receiver.push(sender.finish())
  if receiver.next() is not :end { Console.print("The stream was cut short.") }
}
```

| Call | What it does |
|-|-|
| `Encoder.put(symbol)` | Adds a symbol. It fails if that doesn't fit in `symbol_bits`. |
| `Encoder.take_bytes()` | Returns the bytes that are ready. The last few symbols may stay behind. |
| `Encoder.flush()` | Returns the bytes for every symbol so far, at the cost of a few bytes, or less if it's done often. |
| `Encoder.finish()` | Ends the stream, and returns the rest of it. |
| `Decoder.push(bytes)` | Adds bytes, which may be split anywhere. |
| `Decoder.next()` | Returns `:symbol(n)`, `:needs_input` or `:end`, or fails with `Damage`. |
| `Decoder.unread()` | After `:end`, returns the bytes that followed the stream. |
| `codebook()` | On either end, lists the tree's leaves with their counts and codes. |

| Setting | Default | Range | Meaning |
|-|-|-|-|
| `symbol_bits` | 32 | 1 to 32 | The bits in which a new symbol is spelled out. |
| `capacity` | 65,536 | 1 to 2^30 | The most symbols in the tree at once. The alphabet can be larger. |
| `halving_period` | 524,288 | 1 to 2^29 | The symbols and flushes between halvings. A shorter one forgets sooner. A halving visits every node, so keep this at several times the number of symbols in the tree. |

Building a `Settings` with a number outside these ranges panics, so check one that comes from outside, as in `onepass.Capacity.of(n)`.

Each end reserves its tables at the start: up to 51 bytes for each symbol of capacity, a byte for every 128 of the period, and about 80 KB more. By default that's 3 MB for an Encoder and 2.2 MB for a Decoder, of which a full tree touches about two thirds. `encode` and `decode` only reserve what their message could need, so use them for short messages.

Symbols are scattered over the tables, so a capacity far beyond what you need costs real memory. The two ends take about 580 MB for 50,000 words at a capacity of 2^30, against about 5 MB by default.

That kind of stream has no header and no checksum. Damaged bytes or other settings can decode to wrong symbols with no failure, so use a checked stream if your channel can damage them. In a trial on a 200-word message, about half of the single flipped bits went unnoticed. FORMAT.md describes the bits.

`stet run demo/main.stet` shows a tree learning, dropping a symbol and taking it back.

## Checked streams
A checked stream survives flipped, lost, repeated and reordered bytes, and carries its own settings, so a receiver can join it late. Symbols travel in blocks, each with a 32-bit check. Now and then the tree restarts, and the next block is an *entry point*, which needs no earlier bytes. So are the first block and the end. Damage costs the symbols from its block to the next intact entry point, and the receiver says which those were.

```stet
import local/onepass { CheckedDecoder, CheckedEncoder, Framing, Settings }

fn main() {
  // A whole stream at once.
  bytes = onepass.encode_checked([200, 200, 404, 200])
  Console.print("{onepass.decode_checked(bytes)}")  // [200, 200, 404, 200]

  // Or as the symbols come.
  var sender = CheckedEncoder.new(Settings { symbol_bits: 10 }, Framing { stream_number: 7 })
  sender.put(200)
  _ = sender.flush()  // These bytes are lost.
  sender.restart()
  sender.put(503)

  var receiver = CheckedDecoder.new()
  receiver.push(sender.finish())
  loop {
    match receiver.next() {
      :symbol(status) => Console.print("{status}")
      :gap(gap) => Console.print("Lost {gap.count} from position {gap.position}.")
      :needs_input | :cut_short => return Console.print("The stream was cut short.")
      :end => return
    }
  }
}
```

| Call | What it does |
|-|-|
| `CheckedEncoder.put(symbol)` | Adds a symbol, as an Encoder does. A block closes when it's full. |
| `CheckedEncoder.take_bytes()` | Returns the bytes of the blocks that have closed. |
| `CheckedEncoder.flush()` | Closes the open block, and returns the bytes for every symbol so far. |
| `CheckedEncoder.restart()` | Closes the open block, and makes the next one an entry point. |
| `CheckedEncoder.finish()` | Ends the stream, and returns the rest of it. |
| `CheckedDecoder.new(max_capacity)` | Makes a receiver for any stream with at most that capacity, which is 65,536 by default. |
| `CheckedDecoder.push(bytes)` | Adds bytes, which may be split anywhere. It keeps them until `next` has used or skipped them. |
| `CheckedDecoder.next()` | Returns `:symbol(n)` once its whole block has arrived, `:gap(gap)`, `:needs_input` or `:end`. It returns `:cut_short` at an entry point with another stream number, `Settings` or `Framing`, or at a first block that differs from the one that it used. It fails with `CapacityTooLarge`, which has the stream's settings, before it reserves any room. |
| `CheckedDecoder.unread()` | After `:end`, returns the bytes that followed the stream. After `:cut_short` or a failure, it returns those from that entry point on, for a new receiver. |
| `codebook()` | On either end, lists the tree's leaves with their counts and codes. |
| `decode_checked(bytes, max_capacity)` | Fails with a `Gap`, with `WrongSize` for a missing end or bytes after the end, or with `CapacityTooLarge`. |
| `salvage_checked(bytes, max_capacity)` | Returns what's left of a damaged message, as below. It only fails with `CapacityTooLarge`. |

After the end, a cut or a failure, every later call of `next` has the same outcome.

| Framing | Default | Range | Meaning |
|-|-|-|-|
| `stream_number` | 0 | Any u32 | Tells this stream from others on its channel. |
| `block_size` | 4,096 | 1 to 65,536 | The most symbols in a block. A smaller one gets them to the receiver sooner. |
| `restart_interval` | 65,536 | 1 to 2^30 | The symbols from one restart to the next. A shorter one loses less to damage, and spells out more new symbols. |

A block adds at most 32 bytes and 1% to its coded symbols, and an entry point 16 bytes more. Once `next` has asked for input, a receiver is holding back less than 1 MiB of bytes, whatever it was given. It also keeps the first block that it used. CHECKED.md describes the bytes.

Whatever the symbols are, one flipped bit, or one run of zeroed or lost bytes inside one block, never gives a wrong symbol, gap or end. That doesn't depend on the check, or on chance. It's about one stream, so the last limit below still applies.

There are three limits:
- **Other damage can pass the check by chance,** about once in 2^32 damaged blocks. It can then give wrong symbols, or a wrong gap or end. The check has no key, so it doesn't stop someone who alters the bytes on purpose.
- **Other damage is far likelier to mislead if the symbols were picked for it,** since whoever picks them can pick the check. Examples are two flipped bits in one block, two runs of zeroed or lost bytes, a loss that reaches from one block into another, bytes that swap places, and a run that's overwritten with anything but zeros.
- **Streams with the same number and settings can still mix if either first block is lost or late, or if those two are identical.** Once a receiver has used a block at position 0, a different one there stops it, as another stream's does. That's all that tells them apart. Without it, a receiver skips the second one's entry points until they reach its own position, and then carries on with that stream's symbols. So give each stream on a channel a number of its own.

### Salvaging a message
`salvage_checked` uses and skips the same blocks as a CheckedDecoder, and keeps the positions lined up. It gives an item for each position, from 0 to the last that a receiver would give or report in a gap.

```stet
import local/onepass { Framing }

fn main() {
  framing = Framing { stream_number: 7, block_size: 2, restart_interval: 4 }
  var bytes = onepass.encode_checked([10, 11, 12, 13, 14, 15], framing: framing)
  bytes[70] ^= 1  // This is in the second block.
  bytes.append(onepass.encode_checked([5], framing: Framing { stream_number: 8 }))

  var rest = bytes[..]
  while not rest.is_empty() {
    salvaged = onepass.salvage_checked(rest)
    number = salvaged.stream_number else break  // No entry point was left.
    items = salvaged.items

    // Stream 7 lost 2 of 6, and then stream 8 lost 0 of 1.
    Console.print("Stream {number} lost {items.lost_count()} of {items.size}.")
    match items.get(3) {
      some(:symbol(word)) => Console.print("Position 3 has {word}.")
      some(:lost) => Console.print("Position 3 is lost.")
      none => Console.print("There's no position 3.")
    }

    if salvaged.stop is not :end { Console.print("Its end is missing, so more may be lost.") }
    rest = salvaged.unread
  }
}
```

| In the result | What it is |
|-|-|
| `stream_number` | The number of the stream that it read, or none if it used no entry point. Go by this and not by the order of the results, since a repeated end or first block can look like one more message. |
| `items.size` | The number of items, including the lost ones. |
| `items.lost_count()` | How many of them are lost. |
| `items.get(position)` | `:symbol(n)` or `:lost`, or none if there's no such position. |
| `stop` | Why it stopped: `:end`, `:another_stream` at an entry point where a receiver says `:cut_short`, or `:out_of_bytes`. |
| `unread` | The bytes after the end, or those from the other stream's entry point on. It's empty if the bytes ran out. It borrows from `bytes`, and `items` doesn't. |

A salvage's time and memory follow the bytes up to where it stops, however long its gaps are and whatever comes after. A late join or a forged block can give a few bytes up to 2^63 - 1 items, so check `size` before you go through them all. The limits above hold here too, so number each message if you keep several together.

## Speed
These figures are for one core of a shared Intel Xeon, where times varied by up to half between runs. A large tree mostly waits for memory.

`stet build bench/load.stet -o tmp/load && tmp/load` times a busy sender and its receiver together, at the default settings. It peaks at 4 to 5 MB.

| Traffic | Both ends, for each symbol |
|-|-:|
| 50,000 words | 250 ns |
| A million words whose favorites drift | 390 ns |
| 256 event codes, flushed about every 100 | 80 ns |
| Whole messages of about 200 words | 210 ns |

`stet build bench/main.stet -o tmp/bench && tmp/bench` sends streams of 10 million symbols, and gives these figures for each symbol. The entropy is the least that any fixed code could take, before its table.

| Stream | Entropy | Bits | Encode | Decode |
|-|-:|-:|-:|-:|
| 256 event codes | 6.48 | 6.50 | 30 ns | 30 ns |
| 50,000 words | 11.24 | 11.32 | 80 ns | 95 ns |
| A million words, with room for 65,536 | 13.68 | 14.26 | 110 ns | 105 ns |
| The same, with room for all | 13.68 | 13.99 | 155 ns | 295 ns |
| 65,536 symbols in turn | 16.00 | 16.14 | 70 ns | 90 ns |
| No symbol twice | 23.25 | 25.00 | 130 ns | 105 ns |
| 256 event codes, checked | 6.48 | 6.71 | 55 ns | 60 ns |
| 50,000 words, checked | 11.24 | 11.91 | 85 ns | 110 ns |

An Encoder works on up to 64 symbols at a time, so most calls of `put` only queue theirs. That doesn't change what any call returns. Both ends also keep tables for the tree's heaviest nodes, at most 4,096 of them, and an update that reshapes those has to mend the tables.

## What's proved
The rules hold for all settings. proved.stet and the claims on the public calls state them, and coder/format.stet is the plain version of FORMAT.md that both ends are proved to follow.

For an Encoder and a Decoder, and for `encode` and `decode`:
- **You get back exactly the symbols that you sent,** if the bytes are undamaged and both ends have the same settings. That holds however the bytes are split, and for symbols that had been dropped. After a flush, the receiver has all that it needs for every symbol so far.
- **Both ends hold the same tree,** on the same conditions. The receiver's tree is the one that the sender had at that point in the stream.
- **The tree is an optimal prefix code after every symbol.** No other prefix code would take fewer bits for its counts.
- **The tree never has more than `capacity` symbols.** One only leaves a full tree, to make room for a new one, and no symbol that stays has a lower count. The new one takes over that count, so a count can be more than the times that its symbol was sent. A symbol that has just been put is in the tree.
- **A stream that's cut short is never taken for a whole one.** `decode` reports it as truncated, and accepts nothing but one whole stream. A Decoder only reports damage in bytes that no Encoder with its settings writes.
- **Counting a symbol that's in the tree takes steps in proportion to its code's length,** however many counts tie. It's at most one for each bit and one more, and at most as many swaps to settle ties. This leaves out new symbols and halvings, and the time that a step takes is only tested.
- `encode` writes the same bytes as an Encoder that's never flushed, and `decode` reads any whole stream that an Encoder writes.
- `take_bytes` leaves at most 31 bits behind, and `push` loses no bytes. When a Decoder needs more input or reports damage, the bits that it stopped at have changed nothing.

For checked streams, the proofs rule out wrong symbols. **That symbols arrive at all, even with no damage, is only tested.** So is where a stream ends.
- **A receiver never skips or repeats a position,** whatever bytes it's given. Each one up to where it stops comes in order, as a symbol or in one gap.
- **Each symbol that a CheckedDecoder gives is the one that was sent at its position,** on the condition below. The receiver then holds the tree that the sender had after that symbol, so the rules above on optimal codes and on dropping symbols hold for it.
- **Each salvaged item is the symbol that was sent at its position, or is lost,** on the condition below. `lost_count` is the number of items that `get` gives as lost.
- **One fault in a block never makes another block, whatever the symbols are.** The fault can be one changed byte, or one run of zeroed or lost bytes, in a block that has whole blocks or nothing on each side. The search for blocks then only finds the undamaged ones, with no help from the check. This is proved for a block of up to 1 MiB. That a sender's are smaller is only tested, and so is that a receiver then reports the right symbols, gap and end.
- The search for blocks misses none that has fully arrived. A block's fields and codes are read as they were written, and only if its check is right.
- A block adds at most 32 bytes and 1% to its coded symbols, and an entry point 16 bytes more.
- A receiver never makes a tree with more than `max_capacity` symbols, and once it has stopped, `next` changes nothing.

The condition is that the receiver took its settings and all the blocks that it used from one CheckedEncoder. That can fail with no warning, within the three limits above: when other damage passes the check, by chance or because the symbols were picked for it, or when two streams with the same number and settings mix. For a message from `encode_checked` or a call of `decode_checked`, it's only tested that they do what a CheckedEncoder and a CheckedDecoder would.

For both kinds:
- **No call panics, whatever bytes it's given,** unless a Decoder has had over 2^59 bytes or a checked sender 2^63 symbols. The proofs don't cover running out of memory, and they assume that there's stack for two recursions of 24 levels.
- `next` and the calls for a whole message always return, though not always soon. A checked stream brings its own halving period, and a very short one can make 400 KB take minutes.
- A sender refuses a symbol exactly when it doesn't fit in `symbol_bits`, and a refusal changes nothing.
- Each entry of a codebook is a leaf of the tree, with its count.
- Finding, counting or dropping a symbol never allocates, and nor does halving or restarting the tree.

The code still tests most of its indexes and sums as it runs, and `stet check -v` lists those as unproved guards, since it doesn't use long claims. It's the claims above that show that they never fail.

A first `stet prove` takes about six minutes on four cores. A program that imports the package proves a part of this again, which takes about a minute the first time.

## What's only tested
- That coder/format.stet says what FORMAT.md does. The bytes and the trees are those of a plain encoder that was written from FORMAT.md, on streams of up to 600,000 symbols. The decoder agrees with a plain one on good streams, flipped bits and noise, with small trees and large.
- That a codebook lists every leaf, in order, and spells its code correctly.
- That bad padding, or the escape of a known symbol, is reported as `Damage`. The proofs would also let a Decoder ask for more input there.
- The position in a `Damage`, that it's reported again at each later call, and the count in `trailing_bytes`.
- That `encode` and `decode` reserve little for a short message.
- That adding a symbol never allocates. In a copy of a Decoder it may, since a copy doesn't keep the spare room.
- The time that an update takes, which includes finding the symbol's leaf and mending the tables for the heaviest nodes. That mending changes at most 16 bytes or one route for each bit sent, on average, while favorites climb through wide ties. If the top of the tree keeps flipping, that's up to about 1 KB for each symbol. A stream stays fast when thousands of counts tie, and when the capacity or the period is far more than it uses.

For checked streams:
- That the sender's bytes are those of CHECKED.md, and that blocks close and restarts come when they should. They're compared with a plain sender that was written from that page, on streams of up to 300,000 symbols.
- That an undamaged stream arrives whole, and that a damaged block costs nothing before it, or from the next intact entry point on. The proofs would also let a receiver pass over a block that it has found. It agrees with a plain one on damaged streams, including damage whose checks were mended.
- When a receiver reports the end, a cut or a capacity that's too large, and which bytes it then hands back. So it's only tested that a stream that was cut short isn't taken for a whole one, and that a different first block stops it.
- That `encode_checked` writes what a CheckedEncoder does, that `decode_checked` returns the right symbols or failure, and that both reserve little for a short message.
- That noise doesn't pile up in memory, and that a restart's time doesn't depend on unused capacity.
- That a salvage gives every symbol that a CheckedDecoder would, and stops, fails and hands back bytes as that does, and that its stream number is right. The proofs would also let it mark a symbol as lost. The two are compared on damaged messages of up to a million words.
- That a salvage's time and memory don't grow with its gaps, or with the bytes after where it stops.
