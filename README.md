# onepass
An adaptive Huffman coder for streams of 32-bit symbols, such as word numbers or event codes. Both ends start with the same tiny tree and repair it after every symbol, so nothing is counted in advance and no code table is sent. New symbols enter through an escape, counts are halved now and then so that old habits fade, and the rarest symbol leaves when the tree is full.

Add it to a program with `stet add DIR local/onepass`, where DIR is this folder.

```stet
import local/onepass { Decoder, Encoder, Settings }

fn main() {
  // Both ends need the same settings.
  settings = Settings { symbol_bits: 10 }

  // A whole stream at once.
  bytes = onepass.encode([200, 200, 404, 200], settings)
  Console.print("{onepass.decode(bytes, settings)}")  // [200, 200, 404, 200]

  // Or as the symbols come.
  var sender = Encoder.new(settings), receiver = Decoder.new(settings)
  sender.put(200)
  sender.put(503)
  receiver.push(sender.flush())
  while receiver.next() is :symbol(status) { Console.print("{status}") }

  receiver.push(sender.finish())
  if receiver.next() is not :end { Console.print("The stream was cut short.") }
}
```

| Call | What it does |
|-|-|
| `Encoder.put(symbol)` | Adds a symbol. It fails if that doesn't fit in `symbol_bits`. |
| `Encoder.take_bytes()` | Returns the bytes that are ready. The last few symbols may stay behind. |
| `Encoder.flush()` | Returns the bytes for every symbol so far, at the cost of a few bytes, or less if it's done often. |
| `Encoder.finish()` | Ends the stream, and returns the rest of it. |
| `Decoder.push(bytes)` | Adds bytes, which may be split anywhere. |
| `Decoder.next()` | Returns `:symbol(n)`, `:needs_input` or `:end`, or fails with `Damage`. |
| `Decoder.unread()` | After `:end`, returns the bytes that followed the stream. |
| `codebook()` | On either end, lists the tree's leaves with their counts and codes. |

| Setting | Default | Range | Meaning |
|-|-|-|-|
| `symbol_bits` | 32 | 1 to 32 | The bits in which a new symbol is spelled out. |
| `capacity` | 65,536 | 1 to 2^30 | The most symbols in the tree at once. The alphabet can be larger. |
| `halving_period` | 524,288 | 1 to 2^29 | The symbols and flushes between halvings. A shorter one forgets sooner. A halving visits every node, so keep this at several times the number of symbols in the tree. |

Building a `Settings` with a number outside these ranges panics, so check one that comes from outside, as in `onepass.Capacity.of(n)`.

Each end reserves its tables at the start: up to 51 bytes for each symbol of capacity, a byte for every 128 of the period, and about 80 KB more. By default that's 3 MB for an Encoder and 2.2 MB for a Decoder, of which a full tree touches about two thirds. `encode` and `decode` only reserve what their message could need, so use them for short messages.

Symbols are scattered over the tables, so a capacity far beyond what you need costs real memory. The two ends take about 580 MB for 50,000 words at a capacity of 2^30, against about 5 MB by default.

A stream has no header and no checksum. Damaged bytes or other settings can decode to wrong symbols with no failure, so add a checksum if your channel has none. In a trial on a 200-word message, about half of the single flipped bits went unnoticed. FORMAT.md describes the bits.

`stet run demo/main.stet` shows a tree learning, dropping a symbol and taking it back.

## Speed
These figures are for one core of a shared Intel Xeon, where times varied by up to half between runs. A large tree mostly waits for memory.

`stet build bench/load.stet -o tmp/load && tmp/load` times a busy sender and its receiver together, at the default settings. It peaks at 4 to 5 MB.

| Traffic | Both ends, for each symbol |
|-|-:|
| 50,000 words | 250 ns |
| A million words whose favorites drift | 390 ns |
| 256 event codes, flushed about every 100 | 80 ns |
| Whole messages of about 200 words | 210 ns |

`stet build bench/main.stet -o tmp/bench && tmp/bench` sends streams of 10 million symbols, and gives these figures for each symbol. The entropy is the least that any fixed code could take, before its table.

| Stream | Entropy | Bits | Encode | Decode |
|-|-:|-:|-:|-:|
| 256 event codes | 6.48 | 6.50 | 30 ns | 30 ns |
| 50,000 words | 11.24 | 11.32 | 80 ns | 95 ns |
| A million words, with room for 65,536 | 13.68 | 14.26 | 110 ns | 105 ns |
| The same, with room for all | 13.68 | 13.99 | 155 ns | 295 ns |
| 65,536 symbols in turn | 16.00 | 16.14 | 70 ns | 90 ns |
| No symbol twice | 23.25 | 25.00 | 130 ns | 105 ns |

An Encoder works on up to 64 symbols at a time, so most calls of `put` only queue theirs. That doesn't change what any call returns. Both ends also keep tables for the tree's heaviest nodes, at most 4,096 of them, and an update that reshapes those has to mend the tables.

## What's proved
These hold for all settings and all streams. coder/format.stet writes FORMAT.md out as a plain list of nodes, and the tuned code at both ends is proved to follow that. proved.stet, and the claims on `encode` and `decode`, state the rules on the real calls.
- **You get back exactly the symbols that you sent,** in whatever order the calls are made and however the bytes are split. That includes symbols that had been dropped. After a flush, the receiver has all that it needs for every symbol so far.
- **Both ends hold the same tree.** Once a receiver has read some of the stream, its tree is the one that the sender had at that point.
- **The tree is an optimal prefix code after every symbol.** No other prefix code would take fewer bits for its counts.
- **The tree never has more than `capacity` symbols.** One only leaves a full tree, to make room for a new one, and no symbol that stays has a lower count. The new one takes over that count, so a count can be more than the times that its symbol was sent. A symbol that has just been put is in the tree.
- **None of the calls above panics, whatever bytes the decoder is given,** so no count, code or node outgrows the room that's kept for it. There are two exceptions. A Decoder can panic once it has been given over 2^59 bytes, and the proof assumes that there's stack for two recursions through the tree's top 24 levels. Nor does it cover running out of memory.
- **A stream that's cut short is never taken for a whole one.** `decode` reports it as truncated, and accepts nothing but one whole stream. A Decoder only reports damage in bytes that no Encoder with its settings writes. `encode`, `decode` and `Decoder.next` always come to an end.
- **Counting a symbol that's in the tree takes at most one step for each bit of its code,** and one more, however many counts tie. A step counts one light node or up to ten heavy ones, and there are at most as many swaps to settle ties among the heavy ones. This doesn't cover new symbols or halvings, and the time that a step takes is only tested.
- `encode` writes the same bytes as an Encoder that's never flushed, and `decode` reads any whole stream that an Encoder writes.
- The encoder refuses a symbol exactly when it doesn't fit in `symbol_bits`, and a refusal changes nothing. `take_bytes` leaves at most 31 bits behind.
- Pushing bytes puts them after the unread ones, and loses none. When the decoder needs more input or reports damage, the token that it stopped at has changed nothing.
- Each entry of a codebook is a leaf of the tree, with its count.

The compiler also checks that updating the tree never allocates, and nor does finding or dropping a symbol.

The code still tests most of its indexes and sums as it runs, and `stet check -v` lists those as unproved guards, since it doesn't use long claims. It's the claims above that show that they never fail.

A first `stet prove` takes about five minutes on four cores. A program that imports the package proves a part of this again, which takes about a minute the first time.

## What's only tested
- That coder/format.stet says what FORMAT.md does. The bytes and the trees are those of a plain encoder that was written from FORMAT.md, on streams of up to 600,000 symbols. The decoder agrees with a plain one on good streams, flipped bits and noise, with small trees and large.
- That a codebook lists every leaf, in order, and spells its code correctly.
- That bad padding, or the escape of a known symbol, is reported as `Damage`. The proofs would also let a Decoder ask for more input there.
- The position in a `Damage`, that it's reported again at each later call, and the count in `trailing_bytes`.
- That `encode` and `decode` reserve little for a short message.
- That adding a symbol never allocates. In a copy of a Decoder it may, since a copy doesn't keep the spare room.
- The time that an update takes, which includes finding the symbol's leaf and mending the tables for the heaviest nodes. That mending changes at most 16 bytes or one route for each bit sent, on average, while favorites climb through wide ties. If the top of the tree keeps flipping, that's up to about 1 KB for each symbol. A stream stays fast when thousands of counts tie, and when the capacity or the period is far more than it uses.
