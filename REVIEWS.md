# Reviews

## 2027-01-08, at fa091e1
I found one bug, and there are four gaps for the owner to decide on. Everything was tried from a program that imports the package.

### Bug: after a little damage, chosen symbols pass for a block
**Input.** Call `encode_checked` on these 14 symbols, with every setting at its default:

    5, 1141376004, 134744072, 269488144, 538984864, 2281717888, 2155905284,
    67047169, 67240450, 268778384, 681256540, 538984864, 4283782485, 0

That gives 131 bytes, which read back correctly. Now set `bytes[36]` and `bytes[37]` to 0. Or else drop `bytes[2..38]`, which has the same result.

**Right answer.** The only block with symbols is damaged, so a receiver should report a gap of 14 from position 0, and then the end. `decode_checked` should fail with that gap, and a salvage should give 14 lost items. Rule 10 in NOTES.md says that no choice of symbols can pass for a block, and README.md had that as proved.

**What it did.** `decode_checked` succeeded, and returned 669 fourteen times. A CheckedDecoder gave the same and `:end`, and so did `salvage_checked`, with none lost. 669 was never sent.

The symbols have to be picked on purpose, as by someone whose words or events are being sent, but the damage can be an accident. It's far likelier than the README's once in 2^32. I filled one block of a default message of about 78,000 symbols with such symbols, and zeroed 512 bytes at each place in that block:
- With symbols that spell an entry point, 50 of 3,713 places were misread. Two zeros at one such place made a salvage give 666 at position 5,000, where 33,948,314 was sent.
- With symbols that spell an end, 47 of 3,565 were. Two zeros at one such place made a salvage stop at `:end` with 4,096 items and none lost.

### For the owner to decide
1. **Two messages with the same number and settings get mixed, and the default number is 0.** This is the open question in NOTES.md, and it affects `decode_checked` too. Take `encode_checked` of 70,000 ones, cut it 10 bytes into its second entry point, and add `encode_checked` of 70,000 twos. `decode_checked` succeeds with 65,536 ones and 4,464 twos, and a salvage says that none are lost. With `[1, 2, 3]`, a flipped bit in its end, and then `[4, 5, 6]`, both return `[1, 2, 3]` and the second message vanishes.
2. **A checked stream decides how long its receiver works.** A receiver can limit the capacity, but takes any halving period. I sent `i % 65536` for 150,000 values of `i`, with 16-bit symbols, a period of 1 and a restart interval of 2^30. Salvaging those 417 KB took 108 s at the default `max_capacity`, against 46 ms with the default period. That matters if the bytes come from a stranger.
3. **A salvage doesn't say which stream it read, so a repeated block looks like another message.** With the ticket's stream 7 and then a stream 8, the README's loop finds three messages if Z is repeated, and the extra one has ten lost items. If A is repeated after stream 8's first block, it finds four, and stream 8 is split over two of them. A caller who matches messages by their order is then out of step, with nothing to show it.
4. **One message whose capacity is too large blocks those after it.** The failure has no `unread`, so the README's loop can only get past it by accepting that capacity.

### What else I tried, and found right
- About 2,900 streams of each kind against a model in Python, written from FORMAT.md and CHECKED.md. The bytes and codebooks matched, and each codebook cost what a fresh Huffman code does. They had 1 to 32 bits, capacities of 1 to 2^20, periods of 1 to 2^29, ties, colliding hashes, flushes and restarts.
- About 29,000 messages with flipped, cut, lost, repeated and swapped blocks, noise, and another stream after them. A receiver, `decode_checked` and a salvage each gave the answer that was worked out from the intact blocks.
- Fourteen shapes of 3 million symbols at six settings, up to the largest. Each came back in under 3 s. A stream of 1.2 billion symbols at the longest period came back too.
- 100 MB of zeros, false frame starts, overlong frames or repeats after a short message. A salvage took about 1 ms if the message had its end, and up to 2 s if it didn't. A waiting receiver was left holding at most 44 bytes.
- The README's three examples.

## 2027-01-08, at 23fb9a2
I found two more bugs, of which the second only costs memory and time. There are two more gaps for the owner to decide on. The code hasn't changed since the review above, so its findings stand. Everything was tried from programs that import the package.

### Bug: one flipped bit turns chosen symbols into wrong ones
**Input.** Call `encode_checked([2, 3, 3, 1, 659910886, 3707756981])`, with every setting at its default. That gives 97 bytes, which read back correctly. Now do `bytes[35] ^= 8`, which changes a 2 to 10.

**Right answer.** A receiver should report a gap of 6 from position 0, and then the end. `decode_checked` should fail with that gap, and a salvage should give 6 lost items. Rule 10 says that no choice of symbols can pass for a block, and a 32-bit check should catch any one flipped bit.

**What it did.** `decode_checked` succeeded with `[2, 67372043, 67372043, 4211584, 4211584, 4211584]`, so five of the six are wrong. A CheckedDecoder gave the same and `:end`, and so did `salvage_checked`, with none lost.

Only the last two symbols were picked, and a search took seconds to find them. `[5, 2, 2, 1, 3446915690, 1086521137]` with `bytes[42] ^= 2` is another such case, and gives `[5, 2, 2, 17280, 5, 5]`.

This breaks the same rule as the bug above, but it needs a test of its own: no byte is zeroed or lost, and the block keeps its real start and header. README.md only warns of two zeroed bytes or lost ones. A receiver that was written from CHECKED.md gives the same wrong symbols, so a mend may change the streams' bytes.

### Bug: a salvage's memory grows with the bytes that it hands back
**Input.** Call `encode_checked` on `i % 50_000` for 600,000 values of `i`, with the defaults, which gives 2.2 MB. Add 250,000,000 bytes of 1, and call `salvage_checked`.

**Right answer.** It should need about what the message alone does, which is under 20 MB. NOTES.md says that a salvage "doesn't copy the bytes that it hands back".

**What it did.** The items and `unread` were right, but the call took the program's peak from 250 MB to 499 MB. It depends on the sizes: a 1.6 MB message took 254 MB more when 250 MB followed it, 25 MB more when 300 MB did, and 5 MB more alone. A 100 KB message with 16 MB after it took 19 MB more.

The README's loop pays this for each message. On 170 messages of 750,000 words, 251 MB in all, it took 17 s, against 9 s when each was given just its own bytes. On 200 messages of 30,000 symbols with a restart interval of 1, it took 4.4 s against 1.2 s.

### For the owner to decide
1. **A shorter halving period can keep old habits for good.** README.md says that a shorter one forgets sooner, and gives only time as the reason to keep it long. I sent 50,000 symbols once each, and then four others in turn. After 3 million of those, each still took 4 bits with a period of 16,384 and 7 bits with 1,024. It took 2.25 with the default period, or without the 50,000. NOTES.md does say that halving never drops a symbol.
2. **Handing `unread()` to a new receiver takes quadratic time,** if many streams were pushed at once. With messages of 200 words, 8,000 of them took 0.8 s and 32,000 (24 MB) took 16 s. README.md offers those bytes "for a new receiver", and doesn't say to push them in small pieces.

### What else I tried, and found right
The first three were compared with a new model in Python, written from FORMAT.md and CHECKED.md.
- 20,000 forged streams whose checks were right, with bad codes, counts, kinds and settings, and positions up to 2^63. A receiver and a salvage matched the model, and so did the bytes that they handed back.
- 1,500 live checked streams, with takes, flushes, restarts and refused symbols in any order, delivered a byte at a time. The bytes matched, as did the sender's codebook after every call and the receiver's after every symbol.
- 10,000 plain streams with a flipped bit, a byte at a time, including the position in each `Damage`. A copy of either kind of receiver, made in mid-stream, carried on as the original did.
- Every single flipped bit, and every byte lost or set to 0 or 255, in seven repetitive checked messages whose symbols weren't picked to mislead. `decode_checked` refused all 53,679.
- Nine awkward shapes of 4 million symbols at three settings, such as two symbols that keep trading places at the top, and one symbol more than the capacity. None took over 300 ns a symbol at either end.
- The README's figures for reserved memory at eight settings, its bits for each symbol, both benchmarks and the demo.
- `stet release` of a program that imports the package, and of a JavaScript library that wraps it. That wrote the same bytes as native code for a checked message of 300,000 symbols.
