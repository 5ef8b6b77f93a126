# Reviews

## 2027-01-08, at fa091e1
I found one bug, and there are four gaps for the owner to decide on. Everything was tried from a program that imports the package.

### Bug: after a little damage, chosen symbols pass for a block
**Input.** Call `encode_checked` on these 14 symbols, with every setting at its default:

    5, 1141376004, 134744072, 269488144, 538984864, 2281717888, 2155905284,
    67047169, 67240450, 268778384, 681256540, 538984864, 4283782485, 0

That gives 131 bytes, which read back correctly. Now set `bytes[36]` and `bytes[37]` to 0. Or else drop `bytes[2..38]`, which has the same result.

**Right answer.** The only block with symbols is damaged, so a receiver should report a gap of 14 from position 0, and then the end. `decode_checked` should fail with that gap, and a salvage should give 14 lost items. Rule 10 in NOTES.md says that no choice of symbols can pass for a block, and README.md had that as proved.

**What it did.** `decode_checked` succeeded, and returned 669 fourteen times. A CheckedDecoder gave the same and `:end`, and so did `salvage_checked`, with none lost. 669 was never sent.

The symbols have to be picked on purpose, as by someone whose words or events are being sent, but the damage can be an accident. It's far likelier than the README's once in 2^32. I filled one block of a default message of about 78,000 symbols with such symbols, and zeroed 512 bytes at each place in that block:
- With symbols that spell an entry point, 50 of 3,713 places were misread. Two zeros at one such place made a salvage give 666 at position 5,000, where 33,948,314 was sent.
- With symbols that spell an end, 47 of 3,565 were. Two zeros at one such place made a salvage stop at `:end` with 4,096 items and none lost.

### For the owner to decide
1. **Two messages with the same number and settings get mixed, and the default number is 0.** This is the open question in NOTES.md, and it affects `decode_checked` too. Take `encode_checked` of 70,000 ones, cut it 10 bytes into its second entry point, and add `encode_checked` of 70,000 twos. `decode_checked` succeeds with 65,536 ones and 4,464 twos, and a salvage says that none are lost. With `[1, 2, 3]`, a flipped bit in its end, and then `[4, 5, 6]`, both return `[1, 2, 3]` and the second message vanishes.
2. **A checked stream decides how long its receiver works.** A receiver can limit the capacity, but takes any halving period. I sent `i % 65536` for 150,000 values of `i`, with 16-bit symbols, a period of 1 and a restart interval of 2^30. Salvaging those 417 KB took 108 s at the default `max_capacity`, against 46 ms with the default period. That matters if the bytes come from a stranger.
3. **A salvage doesn't say which stream it read, so a repeated block looks like another message.** With the ticket's stream 7 and then a stream 8, the README's loop finds three messages if Z is repeated, and the extra one has ten lost items. If A is repeated after stream 8's first block, it finds four, and stream 8 is split over two of them. A caller who matches messages by their order is then out of step, with nothing to show it.
4. **One message whose capacity is too large blocks those after it.** The failure has no `unread`, so the README's loop can only get past it by accepting that capacity.

### What else I tried, and found right
- About 2,900 streams of each kind against a model in Python, written from FORMAT.md and CHECKED.md. The bytes and codebooks matched, and each codebook cost what a fresh Huffman code does. They had 1 to 32 bits, capacities of 1 to 2^20, periods of 1 to 2^29, ties, colliding hashes, flushes and restarts.
- About 29,000 messages with flipped, cut, lost, repeated and swapped blocks, noise, and another stream after them. A receiver, `decode_checked` and a salvage each gave the answer that was worked out from the intact blocks.
- Fourteen shapes of 3 million symbols at six settings, up to the largest. Each came back in under 3 s. A stream of 1.2 billion symbols at the longest period came back too.
- 100 MB of zeros, false frame starts, overlong frames or repeats after a short message. A salvage took about 1 ms if the message had its end, and up to 2 s if it didn't. A waiting receiver was left holding at most 44 bytes.
- The README's three examples.
