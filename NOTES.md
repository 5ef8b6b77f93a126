# Notes

## Rules that must always hold
In a stream of either kind:

1. If the bytes are undamaged, I get back exactly the symbols that I sent, however they were split on the way. That includes a symbol that was dropped for being rare, which can always be sent again.
2. After every symbol, both ends hold identical trees.
3. After every symbol, the tree is an optimal prefix code for its current counts.
4. The tree never outgrows its node array. Apart from a restart, which empties the tree, a symbol only leaves when that's full, and no symbol that stays has a lower count.
5. An ordinary update takes time proportional to the code's length, however many symbols have the same count.
6. No bytes can crash a receiver, and a stream that was cut short is never taken for a whole one.

In a checked stream, whether I receive it or salvage it:

7. Whatever is flipped, lost, repeated or reordered, each symbol that I get is the one sent at that position. Each one passed over is in exactly one gap, which a salvage marks as lost. Only damage that passes the check is excepted, and streams that mix. Two streams can mix if they have the same number and settings, and either first block is lost or late, or the two are identical.
8. No choice of symbols can pass for a block. Whatever symbols I send, one flipped bit, or one run of zeroed or lost bytes inside one block, never gives me a wrong symbol, gap or end. There's no exception for chance, but there is for streams that mix, as in rule 7.
9. Once a message's first block has been used, nothing from a different intact first block on is read as part of that message.
10. A damaged block costs me nothing before it, and nothing from the next intact entry point on.
11. A salvage gives me every symbol that a receiver would give from the same bytes.
12. A block adds at most 32 bytes and 1% to its coded symbols, and an entry point 16 bytes more.

## Other rules
- Mending the tables for the heaviest nodes changes at most 16 bytes or one route for each bit sent, on average, while favorites climb through wide ties. If the top of the tree keeps flipping, that's up to about 1 KB for each symbol.
- When a Decoder needs more input or reports damage, the bits that it stopped at have changed nothing.
- A flush sends nothing if no symbol has been put since the last one.
- A stream that stops at a flush isn't whole, so `decode` fails on it.
- Once a Decoder has reported the end, it reports the same at every later call.

In a checked stream:
- A restart empties the tree when the next symbol comes, so until then a codebook lists the old tree. A receiver that has just reported a gap before that symbol lists the starting tree, and one that has reported a gap before the end still lists the old one. The interval starts again at each restart, including one that was asked for.
- Closing a block counts nothing in the tree, so the halving period counts only symbols.
- Before its first entry point, a receiver lists the starting tree.
- A receiver refuses a capacity that's too large even if the first entry point is the end, and before it reports any gap.
- If a block passes the check and its codes can't be read, the rest of it is lost, as a damaged block is.
- Reading a whole message skips noise and repeats before the end, as a receiver does, and fails on the first fault that it meets. If another stream cuts it short, that's a missing end.
- A salvage has no item before position 0 or after the last one, which isn't the same as a lost item. Its items don't borrow from the bytes.
- A salvage also pays for the entry point that stopped it, which it has to check. If it skips an end on the way, it may pay for twice as many bytes, and read them again.
