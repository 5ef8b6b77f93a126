# Notes

## Rules that must always hold
1. I get back exactly the symbols that I sent, however the bytes were split on the way.
2. After every symbol, both ends hold identical trees.
3. After every symbol, the tree is an optimal prefix code for its current counts.
4. A symbol that was dropped for being rare can always be sent again, and decodes correctly.
5. The tree never outgrows its node array. A symbol only leaves when that's full, and no symbol that stays has a lower count.
6. An ordinary update takes time proportional to the code's length, however many symbols have the same count.
7. No bytes can crash the decoder, and a stream that was cut short is never taken for a whole one.

Those hold for checked streams too, except that a restart empties the tree. And in a checked stream:

8. Whatever is flipped, lost, repeated or reordered, each symbol that I get is the one sent at that position, and each one passed over is in exactly one gap. Only damage that passes the check is excepted.
9. A damaged block costs me nothing before it, and nothing from the next intact entry point on.
10. No choice of symbols can pass for a block. Whatever symbols I send, one flipped bit, or one run of zeroed or lost bytes inside one block, never gives me a wrong symbol, gap or end. There's no exception for chance.
11. A block adds at most 32 bytes and 1% to its coded symbols, and an entry point 16 bytes more.

And when I salvage a checked message:

12. The item at a position is the symbol that was sent there, or is marked as lost. Only damage that passes the check is excepted.
13. I get every symbol that a checked receiver would give me from the same bytes.

However I read a checked message:

14. Once a message's first block has been used, nothing from a different intact first block on is read as part of that message.

## Other rules
- Halving rounds up, so it never drops a symbol.
- A halving's time depends on the tree and its counts, and not on capacity that's unused. So does a restart's.
- A flush sends nothing if no symbol has been put since the last one.
- `decode` takes exactly one whole stream. It fails on one that stops at a flush, and on bytes after the end.
- A Decoder takes 2^59 bytes in one stream, and may panic after that.
- Once a Decoder has reported the end or damage, it reports the same at every later call.

In a checked stream:
- Rules 8, 10 and 12 give way where two streams with the same number and settings mix. That takes a first block that's lost or late, or two that are identical.
- A restart empties the tree when the next symbol comes, so until then a codebook lists the old tree. A receiver that has just reported a gap before that symbol lists the starting tree. The interval starts again at each restart, including one that was asked for.
- Closing a block counts nothing in the tree, so the halving period counts only symbols.
- Before its first entry point, a receiver lists the starting tree.
- A receiver refuses a capacity that's too large even if the first entry point is the end, and before it reports any gap. It hands back the bytes from that entry point on.
- If a block passes the check and its codes can't be read, the rest of it is lost, as a damaged block is.
- Reading a whole message skips noise and repeats before the end, as a receiver does. If another stream cuts it short, that's a missing end.
- A salvage has no item before position 0 or after the last one, which isn't the same as a lost item.
- A salvage's time and memory don't depend on how long its gaps are. They follow the bytes up to where it stops, whatever comes after. Those include the entry point that stopped it, which it has to check. If it skips an end on the way, it may pay for twice as many bytes, and read them again.
