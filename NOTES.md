# Notes

## Open questions
SPEC.md leaves these open. Each answer is part of the stream's format, so changing one later changes the bytes.
- **What count does a symbol get when it pushes out a rare one?** Here it gets the rare one's count plus one. If it started at 1, it would be the next to leave, and a full tree would be slow to learn a new vocabulary.
- **Is the escape one of the "current counts"?** Here it is, and so is the mark that flushes or ends a stream. Each is counted as it's used, so the escape is cheap while new symbols are common.
- **How do the ends agree on their settings?** Here that's up to the caller. A stream has no header and no checksum, so other settings or damaged bytes can decode to wrong symbols with no failure.

## Rules that must always hold
1. I get back exactly the symbols that I sent, however the bytes were split on the way.
2. After every symbol, both ends hold identical trees.
3. After every symbol, the tree is an optimal prefix code for its current counts.
4. A symbol that was dropped for being rare can always be sent again, and decodes correctly.
5. The tree never outgrows its node array. A symbol only leaves when that's full, and no symbol that stays has a lower count.
6. An ordinary update takes time proportional to the code's length, however many symbols have the same count.
7. No bytes can crash the decoder, and a stream that was cut short is never taken for a whole one.

## Other rules
- Halving rounds up, so it never drops a symbol.
- A halving's time depends on the tree and its counts, and not on capacity that's unused.
- A flush sends nothing if no symbol has been put since the last one.
- `decode` takes exactly one whole stream. It fails on one that stops at a flush, and on bytes after the end.
- A Decoder takes 2^59 bytes in one stream, and may panic after that.
- Once a Decoder has reported the end or damage, it reports the same at every later call.
