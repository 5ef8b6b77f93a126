# The format of a checked stream
A checked stream is a run of blocks. Each block has a body, which is sent in a frame. FORMAT.md describes the tree and a symbol's bits.

## A frame
| Bytes | Field |
|-:|-|
| 2 | The start: two zeros |
| 3 | The size: the number of bytes in the runs, 7 bits to a byte with the lowest first, and 128 added to each byte |
| Any | The runs |
| 1 | The sum: 1 more than the remainder when the bytes in the runs are added up and divided by 255 |
| 3 | The size again |
| 2 | The end: a zero and 255 |

A run is a code from 1 to 255, followed by one byte fewer than that code, none of which is zero. The size and the sum include the codes. The body is the runs' bytes, with a zero between each run and the next, unless the first of the two has the code 255. So the body `07 00 00 ff 09` has the frame `00 00 86 80 80 02 07 01 03 ff 09 17 86 80 80 00 ff`.

A sender makes each run as long as it can. One with the code 255 is always followed by another, even if that's empty.

To find a frame, look for two zeros, and take the bytes from there to the next zero and one more. If those aren't a frame with both sizes and the sum right, or would be more than 2^20 bytes, look again from their second byte.

Whoever picks the symbols can pick a body and its check, so a frame shows one fault without help from those. It has no zeros between its start and its end, so zeroed bytes can fake one of the two but not both, and the size at the other is then wrong. Lost bytes leave at least one size, which is wrong too, or else too little for a frame. A changed byte in the runs changes the sum, unless it's now zero.

## A body
Numbers are unsigned, with their lowest byte first.

| Bytes | Field |
|-:|-|
| 1 | The kind: 0 for a block that follows another, 1 for an entry point with symbols, and 2 for the end, which is an entry point too |
| 4 | The stream number |
| 8 | The position: how many symbols of the stream come before this block |
| 2 | The number of symbols in the block, less 1. The end has none, and has 0 here |
| 1 | Only in an entry point: `symbol_bits`, from 1 to 32 |
| 4 | Only in an entry point: `capacity`, from 1 to 2^30 |
| 4 | Only in an entry point: `halving_period`, from 1 to 2^29 |
| 2 | Only in an entry point: `block_size`, less 1 |
| 4 | Only in an entry point: `restart_interval`, from 1 to 2^30 |
| Any | The codes: each symbol's bits as in FORMAT.md, and zeros to the end of the byte |
| 4 | The check |

An entry point's first symbol meets the starting tree, with a whole period to go before a halving. Any other block carries on with the tree and the period as the one before it left them. The mark is never sent, so it keeps its count of 1, and only symbols count toward a halving.

The check is the CRC-32C of the bodies from the last entry point up to and including this one, each without its check. So an entry point's check covers only itself, and any other block's carries on from the check before it. CRC-32C has the reflected polynomial 0x82f63b78, and its register starts as all ones and is inverted at the end. For the text `123456789` it's 0xe3069283.

A block is intact if its frame is whole, its check is right, its kind and settings are in range, and its position plus its number of symbols is below 2^63.

## Receiving
Keep the position of the next symbol that you expect, which starts at 0. Take the frames in order, and follow the first row below that fits. Skip any that none fits.

| An intact block | What to do |
|-|-|
| The first entry point | If its capacity is more than you accept, fail. Otherwise keep its stream number and its five settings, and go on as below. |
| An entry point that differs in one of those six | Stop. The stream was cut short, and this frame belongs to another. |
| An entry point at position 0, once you've used one there | Skip it if its body is the same as that one's. Otherwise stop, as in the row above. |
| An entry point at or after the expected position | Report the symbols before it as a gap, if there are any. Then stop if it's the end, or else read its symbols with the starting tree. |
| Another block, with the same stream number, at the expected position, whose check carries on from the last block that you read | Read its symbols. |

Ignore any bits after a block's last symbol. If the codes run out before that, lead to the mark, or escape a symbol that's in the tree, then damage has passed the check. Keep the symbols so far, and wait for an entry point.
