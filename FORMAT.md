# The stream's format
A stream is a run of tokens, packed from the highest bit of each byte. It has no header. coder/format.stet says all of this again for the proofs, so a change here needs one there. A checked stream has the same tree and the same bits for a symbol, and CHECKED.md has the rest of its format.

| Token | Bits |
|-|-|
| A symbol that's in the tree | Its code |
| Any other symbol | The escape's code, and the symbol in `symbol_bits` bits |
| A flush | The mark's code, a 0, and zeros to the end of the byte |
| The end | The mark's code, a 1, and zeros to the end of the byte |

## The tree
The nodes are in a list, heaviest first, with siblings side by side. The first of two siblings is reached by a 0. A leaf's weight is its count, and a branch weighs as much as its children. The list starts as the root, the escape and the mark, and those two have a count of 1.

To **count** a leaf, swap it with the first node of the same weight, and add 1 to it. Then do the same for its new parent, and so on up to the root. A node that's swapped keeps its children, which stay where they are in the list.

| After | Both ends |
|-|-|
| A symbol that's in the tree | Count its leaf. |
| A flush | Count the mark. |
| A new symbol, with fewer than `capacity` in the tree | Count the escape. Make the last node a branch, with two children at the end of the list: the leaf that was there, and the new symbol with a count of 0. Count the new symbol. |
| A new symbol, with the tree full | Count the escape. Give the last leaf that holds a symbol to the new symbol, and count it. |

After every `halving_period` tokens, each count is halved, rounding up, and the list is built again from its end. Keep the leaves in one queue, last first, and start with an empty queue of branches. Put the lighter of the two queues' heads in front of the new list, taking the leaf in a tie. After every second node, queue a branch over the two.
