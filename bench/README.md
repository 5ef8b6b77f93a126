# Speed
Run the commands below from the package's top folder. These figures are for one core of a shared Intel Xeon, where times varied by up to half between runs. A large tree mostly waits for memory.

`stet build bench/load.stet -o tmp/load && tmp/load` times a busy sender and its receiver together, at the default settings. It peaks at 4 to 5 MB.

| Traffic | Both ends, for each symbol |
|-|-:|
| 50,000 words | 250 ns |
| A million words whose favorites drift | 390 ns |
| 256 event codes, flushed about every 100 | 80 ns |
| Whole messages of about 200 words | 210 ns |

`stet build bench/main.stet -o tmp/bench && tmp/bench` sends streams of 10 million symbols, and gives these figures for each symbol. The entropy is the least that any fixed code could take, before its table.

| Stream | Entropy | Bits | Encode | Decode |
|-|-:|-:|-:|-:|
| 256 event codes | 6.48 | 6.50 | 30 ns | 30 ns |
| 50,000 words | 11.24 | 11.32 | 80 ns | 95 ns |
| A million words, with room for 65,536 | 13.68 | 14.26 | 110 ns | 105 ns |
| The same, with room for all | 13.68 | 13.99 | 155 ns | 295 ns |
| 65,536 symbols in turn | 16.00 | 16.14 | 70 ns | 90 ns |
| No symbol twice | 23.25 | 25.00 | 130 ns | 105 ns |
| 256 event codes, checked | 6.48 | 6.71 | 55 ns | 60 ns |
| 50,000 words, checked | 11.24 | 11.91 | 85 ns | 110 ns |

Symbols are scattered over the tables, so a capacity far beyond what you need costs real memory. The two ends take about 580 MB for 50,000 words at a capacity of 2^30, against about 5 MB by default.

A sender works on up to 64 symbols at a time, so most calls of `put` only queue theirs. That doesn't change what any call returns. Both ends also keep tables for the tree's heaviest nodes, at most 4,096 of them, and an update that reshapes those has to mend the tables.
