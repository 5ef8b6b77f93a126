# onepass
An adaptive Huffman coder for large alphabets, as a Stet package. SPEC.md describes it, and NOTES.md lists its rules.
