// An adaptive Huffman coder for large alphabets, such as word numbers or event codes.

pub module
