# S and Z by turns, in a well whose width is twice an odd number.
well 6 x 7
pieces SZ
deal cycle SZ
