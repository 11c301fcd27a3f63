# S and Z by turns. The dealer's strategy lists all 45 million states, in 3.4 GB.
well 6 x 8
pieces SZ
deal cycle SZ
