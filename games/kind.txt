# The seven tetrominoes from a bag, as real games deal them. The player survives, among 16 million states.
well 4 x 4
pieces IOTSZJL
deal bag
preview 2
hold
