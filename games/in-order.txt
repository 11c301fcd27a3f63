# The seven tetrominoes, always in the same order.
well 4 x 6
pieces IOTSZJL
deal cycle IOTSZJL
