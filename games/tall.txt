# The seven tetrominoes in any order, in a taller well. This has 98 million states.
well 4 x 8
pieces IOTSZJL
deal any
