# The seven tetrominoes from a bag. This has 29 million states.
well 4 x 6
pieces IOTSZJL
deal bag
