# The seven tetrominoes, in whatever order hurts most.
well 4 x 6
pieces IOTSZJL
deal any
