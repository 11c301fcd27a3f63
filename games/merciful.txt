# Without the last line, the dealer wins within 8 pieces. With it, the player survives.
well 4 x 6
pieces IOTSZJL
deal any
hold
mercy SZO above 3
