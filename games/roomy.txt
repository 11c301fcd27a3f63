# The two pieces of three cells, in any order. The player survives, among 36 million states.
well 4 x 7
piece I ###
piece V #./##
deal any
