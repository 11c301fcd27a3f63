# The two pieces of three cells, in any order.
well 3 x 4
piece I ###
piece V #./##
deal any
