# A star with eight more around it, in an octagonal frame.
turns 8

# From the central star outward, to a corner of the frame.
ribbon (1 0, -1 1) (0 1, 0 0) (1 1, 1 0) (5 1, 1 0) (5 3, 1 2)

# The rest of an outer star, whose center is at x = 4+2√2.
ribbon (1 2, 3 -1) (4 1, 0 0) (3 2, -1 1) (3 2, 1 1) (3 3, 1 0) (5 3, 1 0)
ribbon (5 3, 1 0) (4 3, 0 0) (5 2, -1 1) (5 2, -1 3)

border (5 3, 0 0) (5 3, 1 2)
