# The classic stars and crosses, three by three, in a square frame.
turns 4

# An eighth of the middle star, and half of the one to its east.
ribbon (1 0, 1 0) (1 0, -1 1) (0 1, 0 0) (-1 2, -1 1) (-1 2, 1 0) (1 1, 1 0) (0 2, 0 1)
ribbon (0 2, 0 1) (-1 3, 1 0) (1 2, 1 0) (1 2, -1 1) (0 3, 0 0)

# Half of the star in the corner.
ribbon (-1 2, -1 2) (1 1, -1 2) (0 2, 0 1) (-1 3, -1 2) (1 2, -1 2) (1 2, 1 1) (0 3, 0 2)
ribbon (0 3, 0 2) (1 2, -1 3) (1 2, 1 2)

border (0 3, 0 0) (0 3, 0 3)
