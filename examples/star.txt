# Two squares, woven into an eight-pointed star.
# The wedge has a part of one square's side, and the other square's corner.
ribbon (1 0, 0 0) (1 0, -1 1) (0 1, 0 0)
