import ./geometry { Segment }
import ./helpers { at, design_of, path }
import ./weave

pub fn refusal(symmetry: Symmetry, ribbons: [Segment]) -> BadJunction? {
  _ = weave.weave(design_of(symmetry, ribbons)) catch BadJunction(junction) { return junction }
  none
}

test "a ribbon that ends on another is refused there" {
  expect refusal(:fourfold, path([(2, 0), (2, 2)]) + path([(2, 1), (3, 1)]))
    == BadJunction { point: at(2, 1), directions: [0, 2, 6], fault: :arm_count }
}

test "four ribbons through one point are refused there" {
  expect refusal(:eightfold, path([(0, 0), (1, 0)]))
    == BadJunction { point: at(0, 0), directions: [0, 1, 2, 3, 4, 5, 6, 7], fault: :arm_count }
}

test "a ribbon that stops inside a piece is refused where it came in" {
  // A box beside the center, and a line on the axis that goes into it or through it.
  box = path([(4, 0), (4, 1), (6, 1), (6, 0)])
  expect refusal(:fourfold, box + path([(5, 0), (7, 0)]))
    == BadJunction { point: at(6, 0), directions: [0, 2, 4, 6], fault: :unpaired_end(at(5, 0)) }
  expect refusal(:fourfold, box + path([(3, 0), (7, 0)])) is none
}
