import ./helpers { Stroke, at, is_near }

test "the images are where sines and cosines put them" (stroke: Stroke, symmetry: Symmetry) {
  line = stroke.segment()
  images = symmetry.images(line)
  expect images.size == if symmetry is :eightfold { 16 } else { 8 }
  for index, image in images {
    angle = F64(index / 2 * 720 / images.size).to_radians()
    for (before, after) in [(line.from, image.from), (line.to, image.to)] {
      x = before.x.to_float()
      y = before.y.to_float() * if index % 2 == 0 { 1.0 } else { -1.0 }
      expect is_near(after, x * angle.cos() - y * angle.sin(), x * angle.sin() + y * angle.cos())
    }
  }
}

test "each point has just one copy in the wedge" (stroke: Stroke, symmetry: Symmetry) {
  copies = symmetry.images(stroke.segment()).map(image => image.from)
  expect Set.of(copies.filter(point => symmetry.is_in_wedge(point))).size == 1
}

expect Symmetry.fourfold.is_in_wedge(at(2, 1)) and not Symmetry.eightfold.is_in_wedge(at(2, 1))
