import ./exact
import ./helpers { Sketch, at, design_of, path }
import ./weave

fn leg_lengths(strap: Strap) -> Text {
  geometry.joined(strap.points).map(leg => "{leg.length()}").sorted().join(" ")
}

test "each side of a star's two squares gives one bent strap" {
  straps = weave.weave(design_of(:eightfold, path([(1, 0), (1, 1)]))).flat_map(cut)
  expect straps.size == 8 and Set.of(straps).size == 1
  expect leg_lengths(straps[0]) == "2-√2 √2"
}

test "an open ribbon is cut at each under, and not at an over" {
  stops = [
    Stop { point: at(0, 0), level: none },
    Stop { point: at(1, 0), level: :under },
    Stop { point: at(3, 0), level: :over },
    Stop { point: at(6, 0), level: none },
    Stop { point: at(6, 4), level: none },
  ]

  expect cut(Ribbon { stops, is_closed: false }).map(leg_lengths) == ["1", "4 5"]
}

test "a ring that crosses nothing is one loop" {
  [strap] =
    weave.weave(design_of(:fourfold, path([(1, 0), (1, 1)]))).flat_map(cut) else panic("one strap")
  expect strap.is_loop and leg_lengths(strap) == "2 2 2 2"
}

test "a ribbon's straps add up to its length, with a cut for each under" (sketch: Sketch) {
  ribbons = weave.weave(sketch.design())
  for ribbon in ribbons {
    straps = cut(ribbon)
    var total = exact.zero
    for strap in straps { total = total.plus(geometry.length_along(strap.points)) }
    expect total == geometry.length_along(ribbon.course())

    unders = ribbon.levels().count(level => level is :under)
    expect straps.size == if ribbon.is_closed { max(unders, 1) } else { unders + 1 }
  }
}
