import ./helpers { at }

fn ribbon_of(levels: [Level], is_closed: Bool = false) -> Ribbon {
  Ribbon {
    stops: List.filled_by(levels.size, i => Stop { point: at(i, 0), level: levels[i] }),
    is_closed,
  }
}

test "the final check rejects each kind of wrong weave" {
  (up, down) = (ribbon_of([:over, :under]), ribbon_of([:under, :over]))
  expect is_woven([up, down])
  expect not is_woven([up]) and not is_woven([up, up]) and not is_woven([up, down, down])
  expect not is_woven([ribbon_of([:over, :over]), ribbon_of([:under, :under])])
  expect not is_woven([ribbon_of([:over], is_closed: true), ribbon_of([:under])])
}

test "the final check looks past bends, and around a closed ribbon" {
  bend = Stop { point: at(9, 9), level: none }
  [over, under] = ribbon_of([:over, :under]).stops else panic("two stops")
  expect alternates(Ribbon { stops: [bend, over, bend, under, bend], is_closed: true })
  expect not alternates(Ribbon { stops: [over, bend, over], is_closed: false })
  expect alternates(Ribbon { stops: [bend, over, under, over, bend], is_closed: false })
  expect not alternates(Ribbon { stops: [bend, over, under, over, bend], is_closed: true })
}
