test "the sign agrees with floats, where they're precise enough" (whole: i16, root: i16) {
  value = F64(whole) + F64(root) * F64(2).sqrt()
  expect Surd(whole, root).sign() == if value > 0.0 { 1 } else if value < 0.0 { -1 } else { 0 }
}

test "powers of √2 - 1 stay apart, long after floats would take them for zero" {
  var power = Surd(1, 0), approximate = 1.0
  for _ in 0..45 {
    next = power.times_root_two().minus(power)
    approximate *= F64(2).sqrt() - 1.0
    expect zero.is_below(next) and next.is_below(power) and next.times(-1).is_below(zero)
    expect (next.to_float() / approximate - 1.0).abs() < 1e-12
    power = next
  }
}

test "numbers print in lowest terms" {
  expect "{zero} {Surd(3, 0)} {Surd(0, 1)} {Surd(0, -2)}" == "0 3 √2 -2√2"
  expect "{Surd(1, 1)} {Surd(-3, -2)}" == "1+√2 -3-2√2"
  expect "{Surd(1, 0).half()} {Surd(0, -1).half()} {Surd(2, -1).half()}" == "1/2 -√2/2 (2-√2)/2"
  expect "{half_product(Surd(1, 0).half(), Surd(1, 1).half())}" == "(1+√2)/8"
  quarter = Surd(1, 0).half().half()
  expect "{quarter} {half_product(quarter, quarter)}" == "1/4 1/32"
}

test "decimals are the nearest thousandth" (whole: i16, root: i16) {
  value = (F64(whole) + F64(root) * F64(2).sqrt()) / 32.0
  expect (F64(Measure { whole, root }.thousandths()) - value * 1000.0).abs() <= 0.5
}

test "decimals keep their sign and all their digits" {
  expect Surd(1, -1).measure().decimal() == "-0.414"
  expect Measure { whole: 2, root: 0 }.decimal() == "0.063"
  expect Surd(-665857, 470832).measure().decimal() == "0.000"
  expect Surd(0, 1_000_000_000_000_000_000).measure().decimal() == "1414213562373095048.802"
}

test "an area's float is right even when its parts nearly cancel" {
  side = Surd(768398401, -543339720)
  expect (half_product(side, side).to_float() / side.to_float().powi(2) - 0.5).abs() < 1e-12
}

test "measures are in the same order as numbers, however large" (a: (i32, i32), b: (i32, i32)) {
  (first, second) = (Surd(a.0, a.1), Surd(b.0, b.1))
  factor = each(Surd(1, 0), Surd(1_000_000_000_000_000_000, -7), Surd(768398401, -543339720))
  expect half_product(first, factor).is_below(half_product(second, factor))
    == first.is_below(second)
}
