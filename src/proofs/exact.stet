// Why the order of numbers is total.
part of exact

proof fn has_one_sign(a: Value) {
  claim (a.whole == 0 and a.root == 0) == (not a.is_positive() and not a.negated().is_positive())
  claim not (a.is_positive() and a.negated().is_positive())

  if a.root != 0 { root_two_is_irrational(a.whole.abs(), a.root.abs()) }
}

proof fn sum_is_positive(a: Value, b: Value) {
  claim if a.is_positive() and b.is_positive() { a.plus(b).is_positive() }

  sum = a.plus(b)
  has_one_sign(sum)
  no_zero_sum(a, b, sum.negated())
}

// Of three positive numbers, two owe their sign to the same part, and then so does their sum.
proof fn no_zero_sum(a: Value, b: Value, c: Value) {
  require a.plus(b).plus(c) == Value { whole: 0, root: 0 }
  claim not (a.is_positive() and b.is_positive() and c.is_positive())

  squares_of_sum(a, b)
  squares_of_sum(b, c)
  squares_of_sum(a, c)
}

// If the same part outweighs the other in two numbers, it does in their sum.
proof fn squares_of_sum(a: Value, b: Value) {
  spec sum = a.plus(b)
  claim if a.whole > 0
      and b.whole > 0
      and a.whole * a.whole > 2 * a.root * a.root
      and b.whole * b.whole > 2 * b.root * b.root {
    sum.whole * sum.whole > 2 * sum.root * sum.root
  } by {
    prove (a.whole * b.whole) * (a.whole * b.whole) > (2 * a.root * b.root) * (2 * a.root * b.root)
    prove a.whole * b.whole > 2 * a.root * b.root
  }

  claim if a.root > 0
      and b.root > 0
      and a.whole * a.whole < 2 * a.root * a.root
      and b.whole * b.whole < 2 * b.root * b.root {
    sum.whole * sum.whole < 2 * sum.root * sum.root
  } by {
    prove (a.whole * b.whole) * (a.whole * b.whole) < (2 * a.root * b.root) * (2 * a.root * b.root)
    prove a.whole * b.whole < 2 * a.root * b.root
  }
}
