// Exact arithmetic on numbers of the form a + b√2.
part proofs/exact

import big

// The number (whole + root·√2) / 4. Diagonals cross at halves, which is also where a turn of 45°
// takes a whole number. A band's edge is half a width from its line, so the parts count quarters.
//
// Equal numbers have equal parts, so `==` is exact. Compare sizes with `is_below`.
pub data Surd { whole: Part, root: Part }

// The difference of two parts fits in an Int, so any two numbers can be compared.
type Part = Int where -(1 << 62) < it < 1 << 62

pub const zero = Surd { whole: 0, root: 0 }

// What claims calculate with. It's whole + root·√2, and its parts have no limit.
pub spec data Value { whole: Int, root: Int }

pub spec fn Surd.quarters(self) -> Value { Value { whole: @whole, root: @root } }

pub spec fn Value.plus(self, other: Value) -> Value {
  Value { whole: @whole + other.whole, root: @root + other.root }
}

pub spec fn Value.negated(self) -> Value { Value { whole: -@whole, root: -@root } }

pub spec fn Value.minus(self, other: Value) -> Value { @plus(other.negated()) }

// Returns whole + root·√2.
pub fn Surd.new(whole: Int, root: Int) -> Surd { Surd { whole: 4 * whole, root: 4 * root } }

pub fn Surd.plus(self, other: Surd) -> Surd {
  Surd { whole: @whole + other.whole, root: @root + other.root }
}

pub fn Surd.minus(self, other: Surd) -> Surd {
  Surd { whole: @whole - other.whole, root: @root - other.root }
}

pub fn Surd.times(self, factor: Int) -> Surd {
  Surd { whole: @whole * factor, root: @root * factor }
}

pub fn Surd.times_root_two(self) -> Surd { Surd { whole: 2 * @root, root: @whole } }

pub fn Surd.over_root_two(self) -> Surd {
  require @whole % 2 == 0
  claim result.times_root_two() == self

  Surd { whole: @root, root: @whole / 2 }
}

pub fn Surd.half(self) -> Surd {
  require @whole % 2 == 0 and @root % 2 == 0

  Surd { whole: @whole / 2, root: @root / 2 }
}

// The product of whole + root·√2 and whole - root·√2. It's positive if the first term is larger.
fn norm(whole: Int, root: Int) -> i128 {
  claim never panics
  claim result == whole * whole - 2 * root * root

  // Twice the root's square may not fit, so it's taken off in two steps.
  square(whole) - square(root) - square(root)
}

fn square(number: Int) -> i128 {
  claim result == number * number
  claim 0 <= result <= 1 << 126

  i128(number) * number
}

fn sign_of(whole: Int, root: Int) -> Int {
  claim never panics
  claim (result == 0) == (whole == 0 and root == 0)

  // When the parts pull opposite ways, the one with the larger square wins.
  if whole.sign() * root.sign() >= 0 { return (whole.sign() + root.sign()).sign() }
  proof root_two_is_irrational(whole.abs(), root.abs())
  whole.sign() * Int(norm(whole, root).sign())
}

// Returns -1, 0 or 1.
pub fn Surd.sign(self) -> Int {
  // No number is too small to tell from zero.
  claim (result == 0) == (self == zero)
  claim result == if @quarters().is_positive() { 1 } else if self == zero { 0 } else { -1 }

  claim (result < 0) == @quarters().negated().is_positive()

  sign_of(@whole, @root)
}

proof fn root_two_is_irrational(top: Int, bottom: Int) {
  require top >= 0, bottom > 0
  claim top * top != 2 * bottom * bottom
  decreases bottom

  // A fraction that equaled √2 would give another with a smaller denominator.
  if bottom < top < 2 * bottom { root_two_is_irrational(2 * bottom - top, top - bottom) }
}

// When the parts pull opposite ways, the one with the larger square wins.
pub spec fn Value.is_positive(self) -> Bool {
  opaque
  (@whole > 0 and (@root >= 0 or @whole * @whole > 2 * @root * @root))
    or (@root > 0 and (@whole >= 0 or 2 * @root * @root > @whole * @whole))
}

pub spec fn Value.is_less(self, other: Value) -> Bool { other.minus(self).is_positive() }

pub fn Surd.is_below(self, other: Surd) -> Bool {
  claim never panics
  claim result == @quarters().is_less(other.quarters())

  sign_of(@whole - other.whole, @root - other.root) < 0
}

// Sorting and searching by `is_below` are sound, since it's a total order.
pub proof fn order_is_total(a: Value, b: Value, c: Value) {
  claim (a == b) == (not a.is_less(b) and not b.is_less(a))
  claim not (a.is_less(b) and b.is_less(a))
  claim if a.is_less(b) and b.is_less(c) { a.is_less(c) }

  has_one_sign(b.minus(a))
  sum_is_positive(b.minus(a), c.minus(b))
}

// The same for all numbers at once, which is what a sort needs to know.
pub proof fn numbers_are_in_order() {
  claim every a: Value {
    every b: Value { not (a.is_less(b) and b.is_less(a)) }
  }

  claim every a: Value {
    every b: Value {
      every c: Value {
        if a.is_less(c) { a.is_less(b) or b.is_less(c) }
      }
    }
  } by {
    order_is_total(b, a, c)
  }
}

// Take any fractions low/scale and high/scale on either side of √2. If `a` is less than `b` with
// each of them in place of √2, then it's below `b`.
pub proof fn order_agrees_with_fractions(a: Value, b: Value, low: Int, high: Int, scale: Int) {
  require scale > 0, low > 0, high > 0, low * low < 2 * scale * scale < high * high

  spec whole = b.whole - a.whole
  spec root = b.root - a.root
  claim if whole * scale + root * low > 0 and whole * scale + root * high > 0 { a.is_less(b) }

  squares_keep_order(whole.abs(), root.abs(), low, high, scale)
}

proof fn squares_keep_order(a: Int, b: Int, low: Int, high: Int, scale: Int) {
  require a >= 0, b >= 0, scale > 0, low > 0, high > 0, low * low < 2 * scale * scale < high * high
  claim if a * scale > b * high { a * a > 2 * b * b }
  claim if a * scale < b * low { a * a < 2 * b * b }

  prove if a * scale > b * high { (a * scale) * (a * scale) > (b * high) * (b * high) }
  prove if a * scale < b * low { (a * scale) * (a * scale) < (b * low) * (b * low) }
}

// For drawing only. Nothing is decided from a float.
pub fn Surd.to_float(self) -> F64 {
  whole = F64(@whole)
  root = F64(@root) * F64(2).sqrt()
  if @whole.sign() * @root.sign() >= 0 { return (whole + root) / 4.0 }

  // Adding parts of opposite signs would cancel their leading digits.
  F64(norm(@whole, @root)) / (whole - root) / 4.0
}

// A length or an area to print, which is (whole + root·√2) / 32. Its parts can hold a product.
pub data Measure { whole: i128, root: i128 }

pub fn Surd.measure(self) -> Measure { Measure { whole: 8 * i128(@whole), root: 8 * i128(@root) } }

// The area of a right triangle with these two legs.
pub fn half_product(a: Surd, b: Surd) -> Measure {
  Measure {
    whole: i128(a.whole) * b.whole + 2 * i128(a.root) * b.root,
    root: i128(a.whole) * b.root + i128(a.root) * b.whole,
  }
}

pub fn Measure.plus(self, other: Measure) -> Measure {
  Measure { whole: @whole + other.whole, root: @root + other.root }
}

pub fn Measure.times(self, factor: Int) -> Measure {
  Measure { whole: @whole * factor, root: @root * factor }
}

// As for a Surd, but these squares may not fit in an i128.
fn Measure.norm(self) -> big.Integer {
  (whole, root) = (big.Integer.from_i128(@whole), big.Integer.from_i128(@root))
  whole.mul(whole).sub(root.mul(root).mul_int(2))
}

pub fn Measure.is_below(self, other: Measure) -> Bool {
  gap = Measure { whole: @whole - other.whole, root: @root - other.root }
  if gap.whole.sign() * gap.root.sign() >= 0 { return gap.whole < 0 or gap.root < 0 }
  gap.whole.sign() * gap.norm().sign() < 0
}

// For drawing only.
pub fn Measure.to_float(self) -> F64 {
  whole = F64(@whole)
  root = F64(@root) * F64(2).sqrt()
  if @whole.sign() * @root.sign() >= 0 { return (whole + root) / 32.0 }

  product = @norm().to_float() else panic("a float holds 256 bits")
  product / (whole - root) / 32.0
}

// Rounds to the nearest thousandth, in whole numbers, so that every digit is right. A half rounds
// up.
fn Measure.thousandths(self) -> i128 {
  // Each unit of a part is 125 quarters of a thousandth. In those, the size of the root's term is
  // the square root of 2·(125·root)², which is whole only if it's zero.
  scaled = big.Integer.from_i128(@root).mul_int(125)
  size = scaled.mul(scaled).mul_int(2).magnitude.sqrt().to_integer().to_i128()
    else panic("a measure is far smaller than the largest i128")
  rounded_down = if @root < 0 { -size - 1 } else { size }
  (125 * @whole + rounded_down + 2).floor_div(4)
}

// As in 2.414.
pub fn Measure.decimal(self) -> Text {
  rounded = @thousandths()
  sign = if rounded < 0 { "-" } else { "" }
  "{sign}{rounded.abs() / 1000}.{Int(rounded.abs() % 1000).zero_pad(3)}"
}

// In lowest terms, as in 1+√2 or (3-2√2)/2.
Measure is Shown {
  fn text(self) -> Text {
    var whole = @whole, root = @root, denominator = 32
    while denominator > 1 and whole % 2 == 0 and root % 2 == 0 {
      whole /= 2
      root /= 2
      denominator /= 2
    }

    over = if denominator == 1 { "" } else { "/{denominator}" }
    if root == 0 { return "{whole}{over}" }
    roots = if root.abs() == 1 { "√2" } else { "{root.abs()}√2" }
    if whole == 0 {
      return if root < 0 { "-{roots}{over}" } else { "{roots}{over}" }
    }

    sum = if root < 0 { "{whole}-{roots}" } else { "{whole}+{roots}" }
    if denominator == 1 { sum } else { "({sum}){over}" }
  }
}

Surd is Shown {
  fn text(self) -> Text { "{@measure()}" }
}
