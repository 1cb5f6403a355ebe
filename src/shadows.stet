// Finds which of many rows have a stretch that holds some number, without trying each of them.
// Neighboring rows are bundled, and a bundle is skipped if the number isn't in its shadow, which is
// all that its rows hold between them.
import ./exact { Surd, Value }

// The numbers from `low` to `high`, including both.
pub data Interval { low: Surd, high: Surd } where not high.is_below(low)

pub spec fn Interval.holds(self, number: Value) -> Bool {
  not number.is_less(@low.quarters()) and not @high.quarters().is_less(number)
}

pub spec fn hold(intervals: [Interval], number: Value) -> Bool {
  any interval in intervals { interval.holds(number) }
}

spec fn are_apart(intervals: [Interval]) -> Bool {
  every later in 0..intervals.size {
    every earlier in 0..later {
      intervals[earlier].high.quarters().is_less(intervals[later].low.quarters())
    }
  }
}

type Shadow { parts: List<Interval> }
  claim are_apart(@parts)

fn sort_by_low(edit intervals: [Interval]) {
  claim never panics
  claim every interval in old intervals { intervals.has(interval) }
  claim every at in 1..intervals.size {
    not intervals[at].low.quarters().is_less(intervals[at - 1].low.quarters())
  }

  proof exact.numbers_are_in_order()
  prove every a in intervals {
    every b in intervals {
      a.low.is_below(b.low) == a.low.quarters().is_less(b.low.quarters())
    }
  }

  intervals.sort_with((a, b) => a.low.is_below(b.low))
  prove intervals.sorted((a, b) => a.low.is_below(b.low))
}

// Whether nothing that starts here would come before the last part.
spec fn Shadow.can_add(self, low: Surd) -> Bool {
  @parts.size == 0 or not low.quarters().is_less(@parts[@parts.size - 1].low.quarters())
}

fn Shadow.add(edit self, interval: Interval) {
  proved require @can_add(interval.low)
  claim never panics
  claim @can_add(interval.low)
  claim every number: Value {
    if hold(old @parts, number) or interval.holds(number) { hold(@parts, number) }
  }

  proof exact.numbers_are_in_order()
  if @parts.last() is some(last) and not last.high.is_below(interval.low) {
    if last.high.is_below(interval.high) {
      @parts[@parts.size - 1] = Interval { low: last.low, high: interval.high }
    }
  } else {
    @parts.push(interval)
  }
}

fn Shadow.of(take intervals: List<Interval>) -> Shadow {
  claim never panics
  claim every number: Value {
    if hold(old intervals, number) { hold(result.parts, number) }
  }

  sort_by_low(edit intervals)
  var shadow = Shadow { parts: [] }
  for done, interval in intervals {
    invariant shadow.parts.size == 0 or (done > 0 and shadow.can_add(intervals[done - 1].low))
    invariant every number: Value {
      if hold(intervals[..done], number) { hold(shadow.parts, number) }
    }

    prove shadow.can_add(interval.low) by { exact.numbers_are_in_order() }
    shadow.add(interval)
  }

  shadow
}

fn Shadow.has(self, number: Surd) -> Bool {
  claim never panics
  claim if hold(@parts, number.quarters()) { result }

  proof exact.numbers_are_in_order()
  prove every part in @parts {
    part.high.is_below(number) == part.high.quarters().is_less(number.quarters())
  }

  at = @parts.partition_point(part => part.high.is_below(number))
  @parts.get(at) is some(part) and not number.is_below(part.low)
}

// Fewer rows than this are as quick to try one by one.
const batch = 8

// Each batch of rows is the last of one bundle, which reaches back to the batch `first`. A bundle
// has 1, 2, 4 or more batches, as in a Fenwick tree, so a few of them cover any number of rows.
data Bundle { first: Size, shadow: Shadow }

pub type Shadows { bundles: List<Bundle> }
  claim every last, bundle in @bundles { bundle.first <= last }

// Whether the number is in the shadow of every bundle that has this row.
pub spec fn Shadows.allow(self, row: Int, number: Value) -> Bool {
  every last, bundle in @bundles {
    if bundle.first * batch <= row < (last + 1) * batch { hold(bundle.shadow.parts, number) }
  }
}

// Whether the intervals hold all that the rows in start..end do.
spec fn hold_rows(intervals: [Interval], rows: [List<Interval>], start: Int, end: Int) -> Bool {
  every at, row in rows {
    every number: Value {
      if start <= at < end and hold(row, number) { hold(intervals, number) }
    }
  }
}

pub fn Shadows.of(rows: [List<Interval>]) -> Shadows {
  claim never panics
  claim rows.size >= batch or result.bundles.size == 0
  claim every at, row in rows {
    every number: Value {
      if hold(row, number) { result.allow(at, number) }
    }
  }

  var bundles = List<Bundle>()
  for last in 0..rows.size / batch {
    invariant bundles.size == last and every at, bundle in bundles {
      bundle.first <= at
        and hold_rows(bundle.shadow.parts, rows, bundle.first * batch, (at + 1) * batch)
    }

    var first = last, intervals = List<Interval>()
    for row in last * batch..(last + 1) * batch { intervals += rows[row] }

    while first > 0 and first - bundles[first - 1].first == last + 1 - first {
      invariant 0 <= first <= last and hold_rows(intervals, rows, first * batch, (last + 1) * batch)

      intervals += bundles[first - 1].shadow.parts
      first = bundles[first - 1].first
    }

    bundles.push(Bundle { first, shadow: Shadow.of(intervals) })
  }

  Shadows { bundles }
}

// The last of the rows in start..end that may hold the number.
pub fn Shadows.last_candidate(self, start: Size, end: Size, number: Surd) -> Size? {
  claim never panics
  claim if result is some(row) { start <= row < end }
  claim every row in start..end {
    if @allow(row, number.quarters()) { result is some(found) and row <= found }
  }

  var left = end
  while left > start
      and left % batch == 0
      and @bundles.get(left / batch - 1) is some(bundle)
      and not bundle.shadow.has(number) {
    left = bundle.first * batch
  }

  if left > start { left - 1 } else { none }
}
