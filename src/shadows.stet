// Finds which of many rows have a stretch that holds some number, without trying each of them.
// Neighboring rows are bundled, and a bundle is skipped if the number isn't in its shadow, which is
// all that its rows hold between them.
import ./exact { Surd, Value }

// The numbers from `low` to `high`, including both.
pub data Interval { low: Surd, high: Surd }

pub spec fn Interval.holds(self, number: Value) -> Bool {
  not number.is_less(@low.quarters()) and not @high.quarters().is_less(number)
}

pub spec fn hold(intervals: [Interval], number: Value) -> Bool {
  any interval in intervals { interval.holds(number) }
}

spec fn are_in_order(intervals: [Interval]) -> Bool {
  every later in 0..intervals.size {
    every earlier in 0..later {
      not intervals[later].low.is_below(intervals[earlier].low)
        and not intervals[later].high.is_below(intervals[earlier].high)
    }
  }
}

type Shadow { parts: List<Interval> }
  claim are_in_order(@parts)

fn Shadow.of(take intervals: List<Interval>) -> Shadow {
  claim never panics
  claim every number: Value {
    if hold(old intervals, number) { hold(result.parts, number) }
  }

  intervals.sort_with((a, b) => a.low.is_below(b.low))
  var parts = List<Interval>()
  for interval in intervals {
    if edit parts.last() is some(last) and not last.high.is_below(interval.low) {
      if last.high.is_below(interval.high) { last.high = interval.high }
    } else {
      parts.push(interval)
    }
  }

  Shadow { parts }
}

fn Shadow.has(self, number: Surd) -> Bool {
  claim never panics
  claim if hold(@parts, number.quarters()) { result }

  at = @parts.partition_point(part => part.high.is_below(number))
  @parts.get(at) is some(part) and not number.is_below(part.low)
}

// Fewer rows than this are as quick to try one by one.
const batch = 8

// A bundle ends with each batch of rows, and starts with the batch `first`. It has 1, 2, 4 or more
// batches, as in a Fenwick tree, so a few bundles reach back over any number of rows.
data Bundle { first: Size, shadow: Shadow }

pub type Shadows { bundles: List<Bundle> }

pub fn Shadows.of(rows: [List<Interval>]) -> Shadows {
  var bundles = List<Bundle>()
  for last in 0..rows.size / batch {
    var first = last, intervals = rows[last * batch..(last + 1) * batch].flat_map(row => row)
    while first > 0 and first - bundles[first - 1].first == last + 1 - first {
      intervals += bundles[first - 1].shadow.parts
      first = bundles[first - 1].first
    }

    bundles.push(Bundle { first, shadow: Shadow.of(intervals) })
  }

  Shadows { bundles }
}

// The last of the rows in start..end that may hold the number. None of those after it does.
pub fn Shadows.last_candidate(self, start: Size, end: Size, number: Surd) -> Size? {
  var left = end
  while left > start
      and left % batch == 0
      and @bundles.get(left / batch - 1) is some(bundle)
      and not bundle.shadow.has(number) {
    left = bundle.first * batch
  }

  if left > start { left - 1 } else { none }
}
