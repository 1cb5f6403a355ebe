fn candidates(shadows: Shadows, start: Size, end: Size, number: Surd) -> List<Size> {
  var found = List<Size>()
  while shadows.last_candidate(start, found.last() else end, number) is some(row) {
    found.push(row)
  }

  found
}

fn interval(low: Int, high: Int) -> Interval { Interval { low: Surd(low, 0), high: Surd(high, 0) } }

type Length = Int where 0 <= it <= 9

test "no row that holds the number is skipped" (
  stretches: List<(u8, u8, Length)>,
  start: u8,
  end: u8,
) {
  var rows = List<List<Interval>>.filled(260, [])
  for (row, low, length) in stretches { rows[row].push(interval(low % 16, low % 16 + length)) }
  shadows = Shadows.of(rows)
  for whole in 0..25 {
    number = Surd(whole, 0)
    for (from, to) in [(Int(start), Int(end)), (0, rows.size)] {
      found = candidates(shadows, from, to, number)
      expect found.all(row => from <= row < to) and Set.of(found).size == found.size
      for row in from..to {
        holds =
          rows[row].any(part => not number.is_below(part.low) and not part.high.is_below(number))
        expect found.has(row) or not holds
      }
    }
  }
}

test "few rows that don't hold a number are tried, even with stretches on both sides of it" {
  var rows =
    List<List<Interval>>.filled_by(5000, row => [interval(-row - 9, -1), interval(1, row + 9)])
  holder = each(0, 1234, 4095, 4999)
  rows[holder].push(interval(0, 0))
  found = candidates(Shadows.of(rows), 0, rows.size, exact.zero)
  expect found.has(holder) and found.size <= 200
}
