// Why the interval that's left leading has beaten every other.
part of advice

proof fn pay_is_transitive(runs: [Workday], low: Int, middle: Int, high: Int) {
  require low >= 1, middle >= 1, high >= 1, at_interval(runs, middle).size > 0
  claim if pays_no_more(runs, low, middle) and pays_no_more(runs, middle, high) {
    pays_no_more(runs, low, high)
  }

  (a, b, c) = (at_interval(runs, low), at_interval(runs, middle), at_interval(runs, high))
  ratios_are_ordered(
    margin_of(a),
    traps_of(a) * low,
    margin_of(b),
    traps_of(b) * middle,
    margin_of(c),
    traps_of(c) * high,
  )
}

// If a/x <= b/y and b/y <= c/z, then a/x <= c/z.
proof fn ratios_are_ordered(a: Int, x: Int, b: Int, y: Int, c: Int, z: Int) {
  require x >= 0, y > 0, z >= 0
  claim if a * y <= b * x and b * z <= c * y { a * z <= c * x }
}
