// The statistics that separate a recurring pairing from chance.

// Of `total` items, `marked` are marked, and `drawn` are drawn without replacement.
pub data Draw { total: Size, marked: Size, drawn: Size } where marked <= total, drawn <= total

// Returns the probability of drawing at least this many marked items. That's the p-value of
// Fisher's exact test, one-sided.
pub fn Draw.probability_of_at_least(self, hits: Size) -> F64 {
  unmarked = @total - @marked
  if hits <= max(@drawn - unmarked, 0) { return 1.0 }

  // The numbers of ways overflow a float long before their ratios do, so they're kept as logs.
  all_ways = ln_choose(@total, @drawn)
  var probability = 0.0
  for count in hits..=min(@marked, @drawn) {
    probability += (
      ln_choose(@marked, count) + ln_choose(unmarked, @drawn - count) - all_ways
    ).exp()
  }

  probability
}

fn ln_choose(n: Int, k: Int) -> F64 {
  require 0 <= k <= n

  F64(n + 1).ln_gamma() - F64(k + 1).ln_gamma() - F64(n - k + 1).ln_gamma()
}

// Adjusts each p-value for the number of tests, by Benjamini and Hochberg's method. Among results
// whose q-value is below 0.05, about 5% or fewer are expected to be flukes.
pub fn q_values(p_values: [F64]) -> List<F64> {
  var ranked = List.filled_by(p_values.size, index => index)
  ranked.sort_by(index => p_values[index])

  var adjusted = List.filled(p_values.size, 1.0), smallest = 1.0
  for rank, index in reverse ranked {
    smallest = min(smallest, p_values[index] * F64(p_values.size) / F64(rank + 1))
    adjusted[index] = smallest
  }

  adjusted
}

// Returns the middle value, or the lower of the two middle ones.
pub fn lower_median(values: [Int]) -> Int {
  require not values.is_empty()
  claim 2 * values.count(value => value <= result) >= values.size
  claim 2 * values.count(value => value < result) < values.size

  values.sorted()[(values.size - 1) / 2]
}
