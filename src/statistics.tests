test "Fisher's lady tasting tea" {
  cups = Draw { total: 8, marked: 4, drawn: 4 }
  expect cups.probability_of_at_least(4).is_near(1.0 / 70.0, 1e-12)
  expect cups.probability_of_at_least(3).is_near(17.0 / 70.0, 1e-12)
}

// Each bit of `chosen` says whether an item is drawn, and the lowest items are the marked ones.
fn probability_by_counting(draw: Draw, hits: Int) -> F64 {
  var ways = 0, winning = 0
  for chosen in 0..(1 << draw.total) {
    if u64(chosen).count_ones() != draw.drawn { continue }
    ways += 1
    if u64(chosen % (1 << draw.marked)).count_ones() >= hits { winning += 1 }
  }

  F64(winning) / F64(ways)
}

test "agrees with counting every small draw" {
  for total in 0..=7 {
    for marked in 0..=total {
      for drawn in 0..=total {
        draw = Draw { total, marked, drawn }
        for hits in 0..=8 {
          expect draw.probability_of_at_least(hits)
            .is_near(probability_by_counting(draw, hits), 1e-12)
        }
      }
    }
  }
}

test "a large draw doesn't overflow" {
  // With half of the items marked and an odd number drawn, either kind is as likely to lead.
  draw = Draw { total: 2_000_000, marked: 1_000_000, drawn: 50_001 }
  expect draw.probability_of_at_least(25_001).is_near(0.5, 1e-6)
}

test "q-values keep their order and allow for ties" {
  expect q_values([0.04, 0.01, 0.03, 0.9, 0.01]).map(q => q.to_fixed(3))
    == ["0.050", "0.025", "0.050", "0.900", "0.025"]
  expect q_values([]).is_empty()
}

test "the median of an even number of values is the lower middle one" {
  expect lower_median([7]) == 7
  expect lower_median([9, 1, 5]) == 5
  expect lower_median([9, 1, 5, 3]) == 3
}
