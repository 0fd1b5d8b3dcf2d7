part of pairings

// A share is below `part` in `total` just if it's below `part` once it's scaled and rounded down.
proof fn rounding_keeps_order(
  part: Int,
  total: Int,
  color: ColorName,
  tallies: [Tally],
  scaled: [Int],
) {
  spec voted = tallies.filter(tally => named_in(tally) > 0)

  require total > 0, scaled.size == voted.size
  require every at, tally in voted {
    scaled[at] == votes_for(color, tally) * total / named_in(tally)
  }

  claim is_above_median(part, total, color, tallies)
    == (2 * scaled.count(votes => votes < part) >= scaled.size)

  prove every at, tally in voted {
    (scaled[at] < part) == (votes_for(color, tally) * total < part * named_in(tally))
  } by {
    quotient_bound(votes_for(color, tally) * total, named_in(tally), part)
  }

  prove scaled.count(votes => votes < part)
    == voted.count(tally => votes_for(color, tally) * total < part * named_in(tally))
  unfold is_above_median(part, total, color, tallies)
}

// Rounding the baseline down loses less than one volunteer, which the lead of one makes up for.
proof fn lead_beats_both(count: Int, votes: Draw, color: ColorName, tallies: [Tally]) {
  require is_baseline(votes.marked, votes.total, color, tallies)
  require (count - 1) * votes.total > votes.drawn * votes.marked
  claim is_above_median(count, votes.drawn, color, tallies)
  claim count * votes.total > tallies.sum(tally => votes_for(color, tally)) * votes.drawn

  Draw { total, marked, drawn } = votes
  unfold is_baseline(marked, total, color, tallies)
  prove count * total > (marked + 1) * drawn
  voted = tallies.filter(tally => named_in(tally) > 0)
  prove every tally in voted {
    if votes_for(color, tally) * total < (marked + 1) * named_in(tally) {
      votes_for(color, tally) * drawn < count * named_in(tally)
    }
  } by {
    shares_are_ordered(votes_for(color, tally), named_in(tally), marked + 1, total, count, drawn)
  }

  prove voted.count(tally => votes_for(color, tally) * total < (marked + 1) * named_in(tally))
    <= voted.count(tally => votes_for(color, tally) * drawn < count * named_in(tally))
  unfold is_above_median(marked + 1, total, color, tallies)
  unfold is_above_median(count, drawn, color, tallies)
}

// If a/b < c/d < e/f, then a/b < e/f.
proof fn shares_are_ordered(a: Int, b: Int, c: Int, d: Int, e: Int, f: Int) {
  require b > 0, d > 0, f >= 0
  claim if a * d < c * b and c * f < e * d { a * f < e * b }

  if a * d < c * b and c * f < e * d {
    prove a * d * f <= c * b * f
    prove c * f * b < e * d * b
    prove a * f * d < e * b * d
  }
}
