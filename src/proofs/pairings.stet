// Lemmas about a color's baseline, and what it takes to beat it.
part of pairings

// A share is below `part` in `total` just if it's below `part` once it's scaled and rounded down.
proof fn rounding_keeps_order(
  part: Int,
  total: Int,
  color: ColorName,
  tallies: [Tally],
  scaled: [Int],
) {
  spec voted = tallies.filter(tally => named_in(tally) > 0)

  require total > 0, scaled.size == voted.size
  require every at, tally in voted {
    scaled[at] == votes_for(color, tally) * total / named_in(tally)
  }

  claim is_above_median(part, total, color, tallies)
    == (2 * scaled.count(votes => votes < part) >= scaled.size)

  prove every at, tally in voted {
    (scaled[at] < part) == (votes_for(color, tally) * total < part * named_in(tally))
  }
}

// The larger of a color's own votes and the median of its `scaled` shares is its baseline.
proof fn larger_is_baseline(
  overall: Int,
  median: Int,
  scaled: [Int],
  total: Int,
  color: ColorName,
  tallies: [Tally],
) {
  spec voted = tallies.filter(tally => named_in(tally) > 0)

  require total > 0, overall == tallies.sum(tally => votes_for(color, tally))
  require scaled.size == voted.size
  require every at, tally in voted {
    scaled[at] == votes_for(color, tally) * total / named_in(tally)
  }

  require 2 * scaled.count(votes => votes <= median) >= scaled.size
  require 2 * scaled.count(votes => votes < median) < scaled.size

  claim is_baseline(max(overall, median), total, color, tallies)

  marked = max(overall, median)
  prove scaled.count(votes => votes < marked + 1) >= scaled.count(votes => votes <= median)
  rounding_keeps_order(marked, total, color, tallies, scaled)
  rounding_keeps_order(marked + 1, total, color, tallies, scaled)
}

// Rounding the baseline down loses less than one volunteer, which the lead of one makes up for.
proof fn lead_beats_both(count: Int, votes: Draw, color: ColorName, tallies: [Tally]) {
  require is_baseline(votes.marked, votes.total, color, tallies)
  require (count - 1) * votes.total > votes.drawn * votes.marked
  claim is_above_median(count, votes.drawn, color, tallies)
  claim count * votes.total > tallies.sum(tally => votes_for(color, tally)) * votes.drawn

  Draw { total, marked, drawn } = votes
  voted = tallies.filter(tally => named_in(tally) > 0)

  // The pairing's share is above one more than the baseline, so it beats every share below that.
  prove count * total > (marked + 1) * drawn
  prove voted.count(tally => votes_for(color, tally) * total < (marked + 1) * named_in(tally))
    <= voted.count(tally => votes_for(color, tally) * drawn < count * named_in(tally))
}
