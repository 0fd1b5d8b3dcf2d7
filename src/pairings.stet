// Finds the pairings of a symbol and a color that are commoner than chance would suggest.
//
// Chance means that a color is as popular for this symbol as it is across all symbols, or for the
// median symbol if that's more. So if everyone likes red for a third of their letters, a third of
// the As being red isn't news, even if red is rarer overall because 0 is always white.
part proofs/pairings

import ./naming { ColorName }
import ./statistics { Draw }
import ./symbol { Symbol }
import ./totals { Tally }

pub data Pairing {
  symbol: Symbol,
  color: ColorName,
  count: Size,
  votes: Draw,  // The named votes: marked for this color's baseline, and drawn for this symbol.
  p_value: F64,
  q_value: F64 = 1.0,
}

pub fn Pairing.expected_count(self) -> F64 {
  F64(@votes.drawn) * F64(@votes.marked) / F64(@votes.total)
}

// The false discovery rate is 0.05, and this is the smallest q that's printed as 0.0500.
const q_limit = 0.04995

// A lead of one volunteer isn't a pattern, however unlikely that one choice was.
fn Pairing.leads_by_more_than_one(self) -> Bool {
  (@count - 1) * @votes.total > @votes.drawn * @votes.marked
}

// In a large registry, even a lead that's too slight to matter would pass the test.
fn Pairing.leads_by_a_tenth(self) -> Bool {
  10 * @count * @votes.total >= 11 * @votes.drawn * @votes.marked
}

spec fn named_in(tally: Tally) -> Int { tally.votes.count(one => one is :named(_)) }

spec fn votes_for(color: ColorName, tally: Tally) -> Int {
  tally.votes.count(one => one == :named(color))
}

// True if at least half of the symbols that have a named vote have less of this color than `part`
// in `whole`.
spec fn is_above_median(part: Int, whole: Int, color: ColorName, tallies: [Tally]) -> Bool {
  opaque
  voted = tallies.filter(tally => named_in(tally) > 0)
  2 * voted.count(tally => votes_for(color, tally) * whole < part * named_in(tally)) >= voted.size
}

// True if it's the color's votes, or the median share of `total` rounded down, whichever is more.
spec fn is_baseline(marked: Int, total: Int, color: ColorName, tallies: [Tally]) -> Bool {
  opaque
  overall = tallies.sum(tally => votes_for(color, tally))
  marked >= overall
    and is_above_median(marked + 1, total, color, tallies)
    and (marked == overall or not is_above_median(marked, total, color, tallies))
}

spec fn is_counted_from(pairing: Pairing, tallies: [Tally]) -> Bool {
  is_baseline(pairing.votes.marked, pairing.votes.total, pairing.color, tallies)
    and pairing.votes.total == tallies.sum(tally => named_in(tally))
    and any tally in tallies {
      tally.symbol == pairing.symbol
        and pairing.count == votes_for(pairing.color, tally)
        and pairing.votes.drawn == named_in(tally)
    }
}

// True if it beats its expected count by more than one volunteer and by a tenth, and is unlikely to
// be a fluke: its q is below 0.05 even when it's rounded to four places.
spec fn stands_out(pairing: Pairing) -> Bool {
  Draw { total, marked, drawn } = pairing.votes
  (pairing.count - 1) * total > drawn * marked
    and 10 * pairing.count * total >= 11 * drawn * marked
    and pairing.q_value < 0.04995
}

// True if the color's share of this symbol is above the median symbol's, and above its share of all
// the named votes.
spec fn beats_both_shares(pairing: Pairing, tallies: [Tally]) -> Bool {
  overall = tallies.sum(tally => votes_for(pairing.color, tally))
  is_above_median(pairing.count, pairing.votes.drawn, pairing.color, tallies)
    and pairing.count * pairing.votes.total > overall * pairing.votes.drawn
}

// Returns them in order of symbol.
pub fn recurring(tallies: [Tally]) -> List<Pairing> {
  // Each one stands out by the registry's own numbers, and none that was tested is left out.
  claim every pairing in result { stands_out(pairing) and is_counted_from(pairing, tallies) }
  claim every tested in every_pairing(tallies) {
    if stands_out(tested) {
      any pairing in result { identical(pairing, tested) }
    }
  }

  // What's usual for a symbol is never listed, however strong the other symbols' pairings are.
  claim every pairing in result { beats_both_shares(pairing, tallies) } by {
    lead_beats_both(pairing.count, pairing.votes, pairing.color, tallies)
  }

  every_pairing(tallies).filter(pairing => {
    pairing.leads_by_more_than_one() and pairing.leads_by_a_tenth() and pairing.q_value < q_limit
  })
}

// Pairings that nobody chose are included, since they were looked at and so count as tests.
fn every_pairing(tallies: [Tally]) -> List<Pairing> {
  claim every pairing in result { is_counted_from(pairing, tallies) }

  total = tallies.sum(tally => named_votes(tally))
  if total == 0 { return [] }
  by_color = ColorName.all.map(color => baseline(color, total, tallies))

  var pairings = List<Pairing>()
  for tally in tallies {
    invariant every pairing in pairings { is_counted_from(pairing, tallies) }

    drawn = named_votes(tally)
    if drawn == 0 { continue }
    for color in ColorName.all {
      invariant every pairing in pairings { is_counted_from(pairing, tallies) }

      count = tally.count_of(:named(color))
      votes = Draw { total, marked: by_color[Int(color)], drawn }
      p_value = votes.probability_of_at_least(count)
      pairings.push(Pairing { symbol: tally.symbol, color, count, votes, p_value })
    }
  }

  q_values = statistics.q_values(pairings.map(pairing => pairing.p_value))
  for index, q_value in q_values {
    invariant every pairing in pairings { is_counted_from(pairing, tallies) }

    pairings[index].q_value = q_value
  }

  pairings
}

fn named_votes(tally: Tally) -> Size { tally.votes.count(vote => vote is :named(_)) }

// Returns how many of the `total` named votes chance is taken to give this color.
fn baseline(color: ColorName, total: Size, tallies: [Tally]) -> Size {
  require total > 0
  claim is_baseline(result, total, color, tallies)

  // Rounding down keeps the shares in order, so it can come before the median.
  voted = tallies.filter(tally => named_votes(tally) > 0)
  scaled = voted.map(tally => scaled_share(color, total, tally))
  overall = tallies.sum(tally => tally.count_of(:named(color)))
  median = statistics.lower_median(scaled)
  proof larger_is_baseline(overall, median, scaled, total, color, tallies)
  max(overall, median)
}

// Returns the color's share of this symbol's named votes, as so many of `total`, rounded down.
fn scaled_share(color: ColorName, total: Size, tally: Tally) -> Int {
  claim result == votes_for(color, tally) * total / named_in(tally)

  tally.count_of(:named(color)) * total / named_votes(tally)
}
