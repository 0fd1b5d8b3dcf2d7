// Finds the pairings of a symbol and a color that are commoner than chance would suggest.
//
// Chance means that a color is as popular for this symbol as it is across all symbols. So if
// everyone likes red for a third of their letters, a third of the As being red isn't news.
import ./naming { ColorName }
import ./palette { Association }
import ./statistics { Draw }
import ./symbol { Symbol }
import ./totals { Tally }

pub data Pairing {
  symbol: Symbol,
  color: ColorName,
  count: Size,
  votes: Draw,  // The votes that name any color: marked for this color, and drawn for this symbol.
  p_value: F64,
  q_value: F64 = 1.0,
}

pub fn Pairing.expected_count(self) -> F64 {
  F64(@votes.drawn) * F64(@votes.marked) / F64(@votes.total)
}

const false_discovery_rate = 0.05

// A lead of one volunteer isn't a pattern, however unlikely that one choice was.
fn Pairing.leads_by_more_than_one(self) -> Bool {
  (@count - 1) * @votes.total > @votes.drawn * @votes.marked
}

// One strong pairing lowers the other colors' shares, which gives those colors a slight lead in
// every other symbol. In a large registry, that alone would pass the test.
fn Pairing.leads_by_a_tenth(self) -> Bool {
  10 * @count * @votes.total >= 11 * @votes.drawn * @votes.marked
}

spec fn is_counted_from(pairing: Pairing, tallies: [Tally]) -> Bool {
  vote = Association.named(pairing.color)
  pairing.votes.marked == tallies.sum(tally => tally.votes.count(one => one == vote))
    and pairing.votes.total == tallies.sum(tally => tally.votes.count(one => one is :named(_)))
    and any tally in tallies {
      tally.symbol == pairing.symbol
        and pairing.count == tally.votes.count(one => one == vote)
        and pairing.votes.drawn == tally.votes.count(one => one is :named(_))
    }
}

// True if at least half of the symbols that have a named vote have a smaller share of its color.
spec fn beats_median_symbol(pairing: Pairing, tallies: [Tally]) -> Bool {
  voted = tallies.filter(tally => tally.votes.count(one => one is :named(_)) > 0)
  beaten = voted.count(tally => {
    tally.votes.count(one => one == :named(pairing.color)) * pairing.votes.drawn
      < pairing.count * tally.votes.count(one => one is :named(_))
  })

  2 * beaten >= voted.size
}

// Returns them in order of symbol.
pub fn recurring(tallies: [Tally]) -> List<Pairing> {
  // Each one was chosen by several volunteers, more than expected, and is unlikely to be a fluke.
  claim every pairing in result {
    pairing.count >= 2
      and pairing.count * pairing.votes.total > pairing.votes.drawn * pairing.votes.marked
      and pairing.q_value < 0.05
  }

  // What's usual for a symbol is never listed, however strong the other symbols' pairings are.
  claim every pairing in result { beats_median_symbol(pairing, tallies) }

  // It beats its expected count by more than one volunteer, and by a tenth.
  claim every pairing in result {
    Draw { total, marked, drawn } = pairing.votes
    (pairing.count - 1) * total > drawn * marked
      and 10 * pairing.count * total >= 11 * drawn * marked
  }

  // No pairing that was tested, and meets all of that, is left out.
  claim every tested in every_pairing(tallies) {
    Draw { total, marked, drawn } = tested.votes
    if (tested.count - 1) * total > drawn * marked
        and 10 * tested.count * total >= 11 * drawn * marked
        and tested.q_value < 0.05 {
      any pairing in result { identical(pairing, tested) }
    }
  }

  // Those numbers are the registry's own.
  claim every pairing in result { is_counted_from(pairing, tallies) }

  every_pairing(tallies).filter(pairing => {
    pairing.leads_by_more_than_one()
      and pairing.leads_by_a_tenth()
      and pairing.q_value < false_discovery_rate
  })
}

// Pairings that nobody chose are included, since they were looked at and so count as tests.
fn every_pairing(tallies: [Tally]) -> List<Pairing> {
  claim every pairing in result { is_counted_from(pairing, tallies) }

  by_color = ColorName.all.map(color => tallies.sum(tally => tally.count_of(:named(color))))
  total = tallies.sum(tally => tally.votes.count(vote => vote is :named(_)))

  var pairings = List<Pairing>()
  for tally in tallies {
    invariant every pairing in pairings { is_counted_from(pairing, tallies) }

    drawn = tally.votes.count(vote => vote is :named(_))
    if drawn == 0 { continue }
    for color in ColorName.all {
      invariant every pairing in pairings { is_counted_from(pairing, tallies) }

      count = tally.count_of(:named(color))
      votes = Draw { total, marked: by_color[Int(color)], drawn }
      p_value = votes.chance_of_at_least(count)
      pairings.push(Pairing { symbol: tally.symbol, color, count, votes, p_value })
    }
  }

  q_values = statistics.q_values(pairings.map(pairing => pairing.p_value))
  for index, q_value in q_values {
    invariant every pairing in pairings { is_counted_from(pairing, tallies) }

    pairings[index].q_value = q_value
  }

  pairings
}
