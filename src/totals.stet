// Counts each symbol's colors across the registry.
import ./assessment { Assessment }
import ./palette { Association }
import ./symbol { Symbol }

// One vote for each volunteer who is counted for this symbol.
pub data Tally { symbol: Symbol, votes: List<Association> }

pub fn Tally.count_of(self, association: Association) -> Size {
  @votes.count(vote => vote == association)
}

fn vote_of(volunteer: Assessment, symbol: Symbol) -> Association? {
  // Only a color that's listed as stable or consistent is a vote, and it's a vote for that color.
  claim (result is not none)
    == (volunteer.color_of(symbol) is some(listed) and listed.class is :stable | :consistent)
  claim if result is some(vote) { volunteer.color_of(symbol)?.color.association == vote }

  listed = try volunteer.color_of(symbol)
  if listed.class.counts_in_totals { listed.color.association } else { none }
}

fn tally_of(volunteers: [Assessment], symbol: Symbol) -> Tally {
  // Each volunteer with a vote is counted exactly once, and under that vote.
  claim result.votes.size == volunteers.count(one => vote_of(one, symbol) is not none)
  claim every vote: Association {
    result.count_of(vote) == volunteers.count(one => vote_of(one, symbol) == vote)
  }

  Tally { symbol, votes: volunteers.filter_map(volunteer => vote_of(volunteer, symbol)) }
}

fn counted_symbols(volunteer: Assessment) -> List<Symbol> {
  claim every symbol: Symbol {
    result.has(symbol) == (vote_of(volunteer, symbol) is not none)
  }

  volunteer.colors().keys().filter(symbol => vote_of(volunteer, symbol) is not none)
}

// Returns a tally for each symbol that has a vote, in order.
pub fn tallies_of(volunteers: [Assessment]) -> List<Tally> {
  // No symbol has more votes than there are volunteers.
  claim every tally in result { tally.votes.size <= volunteers.size }

  // Each tally is the count of the whole registry's votes for its own symbol.
  claim every tally in result { tally == tally_of(volunteers, tally.symbol) }

  // A symbol is listed once if anyone has a vote for it, and otherwise not at all.
  claim every symbol: Symbol {
    result.count(tally => tally.symbol == symbol)
      == Int(volunteers.any(one => vote_of(one, symbol) is not none))
  }

  var symbols = Set<Symbol>()
  for at, volunteer in volunteers {
    invariant every symbol: Symbol {
      symbols.has(symbol) == volunteers[..at].any(one => vote_of(one, symbol) is not none)
    }

    symbols.extend(counted_symbols(volunteer))
  }

  listed = symbols.keys().sorted()
  prove every symbol: Symbol {
    listed.count(one => one == symbol) == Int(symbols.has(symbol))
  } by {
    prove symbols.keys().count(one => one == symbol) == Int(symbols.has(symbol))
  }

  tallies = listed.map(symbol => tally_of(volunteers, symbol))
  prove every symbol: Symbol {
    tallies.count(tally => tally.symbol == symbol) == listed.count(one => one == symbol)
  }

  tallies
}
