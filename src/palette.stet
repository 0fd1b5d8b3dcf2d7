// Works out the one color, if any, that a volunteer has for each symbol.
import ./color { Rgb }
import ./naming { ColorName }
import ./screening { Minimums }
import ./session { Entry, Pick, Session, entries_for }
import ./symbol { Symbol }

// What more than half of the answers were, or :mixed if nothing was.
pub type Association = named(ColorName) | no_color | mixed

pub fn Association.label(self) -> Str {
  match self {
    :named(name) => name.name
    :no_color => "none"
    :mixed => "mixed"
  }
}

pub data SymbolColor {
  association: Association,
  typical: Rgb?,  // The most central of the picks that have the association's name.
  answers: Int,
}

pub type Palette = Map<Symbol, SymbolColor>

spec fn picks_for(symbol: Symbol, sessions: [Session]) -> List<Pick> {
  entries_for(symbol, sessions).flat_map(entry => entry.picks)
}

spec fn answer_count(symbol: Symbol, sessions: [Session]) -> Int {
  picks_for(symbol, sessions).size
    + entries_for(symbol, sessions).sum(entry => entry.no_color_count)
}

// True if it's what more than half of the answers for the symbol were, in all of these sessions.
spec fn is_color_of(found: SymbolColor, symbol: Symbol, sessions: [Session]) -> Bool {
  opaque
  picks = picks_for(symbol, sessions)
  answers = answer_count(symbol, sessions)
  found.answers == answers
    and (found.association is :no_color) == (2 * picks.size < answers)
    and every name: ColorName {
      (found.association == :named(name)) == (2 * picks.count(pick => pick.name == name) > answers)
    }
}

// Leaves out a symbol that was answered fewer times than it takes to complete one.
pub fn palette_of(sessions: [Session], minimums: Minimums) -> Palette {
  claim if sessions.is_empty() { result.is_empty() }
  claim every symbol: Symbol {
    result.has(symbol) == (answer_count(symbol, sessions) >= minimums.picks)
  }

  claim every symbol, found in result { is_color_of(found, symbol, sessions) }

  pools = session.pooled_entries(sessions)
  prove every entry in pools {
    entry.picks.size + entry.no_color_count == answer_count(entry.symbol, sessions)
  }

  var palette = Palette()
  for at, entry in pools {
    invariant every done in pools[..at] {
      palette.has(done.symbol) or answer_count(done.symbol, sessions) < minimums.picks
    }

    answers = entry.picks.size + entry.no_color_count
    if answers < minimums.picks { continue }
    association = association_of(entry)
    prove every name: ColorName {
      entry.picks.count(pick => pick.name == name)
        == picks_for(entry.symbol, sessions).count(pick => pick.name == name)
    } by {
      permutation_filter(entry.picks, picks_for(entry.symbol, sessions), pick => pick.name == name)
    }

    typical = typical_color(entry.picks.filter(pick => association == :named(pick.name)))
    palette[entry.symbol] = SymbolColor { association, typical, answers }
  }

  palette
}

// True if the symbol has the same picks and as many answers, with each side's sessions pooled.
pub spec fn pooled_answers_match_for_symbol(symbol: Symbol, a: [Session], b: [Session]) -> Bool {
  identical(picks_for(symbol, a), picks_for(symbol, b))
    and answer_count(symbol, a) == answer_count(symbol, b)
}

// Nothing affects a symbol's color but its picks and its answers of no color.
pub proof fn only_answers_are_named(
  symbol: Symbol,
  a: [Session],
  b: [Session],
  minimums: Minimums,
) {
  require pooled_answers_match_for_symbol(symbol, a, b)
  claim if palette_of(a, minimums) returns first and palette_of(b, minimums) returns second {
    first.get(symbol)?.association == second.get(symbol)?.association
  }
}

fn association_of(entry: Entry) -> Association {
  // A symbol is called black, or any other color, just when most answers were picks of that color.
  claim every name: ColorName {
    (result == :named(name))
      == (2 * entry.picks.count(pick => pick.name == name)
        > entry.picks.size + entry.no_color_count)
  }

  claim (result is :no_color) == (entry.no_color_count > entry.picks.size)

  answers = entry.picks.size + entry.no_color_count
  if 2 * entry.no_color_count > answers { return :no_color }
  name = naming.majority(entry.picks, out_of: answers, pick => pick.name) else return :mixed
  :named(name)
}

// A real pick is used because a blend of several could be a color that has another name.
fn typical_color(picks: [Pick]) -> Rgb? {
  if picks.is_empty() { return none }
  center = color.center_of(picks.map(pick => pick.point))
  picks.min_by(pick => pick.point.distance_to(center))?.color
}
