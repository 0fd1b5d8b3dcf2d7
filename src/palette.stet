// Works out the one color, if any, that a volunteer has for each symbol.
import ./color { Rgb }
import ./naming { ColorName }
import ./screening { Minimums }
import ./session { Entry, Pick, Session }
import ./symbol { Symbol }

// What more than half of the answers were, or :mixed if nothing was.
pub type Association = named(ColorName) | no_color | mixed

pub fn Association.label(self) -> Str {
  match self {
    :named(name) => name.name
    :no_color => "none"
    :mixed => "mixed"
  }
}

pub data SymbolColor {
  association: Association,
  typical: Rgb?,  // The most central of the picks that have the association's name.
  answers: Int,
}

pub type Palette = Map<Symbol, SymbolColor>

// Leaves out a symbol that was answered fewer times than it takes to complete one.
pub fn palette_of(sessions: [Session], minimums: Minimums) -> Palette {
  claim if sessions.is_empty() { result.is_empty() }

  var palette = Palette()
  for entry in session.pooled_entries(sessions) {
    answers = entry.picks.size + entry.no_color_count
    if answers < minimums.picks { continue }
    association = association_of(entry)
    typical = typical_color(entry.picks.filter(pick => association == :named(pick.name)))
    palette[entry.symbol] = SymbolColor { association, typical, answers }
  }

  palette
}

fn association_of(entry: Entry) -> Association {
  // A symbol is called black, or any other color, only if most answers were picks of that color.
  claim if result is :named(name) {
    2 * entry.picks.count(pick => pick.name == name) > entry.picks.size + entry.no_color_count
  }

  claim (result is :no_color) == (entry.no_color_count > entry.picks.size)

  answers = entry.picks.size + entry.no_color_count
  if 2 * entry.no_color_count > answers { return :no_color }
  for name in ColorName.all {
    if 2 * entry.picks.count(pick => pick.name == name) > answers { return :named(name) }
  }

  :mixed
}

// A real pick is used because a blend of several could be a color that has another name.
fn typical_color(picks: [Pick]) -> Rgb? {
  if picks.is_empty() { return none }
  center = color.center_of(picks.map(pick => pick.point))
  picks.min_by(pick => pick.point.distance_to(center))?.color
}
