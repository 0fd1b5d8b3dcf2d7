// Measures how closely repeated picks agree. Lower is more consistent.
import ./color { Luv }
import ./naming { ColorName }
import ./screening { Minimums, completed_entries }
import ./session { Pick, Session }
import ./symbol { Symbol }

// Three times a mean distance in CIELUV. For three picks that's the sum of their three distances,
// which is the scale of the published cutoff, and other numbers of picks stay on the same scale.
// It's rounded before it's compared, so that a printed score never contradicts its class.
pub type Score = Decimal(1)

pub fn score_of(mean_distance: F64) -> Score {
  Score.from_float(3.0 * mean_distance, :half_even) else panic("distances are finite")
}

fn mean(values: [F64]) -> F64 {
  require not values.is_empty()

  values.sum() / F64(values.size)
}

// Returns the mean distance over all pairs of points.
pub fn spread(points: [Luv]) -> F64 {
  require points.size >= 2

  var total = 0.0
  for at, point in points {
    total += points[..at].sum(earlier => earlier.distance_to(point))
  }

  total / F64(points.size * (points.size - 1) / 2)
}

// Returns the mean distance over all pairs of points that are in different groups. Comparing the
// groups' averages instead would make random picks agree, since they average out to gray.
fn spread_across(groups: [List<Luv>]) -> F64 {
  require groups.size >= 2

  var total = 0.0, pair_count = 0, earlier = List<Luv>()
  for group in groups {
    for point in group { total += earlier.sum(other => other.distance_to(point)) }
    pair_count += group.size * earlier.size
    earlier.extend(group)
  }

  total / F64(pair_count)
}

// The picks for one symbol, with a list for each session that completed it.
pub type History = List<List<Pick>>

pub fn points_of(picks: [Pick]) -> List<Luv> { picks.map(pick => pick.point) }

pub fn histories_of(sessions: [Session], minimums: Minimums) -> List<History> {
  group_by_symbol(completed_picks(sessions, minimums))
}

// The picks for one symbol in one session. Scores see only these, and never an answer of no color.
pub data SymbolPicks { symbol: Symbol, picks: List<Pick> }

// Returns a list for each session.
fn completed_picks(sessions: [Session], minimums: Minimums) -> List<List<SymbolPicks>> {
  claim identical(result, sessions.map(session => completed_in(session, minimums)))

  sessions.map(session => {
    completed_entries(session, minimums)
      .map(entry => SymbolPicks { symbol: entry.symbol, picks: entry.picks })
  })
}

fn group_by_symbol(by_session: [List<SymbolPicks>]) -> List<History> {
  var histories = Map<Symbol, History>()
  for completed in by_session {
    for group in completed { histories.get_or_insert(group.symbol, []).push(group.picks) }
  }

  histories.values()
}

pub data Agreement {
  symbols: Size,
  within: Score,
  minority_within: Score?,  // `within` for the `minority_symbols` alone, if there are any.
  retested_symbols: Size,
  between: Score?,  // This is none if too few symbols were completed in two sessions.
  chance: Score,    // What the same picks would score if they had nothing to do with the symbols.
}

// The sessions have to be usable ones, and at least one. Each symbol weighs the same in a score,
// and each session weighs the same in the chance level.
pub fn measure(sessions: [Session], minimums: Minimums) -> Agreement {
  claim if minority_symbols(histories_of(sessions, minimums)) returns minority {
    if minority.is_empty() {
      result.minority_within is none
    } else {
      result.minority_within == within_of(minority)
    }
  }

  agreement_in(completed_picks(sessions, minimums), minimums)
}

fn agreement_in(by_session: [List<SymbolPicks>], minimums: Minimums) -> Agreement {
  histories = group_by_symbol(by_session)
  minority = minority_symbols(histories)
  between = histories
    .filter(history => history.size >= 2)
    .map(history => spread_across(history.map(picks => points_of(picks))))
  chance = by_session.map(groups => spread_across(groups.map(group => points_of(group.picks))))
  Agreement {
    symbols: histories.size,
    within: within_of(histories),
    minority_within: if minority.is_empty() { none } else { within_of(minority) },
    retested_symbols: between.size,
    between: if between.size >= minimums.symbols { score_of(mean(between)) } else { none },
    chance: score_of(mean(chance)),
  }
}

pub fn within_of(histories: [History]) -> Score {
  score_of(mean(histories.map(history => mean(history.map(picks => spread(points_of(picks)))))))
}

// True if more than half of the symbol's picks have this name.
spec fn has_name(history: History, name: ColorName) -> Bool {
  picks = history.flat_map(session => session)
  2 * picks.count(pick => pick.name == name) > picks.size
}

// True if more than half of the symbols have this name, but not all of them.
spec fn are_mostly(name: ColorName, histories: [History]) -> Bool {
  count = histories.count(history => has_name(history, name))
  2 * count > histories.size and count < histories.size
}

// If most symbols have one name, the minority are the others. Otherwise there are none. Symbols
// that were all left one color agree perfectly, which would hide guesses at the minority.
pub fn minority_symbols(histories: [History]) -> List<History> {
  claim result.is_empty() == every name: ColorName { not are_mostly(name, histories) }
  claim every name: ColorName {
    if are_mostly(name, histories) {
      identical(result, histories.filter(history => not has_name(history, name)))
    }
  }

  names = histories.map(history => usual_name(history))
  prove every name: ColorName {
    names.count(one => one == name) == histories.count(history => has_name(history, name))
  }

  common = naming.majority(names, out_of: names.size, name => name) else return []
  minority = histories.filter(history => usual_name(history) != common)
  prove identical(minority, histories.filter(history => not has_name(history, common)))
  prove are_mostly(common, histories) == not minority.is_empty()
  prove every name: ColorName { name == common or not are_mostly(name, histories) }
  minority
}

// Unlike a symbol's listed color, this sees only the picks that are scored.
fn usual_name(history: History) -> ColorName? {
  claim every name: ColorName { (result == name) == has_name(history, name) }

  picks = history.flat_map(session => copy session)
  naming.majority(picks, out_of: picks.size, pick => pick.name)
}

pub spec fn completed_in(session: Session, minimums: Minimums) -> List<SymbolPicks> {
  session.entries
    .filter(entry => entry.picks.size >= minimums.picks)
    .map(entry => SymbolPicks { symbol: entry.symbol, picks: entry.picks })
}

// Nothing affects a score but the picks for completed symbols.
pub proof fn only_picks_are_measured(a: [Session], b: [Session], minimums: Minimums) {
  require identical(
    a.map(session => completed_in(session, minimums)),
    b.map(session => completed_in(session, minimums)),
  )
  claim if measure(a, minimums) returns first and measure(b, minimums) returns second {
    first == second
  }
}
