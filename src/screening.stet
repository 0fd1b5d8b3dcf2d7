// Decides which sessions can be scored, and whether a volunteer or a kind can be scored at all.
import ./color
import ./naming { ColorName }
import ./session { Entry, Pick, Session }

// Agreement takes two picks, and telling symbols apart takes two symbols.
pub type Minimum = Int where it >= 2

pub const default_picks = 3
pub const default_symbols = 8

pub data Minimums {
  picks: Minimum = default_picks,      // Colors picked for a symbol in one session, to complete it.
  symbols: Minimum = default_symbols,  // Symbols completed in a session, to score it.
}

pub type Flaw = too_few_symbols | one_color

pub fn completed_entries(session: Session, minimums: Minimums) -> List<Entry> {
  session.entries.filter(entry => entry.picks.size >= minimums.picks)
}

pub fn picks_in(entries: [Entry]) -> List<Pick> { entries.flat_map(entry => entry.picks) }

// In CIELUV. It catches a cluster of picks that straddles the border between two names.
const same_color_radius = 30.0

fn is_nearly_all(part: Int, whole: Int) -> Bool { 5 * part >= 4 * whole }

// Four picks in five have the same name, or are within 30 of their median.
pub spec fn is_nearly_one_color(picks: [Pick]) -> Bool {
  opaque
  if any name: ColorName { 5 * picks.count(pick => pick.name == name) >= 4 * picks.size } {
    return true
  }

  if picks.size > Size.max_items() { return false }  // No list in a running program is this long.
  center = color.center_of(picks.map(pick => pick.point))
  5 * picks.count(pick => pick.point.distance_to(center) <= 30.0) >= 4 * picks.size
}

pub fn is_one_color(picks: [Pick]) -> Bool {
  claim result == is_nearly_one_color(picks)

  for name in ColorName.all {
    if is_nearly_all(picks.count(pick => pick.name == name), picks.size) { return true }
  }

  center = color.center_of(picks.map(pick => pick.point))
  nearby = picks.count(pick => pick.point.distance_to(center) <= same_color_radius)
  is_nearly_all(nearby, picks.size)
}

// Each session is judged alone. Otherwise an all-red session and an all-blue one would pass as
// varied, and each would score perfectly.
pub fn session_flaw(session: Session, minimums: Minimums) -> Flaw? {
  claim (result == :too_few_symbols) == not has_enough_symbols(session, minimums)
  claim (result is none) == is_usable(session, minimums)

  completed = completed_entries(session, minimums)
  if completed.size < minimums.symbols { return :too_few_symbols }
  if is_one_color(picks_in(completed)) { :one_color } else { none }
}

pub fn usable_sessions(sessions: [Session], minimums: Minimums) -> List<Session> {
  claim identical(result, sessions.filter(session => is_usable(session, minimums)))

  sessions.filter(session => session_flaw(session, minimums) is none)
}

pub fn all_picks(sessions: [Session]) -> List<Pick> {
  claim identical(result, sessions.flat_map(one => one.entries.flat_map(entry => entry.picks)))

  sessions.flat_map(session => picks_in(session.entries))
}

pub spec fn has_enough_symbols(session: Session, minimums: Minimums) -> Bool {
  session.entries.count(entry => entry.picks.size >= minimums.picks) >= minimums.symbols
}

pub spec fn is_usable(session: Session, minimums: Minimums) -> Bool {
  completed = session.entries.filter(entry => entry.picks.size >= minimums.picks)
  has_enough_symbols(session, minimums)
    and not is_nearly_one_color(completed.flat_map(entry => entry.picks))
}

pub spec fn is_scorable(sessions: [Session], minimums: Minimums) -> Bool {
  picks = sessions.flat_map(one => one.entries.flat_map(entry => entry.picks))
  sessions.any(session => is_usable(session, minimums)) and not is_nearly_one_color(picks)
}

// Returns none if the sessions can be scored. They may be whole, or hold only one kind of symbol.
pub fn why_unscorable(sessions: [Session], minimums: Minimums) -> Flaw? {
  claim (result == :too_few_symbols)
    == every session in sessions { not has_enough_symbols(session, minimums) }
  claim (result is none) == is_scorable(sessions, minimums)

  flaws = sessions.map(session => session_flaw(session, minimums))
  if flaws.all(flaw => flaw == :too_few_symbols) { return :too_few_symbols }
  if flaws.all(flaw => flaw is not none) or is_one_color(all_picks(sessions)) { return :one_color }
  none
}
