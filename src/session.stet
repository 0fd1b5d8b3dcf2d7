// Sorts one volunteer's answers into sessions, with each trial counted once.
part proofs/session

import ./answer { Answer }
import ./color { Luv, Rgb }
import ./naming { ColorName }
import ./proofs/runs { runs_are_groups }
import ./symbol { Symbol, SymbolKind }
import ./trials { counted, counted_in, is_before, is_same_trial, is_undisputed }

// A color that was chosen on one trial.
pub data Pick { color: Rgb, point: Luv, name: ColorName }

pub fn Pick.new(color: Rgb) -> Pick {
  claim never panics

  Pick { color, point: color.to_luv(), name: naming.name_of(color) }
}

// How one symbol was answered.
pub data Entry { symbol: Symbol, picks: List<Pick>, no_color_count: Size }

pub data Session {
  label: Text,
  entries: List<Entry>,  // One for each symbol, in order.
  duplicate_rows: Size = 0,
  conflicting_trials: Size = 0,
  has_shared_trials: Bool = false,
  blank_trials: Size = 0,
  is_unshuffled: Bool = false,
}

// Returns the sessions as if they held only one kind of symbol. They're for scoring, not for notes.
pub fn with_only(kind: SymbolKind, sessions: [Session]) -> List<Session> {
  claim are_parts_of(result, kind, sessions)

  sessions.map(whole => Session {
    label: whole.label,
    entries: whole.entries.filter(entry => entry.symbol.kind() == kind),
  })
}

pub spec fn are_parts_of(parts: [Session], kind: SymbolKind, wholes: [Session]) -> Bool {
  parts.size == wholes.size and every at, whole in wholes {
    parts[at].label == whole.label
      and identical(parts[at].entries, whole.entries.filter(entry => entry.symbol.kind() == kind))
  }
}

// A pick for each trial that was answered with a color, and for no other.
pub spec fn picks_made(trials: [Answer]) -> List<Pick> {
  claim every pick in result {
    pick.name == naming.name_of(pick.color)
      and any trial in trials { trial.response == :color(pick.color) }
  }

  trials.filter_map(trial => if trial.response is :color(color) { Pick(color) } else { none })
}

// True if there's one entry for each of the trials' symbols, in order, with just its own answers.
pub spec fn are_entries_of(entries: [Entry], trials: [Answer]) -> Bool {
  opaque
  entries.strictly_sorted((a, b) => a.symbol < b.symbol)
    and (every trial in trials {
      any entry in entries { entry.symbol == trial.symbol }
    })
    and (every entry in entries {
      any trial in trials { trial.symbol == entry.symbol }
    })
    and every entry in entries {
      is_entry_of(entry, trials.filter(trial => trial.symbol == entry.symbol))
    }
}

pub spec fn is_entry_of(entry: Entry, repeats: [Answer]) -> Bool {
  identical(entry.picks, picks_made(repeats))
    and entry.no_color_count == repeats.count(trial => trial.response is :no_color)
}

// True if there's one session for each label, in order, made of just the trials that count in it.
pub spec fn are_sessions_of(sessions: [Session], answers: [Answer]) -> Bool {
  sessions.strictly_sorted((a, b) => a.label < b.label)
    and (every row in answers {
      any session in sessions { session.label == row.session }
    })
    and (every session in sessions {
      any row in answers { row.session == session.label }
    })
    and every session in sessions {
      are_entries_of(session.entries, counted_in(session.label, answers))
    }
}

// The result is sorted throughout, so nothing that follows depends on the order of the rows.
pub fn sessions_of(take answers: List<Answer>) -> List<Session> {
  claim are_sessions_of(result, old answers)

  answers.sort_by(row => (row.session[..], row.symbol, row.trial))
  by_session = answers.chunks_by(row => row.session[..])
  proof runs_are_sessions(by_session, answers, old answers)
  sessions = by_session.map(rows => session_of(rows))
  prove every at, session in sessions { session.label == by_session[at][0].session }

  prove every row in old answers {
    any session in sessions { session.label == row.session }
  }

  sessions
}

fn session_of(rows: [Answer]) -> Session {
  require not rows.is_empty()
  proved require is_one_sorted_session(rows)
  claim result.label == rows[0].session
  claim are_entries_of(result.entries, counted(rows))

  Sifted { trials, duplicate_rows, conflicting_trials } = sift(rows)
  entries = entries_of(trials)
  Session {
    label: rows[0].session,
    is_unshuffled: is_unshuffled(trials, entries.size),
    entries,
    duplicate_rows,
    conflicting_trials,
    has_shared_trials: has_shared_trials(rows),
    blank_trials: trials.count(trial => trial.response is :blank),
  }
}

spec fn is_one_sorted_session(rows: [Answer]) -> Bool {
  opaque
  rows.sorted(is_before) and every row in rows { row.session == rows[0].session }
}

data Sifted { trials: List<Answer>, duplicate_rows: Size, conflicting_trials: Size }

// Keeps one row for each trial, unless it has two different answers.
fn sift(rows: [Answer]) -> Sifted {
  proved require is_one_sorted_session(rows)
  claim identical(result.trials, counted(rows))

  by_trial = rows.chunks_by(row => (row.symbol, row.trial))
  proof runs_are_trials(by_trial, rows)

  var trials = List<Answer>(), duplicate_rows = 0, conflicting_trials = 0
  for at, trial_rows in by_trial {
    invariant identical(trials, undisputed_leads(by_trial[..at], rows))

    lead = lead_row(trial_rows)
    if trial_rows.all(row => row.response == lead.response or row.response is :blank) {
      trials.push(lead)
      duplicate_rows += trial_rows.size - 1
    } else {
      conflicting_trials += 1  // There's no telling which row is right, so none is used.
    }
  }

  Sifted { trials, duplicate_rows, conflicting_trials }
}

// Returns the row that stands for a trial. A blank gives way, since a later export may fill it in.
fn lead_row(trial_rows: [Answer]) -> read Answer {
  require not trial_rows.is_empty()
  claim result == lead_of(trial_rows)

  trial_rows[trial_rows.find_where(row => row.response is not :blank) else 0]
}

fn entries_of(trials: [Answer]) -> List<Entry> {
  proved require trials.sorted((a, b) => a.symbol < b.symbol)
  claim are_entries_of(result, trials)

  proof runs_are_groups(trials, trial => trial.symbol, (a, b) => a < b)
  trials.chunks_by(trial => trial.symbol).map(repeats => entry_of(repeats))
}

fn entry_of(repeats: [Answer]) -> Entry {
  require not repeats.is_empty()

  // The picks, which are all that gets scored, are the colors that were chosen and nothing else.
  claim result.symbol == repeats[0].symbol and is_entry_of(result, repeats)

  var picks = List<Pick>()
  for at, trial in repeats {
    invariant identical(picks, picks_made(repeats[..at]))

    if trial.response is :color(color) { picks.push(Pick(color)) }
  }

  Entry {
    symbol: repeats[0].symbol,
    picks,
    no_color_count: repeats.count(trial => trial.response is :no_color),
  }
}

// One sitting shows one symbol at each position, so two at the same one suggest two sittings.
fn has_shared_trials(rows: [Answer]) -> Bool {
  var shown = Map<Int, Symbol>()
  for row in rows {
    if row.response is :blank { continue }
    if shown.get_or_insert(row.trial, row.symbol) != row.symbol { return true }
  }

  false
}

// True if most repeats came straight after the same symbol, when the last pick is easy to recall.
fn is_unshuffled(trials: [Answer], symbol_count: Int) -> Bool {
  shown = trials.sorted_by(answer => answer.trial)
  back_to_back = shown.size - shown.chunks_by(answer => answer.symbol).size
  repeats = shown.size - symbol_count
  symbol_count > 1 and 2 * back_to_back > repeats
}

// A symbol's entries in all of the sessions.
pub spec fn entries_for(symbol: Symbol, sessions: [Session]) -> List<Entry> {
  sessions.flat_map(session => session.entries).filter(entry => entry.symbol == symbol)
}

// True if it has all of its parts' picks, and apart from those, all of their answers of no color.
pub spec fn is_pool_of(pool: Entry, parts: [Entry]) -> Bool {
  is_permutation(pool.picks, parts.flat_map(part => part.picks))
    and pool.no_color_count == parts.sum(part => part.no_color_count)
}

// Returns one entry for each symbol, in order, with its answers from all of the sessions.
pub fn pooled_entries(sessions: [Session]) -> List<Entry> {
  claim result.strictly_sorted((a, b) => a.symbol < b.symbol)
  claim every pool in result { is_pool_of(pool, entries_for(pool.symbol, sessions)) }
  claim every symbol: Symbol {
    entries_for(symbol, sessions).is_empty() or any pool in result { pool.symbol == symbol }
  }

  var entries = sessions.flat_map(session => session.entries)
  entries.sort_by(entry => entry.symbol)
  by_symbol = entries.chunks_by(entry => entry.symbol)
  proof runs_are_symbols(by_symbol, entries, sessions)
  pools = by_symbol.map(parts => pool_of(parts))
  prove every at, pool in pools { is_pool_of(pool, entries_for(pool.symbol, sessions)) } by {
    pool_ignores_order(pool, by_symbol[at], entries_for(pool.symbol, sessions))
  }

  pools
}

fn pool_of(parts: [Entry]) -> Entry {
  require not parts.is_empty()
  claim result.symbol == parts[0].symbol and is_pool_of(result, parts)

  Entry {
    symbol: parts[0].symbol,
    picks: parts.flat_map(part => part.picks),
    no_color_count: parts.sum(part => part.no_color_count),
  }
}
