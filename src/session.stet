// Sorts one volunteer's answers into sessions, with each trial counted once.
import ./answer { Answer }
import ./color { Luv, Rgb }
import ./naming { ColorName }
import ./symbol { Symbol }

// A color that was chosen on one trial.
pub data Pick { color: Rgb, point: Luv, name: ColorName }

pub fn Pick.new(color: Rgb) -> Pick {
  Pick { color, point: color.to_luv(), name: naming.name_of(color) }
}

// How one symbol was answered.
pub data Entry { symbol: Symbol, picks: List<Pick>, no_color_count: Size }

pub data Session {
  label: Text,
  entries: List<Entry>,  // One for each symbol, in order.
  duplicate_rows: Size = 0,
  conflicting_trials: Size = 0,
  blank_trials: Size = 0,
  is_unshuffled: Bool = false,
}

// The result is sorted throughout, so nothing that follows depends on the order of the rows.
pub fn sessions_of(answers: [Answer]) -> List<Session> {
  sorted = answers.sorted_by(row => (row.session[..], row.symbol, row.trial))
  sorted.chunks_by(row => row.session[..]).map(rows => session_of(rows))
}

fn session_of(rows: [Answer]) -> Session {
  require not rows.is_empty()

  var trials = List<Answer>(), duplicate_rows = 0, conflicting_trials = 0
  for copies in rows.chunks_by(row => (row.symbol, row.trial)) {
    if copies.all(row => row.response == copies[0].response) {
      trials.push(copies[0])
      duplicate_rows += copies.size - 1
    } else {
      conflicting_trials += 1  // There's no telling which row is right, so none is used.
    }
  }

  entries = trials.chunks_by(trial => trial.symbol).map(repeats => entry_of(repeats))
  Session {
    label: rows[0].session,
    is_unshuffled: is_unshuffled(trials, entries.size),
    entries,
    duplicate_rows,
    conflicting_trials,
    blank_trials: trials.count(trial => trial.response is :blank),
  }
}

fn entry_of(repeats: [Answer]) -> Entry {
  require not repeats.is_empty()

  // The picks, which are all that gets scored, are the colors that were chosen and nothing else.
  claim result.picks.size == repeats.count(trial => trial.response is :color(_))
  claim every pick in result.picks {
    any trial in repeats { trial.response == :color(pick.color) }
  }

  var picks = List<Pick>()
  for trial in repeats {
    if trial.response is :color(color) { picks.push(Pick(color)) }
  }

  Entry {
    symbol: repeats[0].symbol,
    picks,
    no_color_count: repeats.count(trial => trial.response is :no_color),
  }
}

// True if most repeats came straight after the same symbol, when the last pick is easy to recall.
fn is_unshuffled(trials: [Answer], symbol_count: Int) -> Bool {
  shown = trials.sorted_by(answer => answer.trial)
  back_to_back = shown.size - shown.chunks_by(answer => answer.symbol).size
  repeats = shown.size - symbol_count
  symbol_count > 1 and 2 * back_to_back > repeats
}

// Returns one entry for each symbol, in order, with its answers from all of the sessions.
pub fn pooled_entries(sessions: [Session]) -> List<Entry> {
  var entries = sessions.flat_map(session => session.entries)
  entries.sort_by(entry => entry.symbol)
  entries.chunks_by(entry => entry.symbol).map(parts => Entry {
    symbol: parts[0].symbol,
    picks: parts.flat_map(part => part.picks),
    no_color_count: parts.sum(part => part.no_color_count),
  })
}
