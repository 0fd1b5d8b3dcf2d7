// Lemmas that the same counted colors give the same picks, session by session.
part of rules

// What's left of a session once everything but its picks is taken out.
spec data Picked { label: Text, symbols: List<SymbolPicks> }

spec fn picks_by_symbol(entries: [Entry]) -> List<SymbolPicks> {
  entries
    .filter(entry => entry.picks.size > 0)
    .map(entry => SymbolPicks { symbol: entry.symbol, picks: entry.picks })
}

spec fn picked_in(one: Session) -> Picked {
  Picked { label: one.label, symbols: picks_by_symbol(one.entries) }
}

spec fn has_picks(picked: Picked) -> Bool { picked.symbols.size > 0 }

spec fn picks_by_session(sessions: [Session]) -> List<Picked> {
  sessions.map(picked_in).filter(has_picks)
}

proof fn picks_come_from_colors(trials: [Answer], symbol: Symbol) {
  claim identical(
    picks_made(trials.filter(trial => trial.symbol == symbol)),
    picks_made(trials.filter(is_color).filter(trial => trial.symbol == symbol)),
  )
  claim (picks_made(trials.filter(trial => trial.symbol == symbol)).size > 0)
    == any trial in trials.filter(is_color) { trial.symbol == symbol }
}

proof fn picks_by_symbol_are_shared(
  a: [Entry],
  a_trials: [Answer],
  b: [Entry],
  b_trials: [Answer],
) {
  require are_entries_of(a, a_trials), are_entries_of(b, b_trials)
  require identical(a_trials.filter(is_color), b_trials.filter(is_color))
  claim picks_by_symbol(a).strictly_sorted((x, y) => x.symbol < y.symbol)
  claim every x in picks_by_symbol(a) {
    any y in picks_by_symbol(b) { identical(x, y) }
  }

  prove every entry in a {
    if entry.picks.size > 0 {
      any other in b {
        other.symbol == entry.symbol and identical(other.picks, entry.picks)
      }
    }
  } by {
    picks_come_from_colors(a_trials, entry.symbol)
    picks_come_from_colors(b_trials, entry.symbol)
  }
}

proof fn same_picks_by_symbol(a: [Entry], a_trials: [Answer], b: [Entry], b_trials: [Answer]) {
  require are_entries_of(a, a_trials), are_entries_of(b, b_trials)
  require identical(a_trials.filter(is_color), b_trials.filter(is_color))
  claim identical(picks_by_symbol(a), picks_by_symbol(b))

  picks_by_symbol_are_shared(a, a_trials, b, b_trials)
  picks_by_symbol_are_shared(b, b_trials, a, a_trials)
  same_members_sorted(picks_by_symbol(a), picks_by_symbol(b), (x, y) => x.symbol < y.symbol)
}

proof fn same_colors_in_session(label: Str, a: [Answer], b: [Answer]) {
  require have_same_counted_colors(a, b)

  spec a_colors = counted_in(label, a).filter(is_color)
  spec b_colors = counted_in(label, b).filter(is_color)
  claim identical(a_colors, b_colors)

  prove every row in a_colors { b_colors.has(row) } by { prove counted(b).has(row) }
  prove every row in b_colors { a_colors.has(row) } by {
    prove counted(b).has(row) and row.session == label and is_color(row)
  }

  same_members_sorted(a_colors, b_colors, is_before)
}

proof fn picks_need_a_color(entries: [Entry], trials: [Answer]) {
  require are_entries_of(entries, trials), picks_by_symbol(entries).size > 0
  claim trials.filter(is_color).size > 0

  picks_come_from_colors(trials, picks_by_symbol(entries)[0].symbol)
}

proof fn picks_by_session_are_shared(
  a: [Session],
  a_rows: [Answer],
  b: [Session],
  b_rows: [Answer],
) {
  require are_sessions_of(a, a_rows),
    are_sessions_of(b, b_rows),
    have_same_counted_colors(a_rows, b_rows)
  claim picks_by_session(a).strictly_sorted((x, y) => x.label < y.label)
  claim every x in picks_by_session(a) {
    any y in picks_by_session(b) { identical(x, y) }
  }

  prove every one in a {
    if picks_by_symbol(one.entries).size > 0 {
      any other in b {
        other.label == one.label
          and identical(picks_by_symbol(one.entries), picks_by_symbol(other.entries))
      }
    }
  } by {
    a_trials = counted_in(one.label, a_rows)
    b_trials = counted_in(one.label, b_rows)
    same_colors_in_session(one.label, a_rows, b_rows)
    picks_need_a_color(one.entries, a_trials)
    if b.first_where(other => other.label == one.label) is some(other) {
      same_picks_by_symbol(one.entries, a_trials, other.entries, b_trials)
    }
  }
}

proof fn same_picks_by_session(a: [Session], a_rows: [Answer], b: [Session], b_rows: [Answer]) {
  require are_sessions_of(a, a_rows),
    are_sessions_of(b, b_rows),
    have_same_counted_colors(a_rows, b_rows)
  claim identical(picks_by_session(a), picks_by_session(b))

  picks_by_session_are_shared(a, a_rows, b, b_rows)
  picks_by_session_are_shared(b, b_rows, a, a_rows)

  // Both lists are in order and have the same members, so they're the same list.
  same_members_sorted(picks_by_session(a), picks_by_session(b), (x, y) => x.label < y.label)
}

proof fn colors_are_still_counted(a: [Answer], b: [Answer]) {
  require a.filter(is_color) == b.filter(is_color), colors_have_own_trials(b)
  claim every row in counted(a) { not is_color(row) or counted(b).has(row) }

  prove every row in a {
    if is_color(row) and is_undisputed(row, a) { is_undisputed(row, b) }
  }
}
