// Lemmas that sorting finds each session's rows, each trial's rows and each symbol's entries.
part of session

// A session's own rows are all that decide which of them count.
proof fn counted_by_session(rows: [Answer], label: Str, answers: [Answer]) {
  require every row in rows { row.session == label and answers.has(row) }
  require every row in answers { row.session != label or rows.has(row) }
  claim identical(counted(rows), counted_in(label, answers))

  prove every row in rows { is_undisputed(row, rows) == is_undisputed(row, answers) }

  same_members_sorted(counted(rows), counted_in(label, answers), is_before)
}

// Once the answers are sorted, each run with the same label is the whole of one session.
proof fn runs_are_sessions(runs: [[Answer]], sorted: [Answer], answers: [Answer]) {
  require sorted.sorted(is_before), is_permutation(sorted, answers)
  require identical(runs, sorted.chunks_by(row => row.session))
  claim every rows in runs { rows.size > 0 }
  claim runs.strictly_sorted((a, b) => a[0].session < b[0].session)
  claim every row in answers {
    any rows in runs { rows[0].session == row.session }
  }

  claim every rows in runs { answers.has(rows[0]) and is_one_sorted_session(rows) }
  claim every rows in runs {
    identical(counted(rows), counted_in(rows[0].session, answers))
  }

  permutation_has_same_items(sorted, answers)
  runs_are_groups(sorted, row => row.session, (a, b) => a < b)
  prove every rows in runs { is_one_sorted_session(rows) }
  prove every rows in runs {
    identical(counted(rows), counted_in(rows[0].session, answers))
  } by {
    prove every row in rows { row.session == rows[0].session and answers.has(row) }
    counted_by_session(rows, rows[0].session, answers)
  }
}

spec fn lead_of(trial_rows: [Answer]) -> Answer {
  require trial_rows.size > 0
  claim trial_rows.has(result)
  claim (result.response is :blank) == trial_rows.all(row => row.response is :blank)

  trial_rows.first_where(row => row.response is not :blank) else trial_rows[0]
}

spec fn undisputed_leads(runs: [[Answer]], rows: [Answer]) -> List<Answer> {
  require every trial_rows in runs { trial_rows.size > 0 }

  runs.map(trial_rows => lead_of(trial_rows)).filter(row => is_undisputed(row, rows))
}

// In a sorted session, each run is all of one trial's rows, so its lead row can stand for it.
proof fn runs_are_trials(runs: [[Answer]], rows: [Answer]) {
  require is_one_sorted_session(rows)
  require identical(runs, rows.chunks_by(row => (row.symbol, row.trial)))
  claim every trial_rows in runs {
    trial_rows.all(row => row.response == lead_of(trial_rows).response or row.response is :blank)
      == is_undisputed(lead_of(trial_rows), rows)
  }

  claim identical(undisputed_leads(runs, rows), counted(rows))

  unfold is_one_sorted_session(rows)
  runs_are_groups(rows, row => (row.symbol, row.trial), (a, b) => a < b)
  prove every trial_rows in runs {
    rows.has(lead_of(trial_rows)) and is_same_trial(lead_of(trial_rows), trial_rows[0])
  }

  leads = runs.map(trial_rows => lead_of(trial_rows))
  trials = undisputed_leads(runs, rows)
  prove leads.strictly_sorted(is_before)
  prove every row in leads { rows.has(row) }
  prove every row in rows { not is_undisputed(row, rows) or leads.has(row) }
  prove trials.strictly_sorted(is_before)
  prove every row in trials { counted(rows).has(row) }
  prove every row in counted(rows) { trials.has(row) }
  same_members_sorted(trials, counted(rows), is_before)
}

// Once all of the sessions' entries are sorted, each run is all of one symbol's.
proof fn runs_are_symbols(runs: [[Entry]], sorted: [Entry], sessions: [Session]) {
  require sorted.sorted((a, b) => a.symbol < b.symbol)
  require is_permutation(sorted, sessions.flat_map(session => session.entries))
  require identical(runs, sorted.chunks_by(entry => entry.symbol))
  claim every parts in runs {
    parts.size > 0 and is_permutation(parts, entries_for(parts[0].symbol, sessions))
  }

  claim runs.strictly_sorted((a, b) => a[0].symbol < b[0].symbol)
  claim every symbol: Symbol {
    entries_for(symbol, sessions).is_empty() or any parts in runs { parts[0].symbol == symbol }
  }

  runs_are_groups(sorted, entry => entry.symbol, (a, b) => a < b)
}

proof fn pool_ignores_order(pool: Entry, a: [Entry], b: [Entry]) {
  require is_pool_of(pool, a), is_permutation(a, b)
  claim is_pool_of(pool, b)

  a_picks = a.flat_map(part => part.picks)
  b_picks = b.flat_map(part => part.picks)
  prove every pick in a_picks + b_picks { a_picks.count_of(pick) == b_picks.count_of(pick) } by {
    pick_counts_add_up(a, pick)
  }
}

proof fn pick_counts_add_up(parts: [Entry], pick: Pick) {
  claim parts.flat_map(part => part.picks).count_of(pick)
    == parts.sum(part => part.picks.count_of(pick))
}
