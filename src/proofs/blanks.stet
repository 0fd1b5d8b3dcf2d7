// Lemmas that blank rows change none of a symbol's answers, and so not its color.
part of rules

proof fn blanks_make_no_copies(a: [Answer], b: [Answer]) {
  require differ_only_in_blanks(a, b)
  claim differ_only_in_blanks(without_copies(a), without_copies(b))

  same_copies(a, b)
}

spec fn picks_of(symbol: Symbol, entries: [Entry]) -> List<Pick> {
  entries.filter(entry => entry.symbol == symbol).flat_map(entry => entry.picks)
}

spec fn no_color_count_of(symbol: Symbol, entries: [Entry]) -> Int {
  entries.filter(entry => entry.symbol == symbol).sum(entry => entry.no_color_count)
}

// True if the symbol has the same picks in both, and as many answers of no color.
spec fn entries_match_for_symbol(symbol: Symbol, a: [Entry], b: [Entry]) -> Bool {
  identical(picks_of(symbol, a), picks_of(symbol, b))
    and no_color_count_of(symbol, a) == no_color_count_of(symbol, b)
}

spec fn answered(trials: [Answer]) -> List<Answer> {
  trials.filter(trial => trial.response is not :blank)
}

proof fn picks_ignore_blanks(symbol: Symbol, trials: [Answer]) {
  claim identical(
    picks_made(trials.filter(trial => trial.symbol == symbol)),
    picks_made(answered(trials).filter(trial => trial.symbol == symbol)),
  )
}

proof fn entries_ignore_blanks(symbol: Symbol, entries: [Entry], trials: [Answer]) {
  require are_entries_of(entries, trials)

  spec repeats = answered(trials).filter(trial => trial.symbol == symbol)
  claim identical(picks_of(symbol, entries), picks_made(repeats))
  claim no_color_count_of(symbol, entries) == repeats.count(trial => trial.response is :no_color)

  unfold are_entries_of(entries, trials)
  shown = trials.filter(trial => trial.symbol == symbol)
  picks_ignore_blanks(symbol, trials)
  prove shown.count(trial => trial.response is :no_color)
    == repeats.count(trial => trial.response is :no_color)
  own = entries.filter(entry => entry.symbol == symbol)
  prove own.size < 2 or own[0].symbol < own[1].symbol
  if own.size == 0 { prove shown.size == 0 } else { prove is_entry_of(own[0], shown) }
}

proof fn sessions_match_for_symbol(
  symbol: Symbol,
  a: Session,
  a_rows: [Answer],
  b: Session,
  b_rows: [Answer],
) {
  require a.label == b.label, differ_only_in_blanks(a_rows, b_rows)
  require are_entries_of(a.entries, counted_in(a.label, a_rows))
  require are_entries_of(b.entries, counted_in(b.label, b_rows))
  claim entries_match_for_symbol(symbol, a.entries, b.entries)

  a_trials = counted_in(a.label, a_rows)
  b_trials = counted_in(b.label, b_rows)
  answers_are_still_counted(a.label, a_rows, b_rows)
  answers_are_still_counted(a.label, b_rows, a_rows)
  same_members_sorted(answered(a_trials), answered(b_trials), is_before)
  entries_ignore_blanks(symbol, a.entries, a_trials)
  entries_ignore_blanks(symbol, b.entries, b_trials)
}

proof fn answers_are_still_counted(label: Str, a: [Answer], b: [Answer]) {
  require differ_only_in_blanks(a, b)
  claim every row in answered(counted_in(label, a)) { answered(counted_in(label, b)).has(row) } by {
    prove counted(a).has(row) and row.session == label and row.response is not :blank
    prove counted(b).has(row)
  }
}

spec fn each_session_matches_for_symbol(symbol: Symbol, a: [Session], b: [Session]) -> Bool {
  a.size == b.size
    and every at, one in a { entries_match_for_symbol(symbol, one.entries, b[at].entries) }
}

proof fn matches_add_up(symbol: Symbol, a: [Session], b: [Session]) {
  require each_session_matches_for_symbol(symbol, a, b)
  decreases a.size
  claim entries_match_for_symbol(
    symbol,
    a.flat_map(one => one.entries),
    b.flat_map(one => one.entries),
  )

  if a.size > 0 { matches_add_up(symbol, a[..a.size - 1], b[..b.size - 1]) }
}

proof fn same_answers_are_named_alike(
  symbol: Symbol,
  a: [Session],
  b: [Session],
  minimums: Minimums,
) {
  require each_session_matches_for_symbol(symbol, a, b)
  claim if palette.palette_of(a, minimums) returns first
      and palette.palette_of(b, minimums) returns second {
    first.get(symbol)?.association == second.get(symbol)?.association
  }

  // The pooled answers are the same.
  matches_add_up(symbol, a, b)

  // They're all that a color depends on.
  palette.only_answers_are_named(symbol, a, b, minimums)
}

// The same sessions are usable with or without the blanks, and each has the same answers.
proof fn same_usable_answers(
  symbol: Symbol,
  a: [Session],
  a_rows: [Answer],
  b: [Session],
  b_rows: [Answer],
  minimums: Minimums,
) {
  require are_sessions_of(a, a_rows),
    are_sessions_of(b, b_rows),
    differ_only_in_blanks(a_rows, b_rows)

  spec a_usable = a.filter(one => screening.is_usable(one, minimums))
  spec b_usable = b.filter(one => screening.is_usable(one, minimums))
  claim each_session_matches_for_symbol(symbol, a_usable, b_usable)
  claim each_session_has_same_picks(a_usable, b_usable)

  same_picks_by_session(a, a_rows, b, b_rows)
  sessions_reduce_to_picks(a, minimums)
  sessions_reduce_to_picks(b, minimums)
  prove identical(a_usable.map(picked_in), b_usable.map(picked_in))
  prove a_usable.size == b_usable.size
  prove every at, one in a_usable {
    entries_match_for_symbol(symbol, one.entries, b_usable[at].entries)
  } by {
    prove identical(a_usable.map(picked_in)[at], b_usable.map(picked_in)[at])
    sessions_match_for_symbol(symbol, one, a_rows, b_usable[at], b_rows)
  }
}
