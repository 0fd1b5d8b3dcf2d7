part of rules

spec fn was_chosen(pick: Pick, symbol: Symbol, answers: [Answer]) -> Bool {
  pick.name == naming.name_of(pick.color)
    and any row in answers { row.symbol == symbol and row.response == :color(pick.color) }
}

proof fn picks_come_from_rows(one: Session, sessions: [Session], answers: [Answer]) {
  require are_sessions_of(sessions, answers), any other in sessions { identical(other, one) }
  claim one.entries.strictly_sorted((a, b) => a.symbol < b.symbol)
  claim every entry in one.entries {
    every pick in entry.picks { was_chosen(pick, entry.symbol, answers) }
  }

  trials = counted_in(one.label, answers)
  prove are_entries_of(one.entries, trials)
  unfold are_entries_of(one.entries, trials)
  prove every trial in trials { answers.has(trial) }
  prove every entry in one.entries {
    every pick in entry.picks { was_chosen(pick, entry.symbol, answers) }
  } by {
    repeats = trials.filter(trial => trial.symbol == entry.symbol)
    prove any trial in repeats { trial.response == :color(pick.color) }
  }
}

proof fn few_entries_are_completed(
  entries: [Entry],
  symbols: [Symbol],
  answers: [Answer],
  least: Int,
) {
  require least > 0, entries.strictly_sorted((a, b) => a.symbol < b.symbol)
  require every row in answers {
    if row.response is :color(_) { symbols.has(row.symbol) }
  }

  require every entry in entries {
    every pick in entry.picks { was_chosen(pick, entry.symbol, answers) }
  }

  claim entries.count(entry => entry.picks.size >= least) <= symbols.size

  completed = entries.filter(entry => entry.picks.size >= least)
  prove every entry in entries {
    entry.picks.size == 0 or was_chosen(entry.picks[0], entry.symbol, answers)
  }

  pigeonhole(completed, entry => entry.symbol, symbols)
}

// What's left of a session once everything but its picks is taken out.
spec data Picked { label: Text, symbols: List<SymbolPicks> }

spec fn picks_by_symbol(entries: [Entry]) -> List<SymbolPicks> {
  entries
    .filter(entry => entry.picks.size > 0)
    .map(entry => SymbolPicks { symbol: entry.symbol, picks: entry.picks })
}

spec fn picked_in(one: Session) -> Picked {
  Picked { label: one.label, symbols: picks_by_symbol(one.entries) }
}

spec fn has_picks(picked: Picked) -> Bool { picked.symbols.size > 0 }

spec fn picks_by_session(sessions: [Session]) -> List<Picked> {
  sessions.map(picked_in).filter(has_picks)
}

spec fn colored(trials: [Answer]) -> List<Answer> {
  trials.filter(trial => trial.response is :color(_))
}

// The next lemmas show that the same counted colors give the same picks, session by session.
proof fn picks_come_from_colors(trials: [Answer], symbol: Symbol) {
  claim identical(
    picks_made(trials.filter(trial => trial.symbol == symbol)),
    picks_made(colored(trials).filter(trial => trial.symbol == symbol)),
  )
  claim (picks_made(trials.filter(trial => trial.symbol == symbol)).size > 0)
    == any trial in colored(trials) { trial.symbol == symbol }
}

proof fn picks_by_symbol_are_shared(
  a: [Entry],
  a_trials: [Answer],
  b: [Entry],
  b_trials: [Answer],
) {
  require are_entries_of(a, a_trials), are_entries_of(b, b_trials)
  require identical(colored(a_trials), colored(b_trials))
  claim picks_by_symbol(a).strictly_sorted((x, y) => x.symbol < y.symbol)
  claim every x in picks_by_symbol(a) {
    any y in picks_by_symbol(b) { identical(x, y) }
  }

  prove every entry in a {
    if entry.picks.size > 0 {
      any other in b {
        other.symbol == entry.symbol and identical(other.picks, entry.picks)
      }
    }
  } by {
    picks_come_from_colors(a_trials, entry.symbol)
    picks_come_from_colors(b_trials, entry.symbol)
  }
}

proof fn same_picks_by_symbol(a: [Entry], a_trials: [Answer], b: [Entry], b_trials: [Answer]) {
  require are_entries_of(a, a_trials), are_entries_of(b, b_trials)
  require identical(colored(a_trials), colored(b_trials))
  claim identical(picks_by_symbol(a), picks_by_symbol(b))

  picks_by_symbol_are_shared(a, a_trials, b, b_trials)
  picks_by_symbol_are_shared(b, b_trials, a, a_trials)
  same_members_sorted(picks_by_symbol(a), picks_by_symbol(b), (x, y) => x.symbol < y.symbol)
}

proof fn same_colors_in_session(label: Str, a: [Answer], b: [Answer]) {
  require have_same_colors(a, b)
  claim identical(colored(counted_in(label, a)), colored(counted_in(label, b)))

  prove every row in colored(counted_in(label, a)) { colored(counted_in(label, b)).has(row) } by {
    prove counted(b).has(row)
  }

  prove every row in colored(counted_in(label, b)) { colored(counted_in(label, a)).has(row) } by {
    prove counted(b).has(row) and row.session == label and row.response is :color(_)
  }

  same_members_sorted(colored(counted_in(label, a)), colored(counted_in(label, b)), is_before)
}

proof fn picks_need_a_color(entries: [Entry], trials: [Answer]) {
  require are_entries_of(entries, trials), picks_by_symbol(entries).size > 0
  claim colored(trials).size > 0

  picks_come_from_colors(trials, picks_by_symbol(entries)[0].symbol)
}

proof fn picks_by_session_are_shared(
  a: [Session],
  a_rows: [Answer],
  b: [Session],
  b_rows: [Answer],
) {
  require are_sessions_of(a, a_rows), are_sessions_of(b, b_rows), have_same_colors(a_rows, b_rows)
  claim picks_by_session(a).strictly_sorted((x, y) => x.label < y.label)
  claim every x in picks_by_session(a) {
    any y in picks_by_session(b) { identical(x, y) }
  }

  prove every one in a {
    if picks_by_symbol(one.entries).size > 0 {
      any other in b {
        other.label == one.label
          and identical(picks_by_symbol(one.entries), picks_by_symbol(other.entries))
      }
    }
  } by {
    a_trials = counted_in(one.label, a_rows)
    b_trials = counted_in(one.label, b_rows)
    same_colors_in_session(one.label, a_rows, b_rows)
    picks_need_a_color(one.entries, a_trials)
    if b.first_where(other => other.label == one.label) is some(other) {
      same_picks_by_symbol(one.entries, a_trials, other.entries, b_trials)
    }
  }
}

proof fn same_picks_by_session(a: [Session], a_rows: [Answer], b: [Session], b_rows: [Answer]) {
  require are_sessions_of(a, a_rows), are_sessions_of(b, b_rows), have_same_colors(a_rows, b_rows)
  claim identical(picks_by_session(a), picks_by_session(b))

  picks_by_session_are_shared(a, a_rows, b, b_rows)
  picks_by_session_are_shared(b, b_rows, a, a_rows)

  // Both lists are in order and have the same members, so they're the same list.
  same_members_sorted(picks_by_session(a), picks_by_session(b), (x, y) => x.label < y.label)
}

// The rest show that screening and scoring see nothing of the sessions but those picks.
spec fn completed_of(symbols: [SymbolPicks], minimums: Minimums) -> List<SymbolPicks> {
  symbols.filter(group => group.picks.size >= minimums.picks)
}

spec fn has_enough(symbols: [SymbolPicks], minimums: Minimums) -> Bool {
  claim if result { symbols.size > 0 }

  completed_of(symbols, minimums).size >= minimums.symbols
}

spec fn passes(symbols: [SymbolPicks], minimums: Minimums) -> Bool {
  has_enough(symbols, minimums)
    and not screening.is_nearly_one_color(
      completed_of(symbols, minimums).flat_map(group => group.picks)
    )
}

proof fn entries_reduce_to_picks(entries: [Entry], minimums: Minimums) {
  spec completed = entries.filter(entry => entry.picks.size >= minimums.picks)
  spec symbols = picks_by_symbol(entries)
  claim identical(
    completed_of(symbols, minimums),
    completed.map(entry => SymbolPicks { symbol: entry.symbol, picks: entry.picks }),
  )
  claim identical(
    completed_of(symbols, minimums).flat_map(group => group.picks),
    completed.flat_map(entry => entry.picks),
  )
  claim identical(symbols.flat_map(group => group.picks), entries.flat_map(entry => entry.picks))
}

proof fn session_reduces_to_picks(one: Session, minimums: Minimums) {
  spec symbols = picks_by_symbol(one.entries)
  claim screening.has_enough_symbols(one, minimums) == has_enough(symbols, minimums)
  claim screening.is_usable(one, minimums) == passes(symbols, minimums)
  claim identical(completed_in(one, minimums), completed_of(symbols, minimums))
  claim identical(
    one.entries.flat_map(entry => entry.picks),
    symbols.flat_map(group => group.picks),
  )

  entries_reduce_to_picks(one.entries, minimums)
}

proof fn sessions_reduce_to_picks(sessions: [Session], minimums: Minimums) {
  spec picked = picks_by_session(sessions)
  claim identical(
    sessions.filter(one => screening.is_usable(one, minimums)).map(picked_in),
    picked.filter(one => passes(one.symbols, minimums)),
  )
  claim sessions.any(one => screening.has_enough_symbols(one, minimums))
    == picked.any(one => has_enough(one.symbols, minimums))
  claim sessions.any(one => screening.is_usable(one, minimums))
    == picked.any(one => passes(one.symbols, minimums))
  claim identical(
    sessions.flat_map(one => one.entries.flat_map(entry => entry.picks)),
    picked.flat_map(one => one.symbols.flat_map(group => group.picks)),
  )
  claim identical(
    sessions
      .filter(one => screening.is_usable(one, minimums))
      .map(one => completed_in(one, minimums)),
    picked
      .filter(one => passes(one.symbols, minimums))
      .map(one => completed_of(one.symbols, minimums)),
  )

  prove every one in sessions {
    symbols = picks_by_symbol(one.entries)
    screening.has_enough_symbols(one, minimums) == has_enough(symbols, minimums)
      and screening.is_usable(one, minimums) == passes(symbols, minimums)
      and identical(completed_in(one, minimums), completed_of(symbols, minimums))
      and identical(
        one.entries.flat_map(entry => entry.picks),
        symbols.flat_map(group => group.picks),
      )
  } by {
    session_reduces_to_picks(one, minimums)
  }

  views_pass_alike(
    sessions,
    picked_in,
    has_picks,
    one => screening.has_enough_symbols(one, minimums),
    one => has_enough(one.symbols, minimums),
  )
  views_pass_alike(
    sessions,
    picked_in,
    has_picks,
    one => screening.is_usable(one, minimums),
    one => passes(one.symbols, minimums),
  )
  filter_flat_map(
    sessions.map(picked_in),
    has_picks,
    one => one.symbols.flat_map(group => group.picks),
  )
  flat_map_same(
    sessions,
    one => one.entries.flat_map(entry => entry.picks),
    sessions.map(picked_in),
    one => one.symbols.flat_map(group => group.picks),
  )
  map_same(
    sessions.filter(one => screening.is_usable(one, minimums)),
    one => completed_in(one, minimums),
    one => completed_of(picked_in(one).symbols, minimums),
  )
}

spec fn have_same_picks(a: [Session], b: [Session]) -> Bool {
  identical(a.map(picked_in), b.map(picked_in))
}

proof fn same_picks_score_alike(a: [Session], b: [Session], criteria: Criteria) {
  require identical(picks_by_session(a), picks_by_session(b))
  claim if judge(a, criteria) returns first and judge(b, criteria) returns second {
    score_alike(first, second) and have_same_picks(first.usable, second.usable)
  }

  if judge(a, criteria) returns first and judge(b, criteria) returns second {
    sessions_reduce_to_picks(a, criteria.minimums)
    sessions_reduce_to_picks(b, criteria.minimums)

    // So the screening treats them alike, and if they pass it, the same picks are measured.
    if first.class is not :unscorable {
      agreement.only_picks_are_measured(first.usable, second.usable, criteria.minimums)
    }
  }
}

// If two tests agree on an item and its view, and only pass views that are kept, they pick alike.
proof fn views_pass_alike<T: Exact, V: Exact>(
  items: [T],
  view: fn(T) -> V,
  is_kept: fn(V) -> Bool,
  item_passes: fn(T) -> Bool,
  view_passes: fn(V) -> Bool,
) {
  require every item in items { item_passes(item) == view_passes(view(item)) }
  require every item in items { is_kept(view(item)) or not item_passes(item) }

  spec views = items.map(view).filter(is_kept)
  claim items.any(item_passes) == views.any(view_passes)
  claim identical(items.filter(item_passes).map(view), views.filter(view_passes))
}

proof fn colors_are_still_counted(a: [Answer], b: [Answer]) {
  require a.filter(is_color) == b.filter(is_color), colors_have_own_trials(b)
  claim every row in counted(a) { not is_color(row) or counted(b).has(row) }

  prove every row in a {
    if is_color(row) and is_undisputed(row, a) { is_undisputed(row, b) }
  }
}

spec fn have_same_color_rows(a: [Answer], b: [Answer]) -> Bool {
  a.all(row => not is_color(row) or b.has(row)) and b.all(row => not is_color(row) or a.has(row))
}

proof fn is_still_within(part: Str, whole: Str, a: [Answer], b: [Answer]) {
  require have_same_color_rows(a, b)
  claim if is_within(part, whole, a) { is_within(part, whole, b) }
}

proof fn is_still_a_copy(label: Str, a: [Answer], b: [Answer]) {
  require have_same_color_rows(a, b)
  claim if is_copy(label, a) { is_copy(label, b) }

  if has_color(label, a) and a.first_where(row => gives_way(label, row.session, a)) is some(other) {
    is_still_within(other.session, label, b, a)
  }
}

// Only the rows with a color decide which sessions are copies.
proof fn same_copies(a: [Answer], b: [Answer]) {
  require have_same_color_rows(a, b)
  claim every label: Text { is_copy(label, a) == is_copy(label, b) } by {
    is_still_a_copy(label, a, b)  // A copy in a is a copy in b.
    is_still_a_copy(label, b, a)  // The same argument gives the other direction.
  }
}

proof fn copies_dispute_nothing(answers: [Answer]) {
  claim every row: Answer {
    counted(without_copies(answers)).has(row)
      == (counted(answers).has(row) and not is_copy(row.session, answers))
  }

  prove every row in without_copies(answers) {
    is_undisputed(row, without_copies(answers)) == is_undisputed(row, answers)
  }
}

proof fn same_colors_without_copies(a: [Answer], b: [Answer]) {
  require have_same_color_rows(a, b), have_same_colors(a, b)
  claim have_same_colors(without_copies(a), without_copies(b))

  same_copies(a, b)
  copies_dispute_nothing(a)
  copies_dispute_nothing(b)
}

// Sessions can't give way to each other in a circle.
proof fn fewer_are_ahead(label: Str, next: Answer, answers: [Answer]) {
  require answers.has(next), gives_way(label, next.session, answers)
  claim answers.count(row => gives_way(next.session, row.session, answers))
    < answers.count(row => gives_way(label, row.session, answers))

  prove every row in answers {
    if gives_way(next.session, row.session, answers) { gives_way(label, row.session, answers) }
  }
}

spec fn is_original(label: Str, answers: [Answer]) -> Bool {
  has_color(label, answers) and not is_copy(label, answers)
}

proof fn usable_has_color(one: Session, rows: [Answer], minimums: Minimums) {
  require are_entries_of(one.entries, counted_in(one.label, rows))
  require screening.is_usable(one, minimums)
  claim has_color(one.label, rows)

  trials = counted_in(one.label, rows)
  picks_need_a_color(one.entries, trials)
  prove rows.has(colored(trials)[0])
}

spec fn are_originals(sessions: [Session], answers: [Answer]) -> Bool {
  sessions.strictly_sorted((a, b) => a.label < b.label)
    and every one in sessions { is_original(one.label, answers) }
}

proof fn usable_are_originals(
  sessions: [Session],
  kept: [Answer],
  answers: [Answer],
  criteria: Criteria,
) {
  require are_sessions_of(sessions, kept), identical(kept, without_copies(answers))
  claim if judge(sessions, criteria) returns verdict { are_originals(verdict.usable, answers) }

  usable = sessions.filter(one => screening.is_usable(one, criteria.minimums))
  prove usable.strictly_sorted((a, b) => a.label < b.label)
  prove every one in sessions {
    if screening.is_usable(one, criteria.minimums) { is_original(one.label, answers) }
  } by {
    usable_has_color(one, kept, criteria.minimums)
  }
}

proof fn originals_are_apart(sessions: [Session], answers: [Answer]) {
  require are_originals(sessions, answers)
  claim has_no_copy(sessions, answers)
}
