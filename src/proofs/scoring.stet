// Lemmas that screening and scoring see nothing of the sessions but their picks.
part of rules

spec fn completed_of(symbols: [SymbolPicks], minimums: Minimums) -> List<SymbolPicks> {
  symbols.filter(group => group.picks.size >= minimums.picks)
}

spec fn has_enough(symbols: [SymbolPicks], minimums: Minimums) -> Bool {
  claim if result { symbols.size > 0 }

  completed_of(symbols, minimums).size >= minimums.symbols
}

spec fn passes(symbols: [SymbolPicks], minimums: Minimums) -> Bool {
  has_enough(symbols, minimums)
    and not screening.is_nearly_one_color(
      completed_of(symbols, minimums).flat_map(group => group.picks)
    )
}

proof fn entries_reduce_to_picks(entries: [Entry], minimums: Minimums) {
  spec completed = entries.filter(entry => entry.picks.size >= minimums.picks)
  spec symbols = picks_by_symbol(entries)
  claim identical(
    completed_of(symbols, minimums),
    completed.map(entry => SymbolPicks { symbol: entry.symbol, picks: entry.picks }),
  )
  claim identical(
    completed_of(symbols, minimums).flat_map(group => group.picks),
    completed.flat_map(entry => entry.picks),
  )
  claim identical(symbols.flat_map(group => group.picks), entries.flat_map(entry => entry.picks))
}

proof fn session_reduces_to_picks(one: Session, minimums: Minimums) {
  spec symbols = picks_by_symbol(one.entries)
  claim screening.has_enough_symbols(one, minimums) == has_enough(symbols, minimums)
  claim screening.is_usable(one, minimums) == passes(symbols, minimums)
  claim identical(completed_in(one, minimums), completed_of(symbols, minimums))
  claim identical(
    one.entries.flat_map(entry => entry.picks),
    symbols.flat_map(group => group.picks),
  )

  entries_reduce_to_picks(one.entries, minimums)
}

proof fn sessions_reduce_to_picks(sessions: [Session], minimums: Minimums) {
  spec picked = picks_by_session(sessions)
  claim identical(
    sessions.filter(one => screening.is_usable(one, minimums)).map(picked_in),
    picked.filter(one => passes(one.symbols, minimums)),
  )
  claim sessions.any(one => screening.has_enough_symbols(one, minimums))
    == picked.any(one => has_enough(one.symbols, minimums))
  claim sessions.any(one => screening.is_usable(one, minimums))
    == picked.any(one => passes(one.symbols, minimums))
  claim identical(
    sessions.flat_map(one => one.entries.flat_map(entry => entry.picks)),
    picked.flat_map(one => one.symbols.flat_map(group => group.picks)),
  )
  claim identical(
    sessions
      .filter(one => screening.is_usable(one, minimums))
      .map(one => completed_in(one, minimums)),
    picked
      .filter(one => passes(one.symbols, minimums))
      .map(one => completed_of(one.symbols, minimums)),
  )

  prove every one in sessions {
    symbols = picks_by_symbol(one.entries)
    screening.has_enough_symbols(one, minimums) == has_enough(symbols, minimums)
      and screening.is_usable(one, minimums) == passes(symbols, minimums)
      and identical(completed_in(one, minimums), completed_of(symbols, minimums))
      and identical(
        one.entries.flat_map(entry => entry.picks),
        symbols.flat_map(group => group.picks),
      )
  } by {
    session_reduces_to_picks(one, minimums)
  }

  views_pass_alike(
    sessions,
    picked_in,
    has_picks,
    one => screening.has_enough_symbols(one, minimums),
    one => has_enough(one.symbols, minimums),
  )
  views_pass_alike(
    sessions,
    picked_in,
    has_picks,
    one => screening.is_usable(one, minimums),
    one => passes(one.symbols, minimums),
  )
  filter_flat_map(
    sessions.map(picked_in),
    has_picks,
    one => one.symbols.flat_map(group => group.picks),
  )
  flat_map_same(
    sessions,
    one => one.entries.flat_map(entry => entry.picks),
    sessions.map(picked_in),
    one => one.symbols.flat_map(group => group.picks),
  )
  map_same(
    sessions.filter(one => screening.is_usable(one, minimums)),
    one => completed_in(one, minimums),
    one => completed_of(picked_in(one).symbols, minimums),
  )
}

// True if the sessions pair off in order, each with the same label and picks as its partner.
spec fn each_session_has_same_picks(a: [Session], b: [Session]) -> Bool {
  identical(a.map(picked_in), b.map(picked_in))
}

proof fn same_picks_score_alike(a: [Session], b: [Session], criteria: Criteria) {
  require identical(picks_by_session(a), picks_by_session(b))
  claim if judge(a, criteria) returns first and judge(b, criteria) returns second {
    score_alike(first, second) and each_session_has_same_picks(first.usable, second.usable)
  }

  if judge(a, criteria) returns first and judge(b, criteria) returns second {
    sessions_reduce_to_picks(a, criteria.minimums)
    sessions_reduce_to_picks(b, criteria.minimums)

    // So the screening treats them alike, and if they pass it, the same picks are measured.
    if first.class is not :unscorable {
      agreement.only_picks_are_measured(first.usable, second.usable, criteria.minimums)
    }
  }
}

// If two tests agree on an item and its view, and only pass views that are kept, they pick alike.
proof fn views_pass_alike<T: Exact, V: Exact>(
  items: [T],
  view: fn(T) -> V,
  is_kept: fn(V) -> Bool,
  item_passes: fn(T) -> Bool,
  view_passes: fn(V) -> Bool,
) {
  require every item in items { item_passes(item) == view_passes(view(item)) }
  require every item in items { is_kept(view(item)) or not item_passes(item) }

  spec views = items.map(view).filter(is_kept)
  claim items.any(item_passes) == views.any(view_passes)
  claim identical(items.filter(item_passes).map(view), views.filter(view_passes))
}
