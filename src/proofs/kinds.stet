// Lemmas that carry facts about a volunteer's scored sessions over to each kind's part of them.
part of rules

proof fn part_has_own_picks(kind: SymbolKind, entries: [Entry]) {
  claim identical(
    picks_by_symbol(entries.filter(entry => entry.symbol.kind() == kind)),
    picks_by_symbol(entries).filter(group => group.symbol.kind() == kind),
  )
}

proof fn parts_have_same_picks(
  kind: SymbolKind,
  a: [Session],
  a_parts: [Session],
  b: [Session],
  b_parts: [Session],
) {
  require each_session_has_same_picks(a, b),
    are_parts_of(a_parts, kind, a),
    are_parts_of(b_parts, kind, b)
  claim each_session_has_same_picks(a_parts, b_parts)

  prove every at, part in a_parts { identical(picked_in(part), picked_in(b_parts[at])) } by {
    // Each side's part is the same selection from the same picks.
    part_has_own_picks(kind, a[at].entries)
    part_has_own_picks(kind, b[at].entries)
  }
}

proof fn kinds_score_alike(kind: SymbolKind, a: [Session], b: [Session], criteria: Criteria) {
  require each_session_has_same_picks(a, b)
  claim if judge(with_only(kind, a), criteria) returns first
      and judge(with_only(kind, b), criteria) returns second {
    score_alike(first, second)
  }

  if with_only(kind, a) returns a_parts and with_only(kind, b) returns b_parts {
    parts_have_same_picks(kind, a, a_parts, b, b_parts)
    same_picks_score_alike(a_parts, b_parts, criteria)
  }
}

proof fn part_has_own_entries(symbol: Symbol, entries: [Entry]) {
  spec part = entries.filter(entry => entry.symbol.kind() == symbol.kind())
  claim identical(
    part.filter(entry => entry.symbol == symbol),
    entries.filter(entry => entry.symbol == symbol),
  )
}

proof fn usable_still_match(symbol: Symbol, a: [Session], b: [Session], minimums: Minimums) {
  require each_session_matches_for_symbol(symbol, a, b)
  require every at, one in a {
    screening.is_usable(one, minimums) == screening.is_usable(b[at], minimums)
  }

  decreases a.size
  claim each_session_matches_for_symbol(
    symbol,
    a.filter(one => screening.is_usable(one, minimums)),
    b.filter(one => screening.is_usable(one, minimums)),
  )

  if a.size > 0 {
    usable_still_match(symbol, a[..a.size - 1], b[..b.size - 1], minimums)
  }
}

proof fn kinds_are_named_alike(symbol: Symbol, a: [Session], b: [Session], criteria: Criteria) {
  require each_session_has_same_picks(a, b), each_session_matches_for_symbol(symbol, a, b)
  claim if judge(with_only(symbol.kind(), a), criteria) returns first
      and judge(with_only(symbol.kind(), b), criteria) returns second {
    first.colors.get(symbol)?.association == second.colors.get(symbol)?.association
  }

  kinds_score_alike(symbol.kind(), a, b, criteria)
  minimums = criteria.minimums
  if with_only(symbol.kind(), a) returns a_parts
      and with_only(symbol.kind(), b) returns b_parts
      and judge(a_parts, criteria) returns first
      and judge(b_parts, criteria) returns second
      and first.class is not :unscorable {
    parts_have_same_picks(symbol.kind(), a, a_parts, b, b_parts)
    prove every at, part in a_parts {
      entries_match_for_symbol(symbol, part.entries, b_parts[at].entries)
    } by {
      part_has_own_entries(symbol, a[at].entries)
      part_has_own_entries(symbol, b[at].entries)
    }

    prove every at, part in a_parts {
      screening.is_usable(part, minimums) == screening.is_usable(b_parts[at], minimums)
    } by {
      prove identical(a_parts.map(picked_in)[at], b_parts.map(picked_in)[at])
      session_reduces_to_picks(part, minimums)
      session_reduces_to_picks(b_parts[at], minimums)
    }

    usable_still_match(symbol, a_parts, b_parts, minimums)
    same_answers_are_named_alike(symbol, first.usable, second.usable, minimums)
  }
}

spec fn has_only(name: ColorName, kind: SymbolKind, one: Session) -> Bool {
  every entry in one.entries {
    every pick in entry.picks { entry.symbol.kind() != kind or pick.name == name }
  }
}

proof fn chosen_picks_have_name(
  one: Session,
  kind: SymbolKind,
  name: ColorName,
  answers: [Answer],
) {
  require every row in answers {
    if row.symbol.kind() == kind and row.response is :color(color) { naming.name_of(color) == name }
  }

  require every entry in one.entries {
    every pick in entry.picks { was_chosen(pick, entry.symbol, answers) }
  }

  claim has_only(name, kind, one)
}

proof fn one_name_is_unscorable(
  name: ColorName,
  kind: SymbolKind,
  sessions: [Session],
  criteria: Criteria,
) {
  require every one in sessions { has_only(name, kind, one) }
  claim if judge(with_only(kind, sessions), criteria) returns verdict {
    verdict.class is :unscorable
  }

  if with_only(kind, sessions) returns parts {
    picks = parts.flat_map(one => one.entries.flat_map(entry => entry.picks))
    prove every one in parts {
      every entry in one.entries {
        every pick in entry.picks { pick.name == name }
      }
    }

    prove picks.count(pick => pick.name == name) == picks.size
    prove screening.is_nearly_one_color(picks)
  }
}
