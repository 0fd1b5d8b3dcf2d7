// Lemmas about what makes a session a copy, and why no copy is scored. That the program finds just
// those sessions is shown in exports.stet.
part of rules

// Unlike `have_same_counted_colors`, this compares rows before conflicts are left out.
spec fn differ_only_in_colorless_rows(a: [Answer], b: [Answer]) -> Bool {
  a.all(row => not is_color(row) or b.has(row)) and b.all(row => not is_color(row) or a.has(row))
}

proof fn is_still_within(part: Str, whole: Str, a: [Answer], b: [Answer]) {
  require differ_only_in_colorless_rows(a, b)
  claim if is_within(part, whole, a) { is_within(part, whole, b) }
}

proof fn is_still_a_copy(label: Str, a: [Answer], b: [Answer]) {
  require differ_only_in_colorless_rows(a, b)
  claim if is_copy(label, a) { is_copy(label, b) }

  if has_color(label, a) and a.first_where(row => gives_way(label, row.session, a)) is some(other) {
    is_still_within(other.session, label, b, a)
  }
}

// Only the rows with a color decide which sessions are copies.
proof fn same_copies(a: [Answer], b: [Answer]) {
  require differ_only_in_colorless_rows(a, b)
  claim every label: Text { is_copy(label, a) == is_copy(label, b) } by {
    is_still_a_copy(label, a, b)  // A copy in a is a copy in b.
    is_still_a_copy(label, b, a)  // The same argument gives the other direction.
  }
}

proof fn copies_dispute_nothing(answers: [Answer]) {
  claim every row: Answer {
    counted(without_copies(answers)).has(row)
      == (counted(answers).has(row) and not is_copy(row.session, answers))
  }

  prove every row in without_copies(answers) {
    is_undisputed(row, without_copies(answers)) == is_undisputed(row, answers)
  }
}

proof fn same_colors_without_copies(a: [Answer], b: [Answer]) {
  require differ_only_in_colorless_rows(a, b), have_same_counted_colors(a, b)
  claim have_same_counted_colors(without_copies(a), without_copies(b))

  same_copies(a, b)
  copies_dispute_nothing(a)
  copies_dispute_nothing(b)
}

// Sessions can't give way to each other in a circle.
proof fn fewer_are_ahead(label: Str, next: Answer, answers: [Answer]) {
  require answers.has(next), gives_way(label, next.session, answers)
  claim answers.count(row => gives_way(next.session, row.session, answers))
    < answers.count(row => gives_way(label, row.session, answers))

  prove every row in answers {
    if gives_way(next.session, row.session, answers) { gives_way(label, row.session, answers) }
  }
}

spec fn is_original(label: Str, answers: [Answer]) -> Bool {
  has_color(label, answers) and not is_copy(label, answers)
}

proof fn usable_has_color(one: Session, rows: [Answer], minimums: Minimums) {
  require are_entries_of(one.entries, counted_in(one.label, rows))
  require screening.is_usable(one, minimums)
  claim has_color(one.label, rows)

  trials = counted_in(one.label, rows)
  picks_need_a_color(one.entries, trials)
  prove rows.has(trials.filter(is_color)[0])
}

spec fn are_originals(sessions: [Session], answers: [Answer]) -> Bool {
  sessions.strictly_sorted((a, b) => a.label < b.label)
    and every one in sessions { is_original(one.label, answers) }
}

proof fn usable_are_originals(
  sessions: [Session],
  kept: [Answer],
  answers: [Answer],
  criteria: Criteria,
) {
  require are_sessions_of(sessions, kept), identical(kept, without_copies(answers))
  claim if judge(sessions, criteria) returns verdict { are_originals(verdict.usable, answers) }

  usable = sessions.filter(one => screening.is_usable(one, criteria.minimums))
  prove usable.strictly_sorted((a, b) => a.label < b.label)
  prove every one in sessions {
    if screening.is_usable(one, criteria.minimums) { is_original(one.label, answers) }
  } by {
    usable_has_color(one, kept, criteria.minimums)
  }
}

proof fn originals_are_apart(sessions: [Session], answers: [Answer]) {
  require are_originals(sessions, answers)
  claim has_no_copy(sessions, answers)
}

proof fn parts_are_apart(
  kind: SymbolKind,
  sessions: [Session],
  answers: [Answer],
  criteria: Criteria,
) {
  require are_originals(sessions, answers)
  claim if judge(with_only(kind, sessions), criteria) returns verdict {
    has_no_copy(verdict.usable, answers)
  }

  if with_only(kind, sessions) returns parts and judge(parts, criteria) returns verdict {
    prove are_originals(parts.filter(one => screening.is_usable(one, criteria.minimums)), answers)
    originals_are_apart(verdict.usable, answers)
  }
}
