// Says which of a volunteer's rows count. Only claims use it, so it's written to be plain.
import ./answer { Answer }

pub spec fn is_color(row: Answer) -> Bool { row.response is :color(_) }

pub spec fn is_before(a: Answer, b: Answer) -> Bool {
  (a.session, a.symbol, a.trial) < (b.session, b.symbol, b.trial)
}

pub spec fn is_same_trial(a: Answer, b: Answer) -> Bool {
  (a.session, a.symbol, a.trial) == (b.session, b.symbol, b.trial)
}

// True if no row gives another answer for the same trial. A blank disputes nothing.
pub spec fn is_undisputed(row: Answer, answers: [Answer]) -> Bool {
  every other in answers {
    if is_same_trial(other, row) { other.response == row.response or other.response is :blank }
  }
}

// Each undisputed row once, in order.
pub spec fn counted(answers: [Answer]) -> List<Answer> {
  opaque

  claim every row in result { answers.has(row) and is_undisputed(row, answers) }
  claim every row in answers { result.has(row) == is_undisputed(row, answers) }
  claim result.strictly_sorted(is_before)

  answers
    .filter(row => is_undisputed(row, answers))
    .sorted_by(row => (row.session, row.symbol, row.trial))
    .deduped()
}

pub spec fn counted_in(session: Str, answers: [Answer]) -> List<Answer> {
  counted(answers).filter(trial => trial.session == session)
}

// True if each row with a color in the session `part` is also in the session `whole`.
pub spec fn is_within(part: Str, whole: Str, answers: [Answer]) -> Bool {
  every row in answers {
    if row.session == part and is_color(row) { is_also_in(whole, row, answers) }
  }
}

pub spec fn is_also_in(session: Str, row: Answer, answers: [Answer]) -> Bool {
  any other in answers {
    other.session == session
      and (other.symbol, other.trial, other.response) == (row.symbol, row.trial, row.response)
  }
}

pub spec fn has_color(session: Str, answers: [Answer]) -> Bool {
  any row in answers { row.session == session and is_color(row) }
}

// True if `other` has all of this session's colors, and either has more or comes first.
pub spec fn gives_way(session: Str, other: Str, answers: [Answer]) -> Bool {
  is_within(session, other, answers) and (other < session or not is_within(other, session, answers))
}

pub spec fn is_copy(session: Str, answers: [Answer]) -> Bool {
  opaque
  has_color(session, answers) and any row in answers { gives_way(session, row.session, answers) }
}

pub spec fn without_copies(answers: [Answer]) -> List<Answer> {
  answers.filter(row => not is_copy(row.session, answers))
}
