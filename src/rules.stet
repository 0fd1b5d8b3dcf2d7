// NOTES.md's rules about scoring, stated all the way from a volunteer's rows to their result.
part proofs/blanks, proofs/copies, proofs/kinds, proofs/picks, proofs/scoring, proofs/unscorable

import ./agreement { SymbolPicks, completed_in, histories_of, minority_symbols, within_of }
import ./answer { Answer }
import ./assessment { Assessment, Criteria, ListedColor, Verdict, assess, judge }
import ./naming { ColorName }
import ./palette
import ./registry { Volunteer }
import ./screening { Minimums }
import ./session {
  Entry, Pick, Session, are_entries_of, are_parts_of, are_sessions_of, is_entry_of, picks_made,
  with_only,
}
import ./symbol { Symbol, SymbolKind }
import ./trials {
  counted, counted_in, gives_way, has_color, is_also_in, is_before, is_color, is_copy,
  is_same_trial, is_undisputed, is_within, without_copies,
}

// True if the classes and scores are the same, both overall and for each kind.
pub spec fn have_same_scores(a: Assessment, b: Assessment) -> Bool {
  score_alike(a.overall, b.overall)
    and score_alike(a.letters, b.letters)
    and score_alike(a.numbers, b.numbers)
}

pub spec fn score_alike(a: Verdict, b: Verdict) -> Bool {
  a.outcome == b.outcome
    and a.class == b.class
    and a.reason == b.reason
    and a.usable.size == b.usable.size
}

// Rule 1. Adding or removing blanks, or answers of no color on other trials, changes no score.
pub proof fn no_color_changes_no_score(a: Volunteer, b: Volunteer, criteria: Criteria) {
  require a.answers.filter(is_color) == b.answers.filter(is_color)
  require colors_have_own_trials(a.answers), colors_have_own_trials(b.answers)
  claim if assess(a, criteria) returns first and assess(b, criteria) returns second {
    have_same_scores(first, second)
  }

  colors_are_still_counted(a.answers, b.answers)
  colors_are_still_counted(b.answers, a.answers)
  same_colors_without_copies(a.answers, b.answers)
  only_counted_colors_are_scored(a, b, criteria)
}

// True if no trial has both a color and an answer of no color. That's a conflict, and is left out.
pub spec fn colors_have_own_trials(answers: [Answer]) -> Bool {
  every row in answers {
    every other in answers {
      if is_same_trial(row, other) and is_color(row) { other.response is not :no_color }
    }
  }
}

// Rule 2. Someone who only ever picks one color is never scored, whatever else is in their rows.
pub proof fn one_color_is_unscorable(volunteer: Volunteer, name: ColorName, criteria: Criteria) {
  require every row in volunteer.answers {
    if row.response is :color(color) { naming.name_of(color) == name }
  }

  claim if assess(volunteer, criteria) returns assessed { assessed.overall.class is :unscorable }

  if assess(volunteer, criteria) returns assessed {
    picks = assessed.sessions.flat_map(one => one.entries.flat_map(entry => entry.picks))
    prove every one in assessed.sessions {
      every entry in one.entries {
        every pick in entry.picks { pick.name == name }
      }
    } by {
      picks_come_from_rows(one, assessed.sessions, without_copies(volunteer.answers))
    }

    prove every pick in picks { pick.name == name }
    prove picks.count(pick => pick.name == name) == picks.size
  }
}

// Rule 3. Someone who has colors for too few symbols is never scored, however often they repeat
// them.
pub proof fn few_symbols_are_unscorable(
  volunteer: Volunteer,
  symbols: [Symbol],
  criteria: Criteria,
) {
  require symbols.size < criteria.minimums.symbols
  require every row in volunteer.answers {
    if is_color(row) { symbols.has(row.symbol) }
  }

  claim if assess(volunteer, criteria) returns assessed { assessed.overall.class is :unscorable }

  if assess(volunteer, criteria) returns assessed {
    prove every one in assessed.sessions {
      not screening.has_enough_symbols(one, criteria.minimums)
    } by {
      picks_come_from_rows(one, assessed.sessions, without_copies(volunteer.answers))
      few_entries_are_completed(
        one.entries,
        symbols,
        without_copies(volunteer.answers),
        criteria.minimums.picks,
      )
    }
  }
}

// Rule 6. Repeating rows, any number of times and in any order, changes no score.
pub proof fn repeated_rows_change_no_score(a: Volunteer, b: Volunteer, criteria: Criteria) {
  require a.answers.all(row => b.answers.has(row)), b.answers.all(row => a.answers.has(row))
  claim identical(counted(a.answers), counted(b.answers))
  claim if assess(a, criteria) returns first and assess(b, criteria) returns second {
    have_same_scores(first, second)
  }

  same_members_sorted(counted(a.answers), counted(b.answers), is_before)
  same_colors_without_copies(a.answers, b.answers)
  only_counted_colors_are_scored(a, b, criteria)
}

// Rule 6. No session is scored beside another that has all of its rows with a color.
pub proof fn copies_are_not_retests(volunteer: Volunteer, criteria: Criteria) {
  claim if assess(volunteer, criteria) returns assessed {
    has_no_copy(assessed.overall.usable, volunteer.answers)
      and has_no_copy(assessed.letters.usable, volunteer.answers)
      and has_no_copy(assessed.numbers.usable, volunteer.answers)
  }

  if assess(volunteer, criteria) returns assessed {
    usable_are_originals(
      assessed.sessions,
      without_copies(volunteer.answers),
      volunteer.answers,
      criteria,
    )
    originals_are_apart(assessed.overall.usable, volunteer.answers)
    parts_are_apart(:letters, assessed.overall.usable, volunteer.answers, criteria)
    parts_are_apart(:numbers, assessed.overall.usable, volunteer.answers, criteria)
  }
}

pub spec fn has_no_copy(sessions: [Session], answers: [Answer]) -> Bool {
  every i, one in sessions {
    every j, other in sessions { i == j or not is_within(one.label, other.label, answers) }
  }
}

// Setting copies aside loses no color, since each session is within one that's kept.
pub proof fn every_session_has_an_original(label: Str, answers: [Answer]) {
  decreases answers.count(row => gives_way(label, row.session, answers))
  claim if has_color(label, answers) {
    any kept in without_copies(answers) { is_within(label, kept.session, answers) }
  }

  if answers.first_where(row => gives_way(label, row.session, answers)) is some(next) {
    fewer_are_ahead(label, next, answers)
    every_session_has_an_original(next.session, answers)
    prove every row in answers {
      if is_within(next.session, row.session, answers) { is_within(label, row.session, answers) }
    }
  }
}

// Rule 7. Adding or removing blank rows, for any trial, changes no score.
pub proof fn blanks_change_no_score(a: Volunteer, b: Volunteer, criteria: Criteria) {
  require differ_only_in_blanks(a.answers, b.answers)
  claim if assess(a, criteria) returns first and assess(b, criteria) returns second {
    have_same_scores(first, second)
  }

  same_colors_without_copies(a.answers, b.answers)
  only_counted_colors_are_scored(a, b, criteria)
}

// Nor does it change a symbol's color, or the class that it's listed with. Totals see nothing else.
pub proof fn blanks_change_no_color(
  a: Volunteer,
  b: Volunteer,
  symbol: Symbol,
  criteria: Criteria,
) {
  require differ_only_in_blanks(a.answers, b.answers)
  claim if assess(a, criteria) returns first and assess(b, criteria) returns second {
    first.color_of(symbol)?.class == second.color_of(symbol)?.class
      and first.color_of(symbol)?.color.association == second.color_of(symbol)?.color.association
  }

  blanks_change_no_score(a, b, criteria)
  if assess(a, criteria) returns first
      and assess(b, criteria) returns second
      and first.overall.class is not :unscorable {
    blanks_make_no_copies(a.answers, b.answers)
    same_usable_answers(
      symbol,
      first.sessions,
      without_copies(a.answers),
      second.sessions,
      without_copies(b.answers),
      criteria.minimums,
    )
    same_answers_are_named_alike(
      symbol, first.overall.usable, second.overall.usable, criteria.minimums,
    )
    kinds_are_named_alike(symbol, first.overall.usable, second.overall.usable, criteria)
  }
}

pub spec fn differ_only_in_blanks(a: [Answer], b: [Answer]) -> Bool {
  a.all(row => row.response is :blank or b.has(row))
    and b.all(row => row.response is :blank or a.has(row))
}

// Rule 10. Nobody, and no kind, is stable or consistent unless each score beats its own chance.
pub proof fn counted_scores_beat_chance(volunteer: Volunteer, criteria: Criteria) {
  claim if assess(volunteer, criteria) returns assessed {
    every verdict in [assessed.overall, assessed.letters, assessed.numbers] {
      if verdict.class is :stable | :consistent {
        verdict.outcome is :scored(scores)
          and 100 * scores.within.units < criteria.chance_percent * scores.chance.units
          and if scores.between is some(between) {
            100 * between.units < criteria.chance_percent * scores.chance.units
          }
      }
    }
  }
}

// Rule 11. If most scored symbols have one name, nobody, and no kind, is stable, consistent or
// drifting unless the other symbols pass the cutoff alone.
pub proof fn one_color_hides_no_guesses(volunteer: Volunteer, criteria: Criteria) {
  claim if assess(volunteer, criteria) returns assessed {
    every verdict in [assessed.overall, assessed.letters, assessed.numbers] {
      if verdict.class is :stable | :consistent | :drifting
          and minority_symbols(histories_of(verdict.usable, criteria.minimums)) returns minority
          and not minority.is_empty()
          and within_of(minority) returns score {
        score < criteria.cutoff
      }
    }
  }
}

// Rule 12. A symbol is listed with its kind's class and color, or with the overall ones if the
// kind has too few symbols. So the other kind can't get it counted, or keep it from counting.
pub proof fn each_kind_counts_alone(volunteer: Volunteer, symbol: Symbol, criteria: Criteria) {
  claim if assess(volunteer, criteria) returns assessed {
    own = assessed.of_kind(symbol.kind())
    listed = assessed.color_of(symbol)
    match own.outcome {
      :scored(_) => is_listed_from(listed, symbol, own)
      :unscorable(:too_few_symbols) => is_listed_from(listed, symbol, assessed.overall)
      :unscorable(:one_color) => listed is none
    }
  }

  claim if assess(volunteer, criteria) returns assessed and assessed.overall.class is :unscorable {
    assessed.color_of(symbol) is none
  }
}

pub spec fn is_listed_from(listed: ListedColor?, symbol: Symbol, verdict: Verdict) -> Bool {
  listed?.color == verdict.colors.get(symbol)
    and if listed is some(row) { row.class == verdict.class }
}

// A kind that was only ever given one color, such as black, is never scored.
pub proof fn one_color_kind_is_unscorable(
  volunteer: Volunteer,
  kind: SymbolKind,
  name: ColorName,
  criteria: Criteria,
) {
  require every row in volunteer.answers {
    if row.symbol.kind() == kind and row.response is :color(color) { naming.name_of(color) == name }
  }

  claim if assess(volunteer, criteria) returns assessed {
    assessed.of_kind(kind).class is :unscorable
  }

  if assess(volunteer, criteria) returns assessed {
    prove every one in assessed.sessions { has_only(name, kind, one) } by {
      picks_come_from_rows(one, assessed.sessions, without_copies(volunteer.answers))
      chosen_picks_have_name(one, kind, name, without_copies(volunteer.answers))
    }

    prove every one in assessed.overall.usable { has_only(name, kind, one) }
    one_name_is_unscorable(name, kind, assessed.overall.usable, criteria)
  }
}

// True if the same trials count in both, leaving aside those that weren't answered with a color.
pub spec fn have_same_counted_colors(a: [Answer], b: [Answer]) -> Bool {
  counted(a).all(row => not is_color(row) or counted(b).has(row))
    and counted(b).all(row => not is_color(row) or counted(a).has(row))
}

// The rules above on no color, repeated rows and blanks all follow from this.
pub proof fn only_counted_colors_are_scored(a: Volunteer, b: Volunteer, criteria: Criteria) {
  require have_same_counted_colors(without_copies(a.answers), without_copies(b.answers))
  claim if assess(a, criteria) returns first and assess(b, criteria) returns second {
    have_same_scores(first, second)
  }

  if assess(a, criteria) returns first and assess(b, criteria) returns second {
    same_picks_by_session(
      first.sessions,
      without_copies(a.answers),
      second.sessions,
      without_copies(b.answers),
    )
    same_picks_score_alike(first.sessions, second.sessions, criteria)
    kinds_score_alike(:letters, first.overall.usable, second.overall.usable, criteria)
    kinds_score_alike(:numbers, first.overall.usable, second.overall.usable, criteria)
  }
}
