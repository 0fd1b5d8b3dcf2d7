// Puts each volunteer in a consistency class.
import ./agreement { Agreement, Score }
import ./copies
import ./palette { Palette, SymbolColor }
import ./registry { Registry, Volunteer }
import ./screening { Flaw, Minimums }
import ./session { Session }
import ./spelling { key_of }
import ./symbol { Symbol, SymbolKind }
import ./trials { without_copies }

pub const published_cutoff: Score = 135.0  // Rothen, Seth, Witzel and Ward (2013)
pub const default_chance_percent = 65      // This is our own choice, and isn't a published figure.

pub type Percent = Int where 1 <= it <= 100

pub data Criteria {
  minimums: Minimums = Minimums {},
  cutoff: Score = published_cutoff,
  chance_percent: Percent = default_chance_percent,
}

pub table Class | counts_in_totals: Bool {
  stable        | true   // Agrees within sessions and between them.
  consistent    | true   // Agrees within sessions, and has no retest to compare.
  drifting      | false  // Agrees within sessions, but not between them.
  indistinct    | false  // Passes the cutoff, but guessing might too.
  inconsistent  | false
  unscorable    | false
}

// An unscorable volunteer has no score, so none can be printed by mistake.
pub type Outcome = scored(Agreement) | unscorable(Flaw)

// Explains a class that the printed scores don't.
pub type Reason = flaw(Flaw) | mostly_one_color

pub fn Reason.wording(self) -> Str {
  match self {
    :flaw(:too_few_symbols) => "too few symbols"
    :flaw(:one_color) => "nearly one color"
    :mostly_one_color => "mostly one color"
  }
}

pub data Classification { class: Class, reason: Reason? = none }

// Both numbers are already rounded, and their tenths are compared exactly.
fn beats_chance(score: Score, chance: Score, percent: Percent) -> Bool {
  100 * score.units < percent * chance.units
}

// True if the score is strictly below that percentage of its own chance level.
pub spec fn is_below_chance(score: Score, scores: Agreement, criteria: Criteria) -> Bool {
  score.units * 100 < scores.chance.units * criteria.chance_percent
}

// True if each score is below both the cutoff and its share of the chance level.
pub spec fn passes_both_tests(outcome: Outcome, criteria: Criteria) -> Bool {
  :scored(scores) = outcome else return false
  worst = max(scores.within, scores.between else scores.within)
  worst < criteria.cutoff and is_below_chance(worst, scores, criteria)
}

// True if most symbols have one name, and the others would fail the cutoff alone.
pub spec fn minority_fails_cutoff(outcome: Outcome, criteria: Criteria) -> Bool {
  outcome is :scored(scores)
    and scores.minority_within is some(minority)
    and minority >= criteria.cutoff
}

pub fn classify(outcome: Outcome, criteria: Criteria) -> Classification {
  claim (result.class is :unscorable) == (outcome is :unscorable(_))
  spec passes =
    passes_both_tests(outcome, criteria) and not minority_fails_cutoff(outcome, criteria)
  claim (result.class is :stable | :consistent) == passes
  claim result.class.counts_in_totals == passes

  // Nobody is called stable without a retest.
  claim if result.class is :stable { outcome is :scored(scores) and scores.between is not none }

  // A retest is never ignored, and only disagreement within a session makes someone inconsistent
  // or indistinct.
  claim if result.class is :consistent { outcome is :scored(scores) and scores.between is none }
  claim (result.class is :inconsistent)
    == (outcome is :scored(scores) and scores.within >= criteria.cutoff)
  claim (result.class is :indistinct)
    == (outcome is :scored(scores)
      and scores.within < criteria.cutoff
      and (not is_below_chance(scores.within, scores, criteria)
        or minority_fails_cutoff(outcome, criteria)))

  // Mostly one color is the reason only for an indistinct class that did beat chance.
  claim match outcome {
    :unscorable(flaw) => result.reason == :flaw(flaw)
    :scored(scores) => {
      if result.class is :indistinct and is_below_chance(scores.within, scores, criteria) {
        result.reason == :mostly_one_color
      } else {
        result.reason is none
      }
    }
  }

  match outcome {
    :unscorable(flaw) => Classification { class: :unscorable, reason: :flaw(flaw) }
    :scored(scores) => classify_scores(scores, criteria)
  }
}

fn classify_scores(scores: Agreement, criteria: Criteria) -> Classification {
  Criteria { cutoff, chance_percent, .. } = criteria
  if scores.within >= cutoff { return Classification { class: :inconsistent } }
  if not beats_chance(scores.within, scores.chance, chance_percent) {
    return Classification { class: :indistinct }
  }

  if scores.minority_within is some(minority) and minority >= cutoff {
    return Classification { class: :indistinct, reason: :mostly_one_color }
  }

  between = scores.between else return Classification { class: :consistent }
  is_stable = between < cutoff and beats_chance(between, scores.chance, chance_percent)
  Classification { class: if is_stable { :stable } else { :drifting } }
}

// What some sessions show.
pub data Verdict {
  usable: List<Session>,  // The sessions that were scored, so an unscorable verdict has none.
  outcome: Outcome,
  class: Class,
  reason: Reason?,
  colors: Palette,  // From the usable sessions.
}

pub fn judge(sessions: [Session], criteria: Criteria) -> Verdict {
  // Sessions are scored if any is usable and they aren't nearly one color together, and then from
  // the usable ones alone.
  spec usable_ones = sessions.filter(one => screening.is_usable(one, criteria.minimums))
  claim (result.class is :unscorable) == not screening.is_scorable(sessions, criteria.minimums)
  claim classify(result.outcome, criteria)
    == Classification { class: result.class, reason: result.reason }
  claim if result.class is not :unscorable {
    identical(result.usable, usable_ones)
      and agreement.measure(result.usable, criteria.minimums) returns _
      and result.outcome == :scored(agreement.measure(result.usable, criteria.minimums))
      and identical(result.colors, palette.palette_of(result.usable, criteria.minimums))
  }

  // An unscorable verdict has the right reason, and nothing that could be reported or counted.
  claim if result.class is :unscorable { result.usable.is_empty() and result.colors.is_empty() }
  claim (result.outcome == :unscorable(:too_few_symbols))
    == sessions.all(one => not screening.has_enough_symbols(one, criteria.minimums))

  var usable = List<Session>()
  outcome: Outcome = if screening.why_unscorable(sessions, criteria.minimums) is some(flaw) {
    :unscorable(flaw)
  } else {
    usable = screening.usable_sessions(sessions, criteria.minimums)
    :scored(agreement.measure(usable, criteria.minimums))
  }

  Classification { class, reason } = classify(outcome, criteria)
  colors = palette.palette_of(usable, criteria.minimums)
  Verdict { usable, outcome, class, reason, colors }
}

pub data Assessment {
  id: Text,
  originals: Map<Text, Text>,  // The label of each copied session, and of the one that it copies.
  sessions: List<Session>,     // All but the copies.
  overall: Verdict,
  letters: Verdict,
  numbers: Verdict,
}

pub fn Assessment.of_kind(self, kind: SymbolKind) -> read Verdict {
  match kind {
    :letters => @letters
    :numbers => @numbers
  }
}

// Returns the verdict that a kind goes by in the colors and the totals. One with too few symbols
// can't be judged alone. One that's nearly one color keeps its own verdict, which has no colors.
pub fn Assessment.verdict_for(self, kind: SymbolKind) -> read Verdict {
  own = @of_kind(kind)
  if own.outcome == :unscorable(:too_few_symbols) { @overall } else { own }
}

pub data ListedColor { class: Class, color: SymbolColor }

// Returns what the volunteer has for one symbol, which is all that the totals see of them.
pub fn Assessment.color_of(self, symbol: Symbol) -> ListedColor? {
  verdict = @verdict_for(symbol.kind())
  ListedColor { class: verdict.class, color: try verdict.colors.get(symbol) }
}

// Returns all of their colors, letters first.
pub fn Assessment.colors(self) -> Map<Symbol, ListedColor> {
  claim every symbol: Symbol { result.get(symbol) == @color_of(symbol) }

  var colors = Map<Symbol, ListedColor>()
  for at, kind in SymbolKind.all {
    verdict = @verdict_for(kind)
    for symbol, color in verdict.colors {
      invariant every one: Symbol {
        is_done = Int(one.kind()) < at or (one.kind() == kind and not _rest.has(one))
        colors.get(one) == if is_done { @color_of(one) } else { none }
      }

      if symbol.kind() == kind { colors[symbol] = ListedColor { class: verdict.class, color } }
    }
  }

  colors
}

pub fn assess(volunteer: Volunteer, criteria: Criteria) -> Assessment {
  claim result.id == volunteer.id
  claim session.are_sessions_of(result.sessions, without_copies(volunteer.answers))
  claim judge(result.sessions, criteria) returns _
    and identical(result.overall, judge(result.sessions, criteria))

  // Each kind is judged by the same rules, from its own part of the sessions that were scored.
  claim every kind: SymbolKind {
    session.with_only(kind, result.overall.usable) returns _
      and judge(session.with_only(kind, result.overall.usable), criteria) returns _
      and identical(
        result.of_kind(kind),
        judge(session.with_only(kind, result.overall.usable), criteria),
      )
  }

  originals = copies.originals_by_copy(volunteer.answers)
  sessions = session.sessions_of(volunteer.answers.filter(row => not originals.has(row.session)))
  overall = judge(sessions, criteria)
  letters = judge(session.with_only(:letters, overall.usable), criteria)
  numbers = judge(session.with_only(:numbers, overall.usable), criteria)
  Assessment { id: volunteer.id, originals, sessions, overall, letters, numbers }
}

// Returns one assessment for each volunteer who hasn't withdrawn, in order of id.
pub fn assess_all(from: Registry, criteria: Criteria) -> List<Assessment> {
  // Each active volunteer has exactly one, however their id is spelled, and nobody else has any.
  claim every key: Text {
    result.count(one => key_of(one.id) == key) == Int(from.volunteers.has(key))
  }

  claim every one in result { not from.withdrawn.has(key_of(one.id)) }

  // A linked id has none of its own, and nobody has one who withdrew under another id.
  claim every one in result {
    every key, person in from.links {
      key != key_of(one.id) and not (person == key_of(one.id) and from.withdrawn.has(key))
    }
  }

  // Each is made from that volunteer's answers alone.
  claim every one in result {
    identical(one, assess(from.volunteers[key_of(one.id)], criteria))
  }

  var assessments = from.volunteers.map((_, volunteer) => assess(volunteer, criteria))
  assessments.sort_by(assessment => assessment.id[..])
  assessments
}
