// Puts each volunteer in a consistency class.
import ./agreement { Agreement, Score }
import ./copies
import ./palette { Palette }
import ./registry { Registry, Volunteer }
import ./screening { Flaw, Minimums }
import ./session { Session }
import ./spelling { key_of }
import ./trials { without_copies }

pub const published_cutoff: Score = 135.0  // Rothen, Seth, Witzel and Ward (2013)

pub data Criteria { minimums: Minimums = Minimums {}, cutoff: Score = published_cutoff }

pub table Class | counts_in_totals: Bool {
  stable        | true   // Agrees within sessions and between them.
  consistent    | true   // Agrees within sessions, and has no retest to compare.
  drifting      | false  // Agrees within sessions, but not between them.
  inconsistent  | false
  unscorable    | false
}

// An unscorable volunteer has no score, so none can be printed by mistake.
pub type Outcome = scored(Agreement) | unscorable(Flaw)

pub fn classify(outcome: Outcome, cutoff: Score) -> Class {
  claim (result is :unscorable) == (outcome is :unscorable(_))
  claim if outcome is :scored(scores) {
    result.counts_in_totals
      == (scores.within < cutoff and (scores.between else scores.within) < cutoff)
  }

  // Nobody is called stable without a retest.
  claim if result is :stable { outcome is :scored(scores) and scores.between is not none }

  // A retest is never ignored, and only disagreement within a session makes someone inconsistent.
  claim if result is :consistent { outcome is :scored(scores) and scores.between is none }
  claim (result is :inconsistent) == (outcome is :scored(scores) and scores.within >= cutoff)

  :scored(scores) = outcome else return :unscorable
  if scores.within >= cutoff { return :inconsistent }
  between = scores.between else return :consistent
  if between < cutoff { :stable } else { :drifting }
}

pub data Assessment {
  id: Text,
  originals: Map<Text, Text>,  // The label of each copied session, and of the one that it copies.
  sessions: List<Session>,  // All but the copies.
  usable: List<Session>,  // The sessions that were scored, so an unscorable volunteer has none.
  outcome: Outcome,
  class: Class,
  colors: Palette,  // From the usable sessions.
}

pub fn assess(volunteer: Volunteer, criteria: Criteria) -> Assessment {
  claim result.id == volunteer.id
  claim session.are_sessions_of(result.sessions, without_copies(volunteer.answers))

  claim if result.sessions.all(one => not screening.has_enough_symbols(one, criteria.minimums)) {
    result.class is :unscorable
  }

  claim if screening.is_one_color(screening.all_picks(result.sessions)) {
    result.class is :unscorable
  }

  // Everyone else is scored, if they have a usable session, and from those sessions alone.
  spec usable_ones = result.sessions.filter(one => screening.is_usable(one, criteria.minimums))
  claim (result.class is :unscorable)
    == not screening.is_scorable(result.sessions, criteria.minimums)
  claim result.class == classify(result.outcome, criteria.cutoff)
  claim if result.class is not :unscorable {
    identical(result.usable, usable_ones)
      and agreement.measure(result.usable, criteria.minimums) returns _
      and result.outcome == :scored(agreement.measure(result.usable, criteria.minimums))
      and identical(result.colors, palette.palette_of(result.usable, criteria.minimums))
  }

  // An unscorable volunteer has the right reason, and nothing that could be reported or counted.
  claim if result.class is :unscorable { result.usable.is_empty() and result.colors.is_empty() }
  claim (result.outcome == :unscorable(:too_few_symbols))
    == result.sessions.all(one => not screening.has_enough_symbols(one, criteria.minimums))

  originals = copies.originals_by_copy(volunteer.answers)
  sessions = session.sessions_of(volunteer.answers.filter(row => not originals.has(row.session)))
  var usable = List<Session>()
  outcome: Outcome = if screening.volunteer_flaw(sessions, criteria.minimums) is some(flaw) {
    :unscorable(flaw)
  } else {
    usable = screening.usable_sessions(sessions, criteria.minimums)
    :scored(agreement.measure(usable, criteria.minimums))
  }

  class = classify(outcome, criteria.cutoff)
  colors = palette.palette_of(usable, criteria.minimums)
  Assessment { id: volunteer.id, originals, sessions, usable, outcome, class, colors }
}

// Returns one assessment for each volunteer who hasn't withdrawn, in order of id.
pub fn assess_all(from: Registry, criteria: Criteria) -> List<Assessment> {
  // Each active volunteer has exactly one, however their id is spelled, and nobody else has any.
  claim every key: Text {
    result.count(one => key_of(one.id) == key) == Int(from.volunteers.has(key))
  }

  claim every one in result { not from.withdrawn.has(key_of(one.id)) }

  // Each is made from that volunteer's answers alone.
  claim every one in result {
    identical(one, assess(from.volunteers[key_of(one.id)], criteria))
  }

  var assessments = from.volunteers.map((_, volunteer) => assess(volunteer, criteria))
  assessments.sort_by(assessment => assessment.id[..])
  assessments
}
