// NOTES.md's rules about scoring, stated all the way from a volunteer's rows to their result.
part proofs/rules

import ./answer { Answer }
import ./assessment { Criteria, assess }
import ./naming { ColorName }
import ./registry { Volunteer }
import ./screening
import ./session { Entry, Pick, Session, are_entries_of, are_sessions_of, picks_made }
import ./symbol { Symbol }
import ./trials { counted, counted_in }

// Rule 2. Someone who only ever picks one color is never scored, whatever else is in their rows.
pub proof fn one_color_is_unscorable(volunteer: Volunteer, name: ColorName, criteria: Criteria) {
  require every row in volunteer.answers {
    if row.response is :color(color) { naming.name_of(color) == name }
  }

  claim if assess(volunteer, criteria) returns assessed { assessed.class is :unscorable }

  if assess(volunteer, criteria) returns assessed {
    picks = assessed.sessions.flat_map(one => one.entries.flat_map(entry => entry.picks))
    prove every one in assessed.sessions {
      every entry in one.entries {
        every pick in entry.picks { pick.name == name }
      }
    } by {
      picks_come_from_rows(one, assessed.sessions, volunteer.answers)
    }

    prove every pick in picks { pick.name == name }
    prove picks.count(pick => pick.name == name) == picks.size
  }
}

// Rule 3. Someone who has colors for too few symbols is never scored, however often they repeat
// them.
pub proof fn few_symbols_are_unscorable(
  volunteer: Volunteer,
  symbols: [Symbol],
  criteria: Criteria,
) {
  require symbols.size < criteria.minimums.symbols
  require every row in volunteer.answers {
    if row.response is :color(_) { symbols.has(row.symbol) }
  }

  claim if assess(volunteer, criteria) returns assessed { assessed.class is :unscorable }

  if assess(volunteer, criteria) returns assessed {
    prove every one in assessed.sessions {
      not screening.has_enough_symbols(one, criteria.minimums)
    } by {
      picks_come_from_rows(one, assessed.sessions, volunteer.answers)
      few_entries_are_completed(one.entries, symbols, volunteer.answers, criteria.minimums.picks)
    }
  }
}
