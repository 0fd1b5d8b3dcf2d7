// Data quality notes. They explain a volunteer's result, and never change it.
import ./agreement
import ./assessment { Assessment, Criteria }
import ./color
import ./screening { Minimums }
import ./session { Entry, Session }
import ./symbol { SymbolKind }

// What a note is about. README.md says what each one means.
pub type Topic =
  | no_answers
  | copied_session
  | duplicate_rows
  | conflicting_trials
  | shared_trials
  | blank_trials
  | unshuffled
  | no_color
  | incomplete_symbols
  | too_few_symbols
  | one_color
  | little_overlap
  | narrow_palette
  | kind_differs

// `session` is none for a note about the volunteer's whole record.
pub data Note { session: Text?, topic: Topic, detail: Text }

pub fn notes_on(volunteer: Assessment, criteria: Criteria) -> List<Note> {
  var notes = List<Note>()
  for session in volunteer.sessions {
    for (topic, detail) in trial_findings(session) + symbol_findings(session, criteria.minimums) {
      notes.push(Note { session: session.label, topic, detail })
    }
  }

  for label, original in volunteer.originals {
    detail = "set aside: a copy of session {original}"
    notes.push(Note { session: label, topic: :copied_session, detail })
  }

  notes.sort_by(note => note.session else "")
  for (topic, detail) in overall_findings(volunteer, criteria) + kind_findings(volunteer) {
    notes.push(Note { session: none, topic, detail })
  }

  notes
}

type Findings = List<(Topic, Text)>

fn trial_findings(session: Session) -> Findings {
  var found = Findings()
  if session.duplicate_rows > 0 {
    spare_rows = session.duplicate_rows.with_noun("copy", "copies")
    found.push((:duplicate_rows, "ignored {spare_rows} of other rows"))
  }

  if session.conflicting_trials > 0 {
    conflicts = trials(session.conflicting_trials)
    found.push((:conflicting_trials, "left out {conflicts} whose rows disagree"))
  }

  if session.has_shared_trials {
    found.push((:shared_trials, "symbols share trial numbers: this may be two sittings"))
  }

  if session.blank_trials > 0 {
    found.push((:blank_trials, "{trials(session.blank_trials)} had no answer"))
  }

  if session.is_unshuffled {
    found.push((:unshuffled, "most repeats came back to back, which makes them easy to recall"))
  }

  found
}

fn symbol_findings(session: Session, minimums: Minimums) -> Findings {
  var found = Findings()
  colorless = session.entries.filter(entry => entry.no_color_count > 0)
  if not colorless.is_empty() {
    found.push((:no_color, "answered no color at least once for {labels(colorless)}"))
  }

  // A symbol that was only ever answered with no color has been explained above.
  incomplete = session.entries.filter(entry => {
    entry.picks.size < minimums.picks and (entry.picks.size > 0 or entry.no_color_count == 0)
  })

  if not incomplete.is_empty() {
    found.push((:incomplete_symbols, "under {minimums.picks} colors for {labels(incomplete)}"))
  }

  match screening.session_flaw(session, minimums) {
    some(:too_few_symbols) => {
      completed = shortfall(screening.completed_entries(session, minimums).size, minimums)
      found.push((:too_few_symbols, "set aside: completed {completed}"))
    }
    some(:one_color) => found.push((:one_color, "set aside: nearly every pick was the same color"))
    none => {}
  }

  found
}

fn overall_findings(volunteer: Assessment, criteria: Criteria) -> Findings {
  var found = Findings()
  if volunteer.sessions.is_empty() { found.push((:no_answers, "on the roster, but has no rows")) }
  match volunteer.overall.outcome {
    :unscorable(:one_color) => found.push((:one_color, "unscorable: picked nearly one color"))
    :unscorable(:too_few_symbols) => {}
    :scored(scores) => if volunteer.overall.usable.size > 1 and scores.between is none {
      retested = shortfall(scores.retested_symbols, criteria.minimums)
      found.push((:little_overlap, "no between score: retested {retested}"))
    }
  }

  if volunteer.overall.class.counts_in_totals
      and has_narrow_palette(volunteer.overall.usable, criteria) {
    found.push((:narrow_palette, "different symbols' colors are alike enough to pass the cutoff"))
  }

  found
}

fn kind_findings(volunteer: Assessment) -> Findings {
  var found = Findings()
  for kind in SymbolKind.all {
    is_counted = volunteer.verdict_for(kind).class.counts_in_totals
    if is_counted == volunteer.overall.class.counts_in_totals { continue }
    effect = if is_counted { "counted in" } else { "left out of" }
    found.push((:kind_differs, "{kind.name} are {effect} totals"))
  }

  found
}

// With colors this alike, a low score doesn't show that each symbol has a color of its own.
fn has_narrow_palette(usable: [Session], criteria: Criteria) -> Bool {
  histories = agreement.histories_of(usable, criteria.minimums)
  centers = histories.map(history => {
    color.center_of(history.flat_map(picks => agreement.points_of(picks)))
  })

  agreement.score_of(agreement.spread(centers)) < criteria.cutoff
}

fn shortfall(symbols: Int, minimums: Minimums) -> Text {
  "{symbols} of the {minimums.symbols} symbols needed"
}

fn trials(count: Int) -> Text { count.with_noun("trial", "trials") }

fn labels(entries: [Entry]) -> Text { entries.map(entry => entry.symbol.label).join(" ") }
