// Lays out each report as a sheet.
import ./assessment { Assessment, Criteria, Verdict }
import ./naming { ColorName }
import ./pairings { recurring }
import ./palette { Association }
import ./quality
import ./sheet { Column, Sheet, numbers, words }
import ./symbol { SymbolKind }
import ./totals { Tally, tallies_of }

// True if the row begins with this volunteer's id.
spec fn is_about(row: [Text], volunteer: Assessment) -> Bool { row.first() == volunteer.id }

pub fn scores(assessments: [Assessment]) -> Sheet {
  // Each volunteer has one row, with their own class.
  claim result.rows.size == assessments.size
  claim every at, row in result.rows { is_about(row, assessments[at]) }
  claim every at, row in result.rows { row.get(1) == assessments[at].overall.class.name }

  Sheet {
    columns: [words("volunteer")] + verdict_columns(),
    rows: assessments.map(volunteer => [volunteer.id] + verdict_cells(volunteer.overall)),
  }
}

pub fn kinds(assessments: [Assessment]) -> Sheet {
  // Each scored volunteer has a row for letters and then one for numbers, with that kind's class.
  spec scored = assessments.filter(volunteer => volunteer.overall.class is not :unscorable)
  claim result.rows.size == 2 * scored.size
  claim every at, volunteer in scored {
    is_kind_row(result.rows[2 * at], volunteer, :letters)
      and is_kind_row(result.rows[2 * at + 1], volunteer, :numbers)
  }

  var rows = List<List<Text>>()
  for volunteer in assessments {
    if volunteer.overall.class is :unscorable { continue }
    rows.push(kind_row(volunteer, :letters))
    rows.push(kind_row(volunteer, :numbers))
  }

  Sheet { columns: [words("volunteer"), words("kind")] + verdict_columns(), rows }
}

spec fn is_kind_row(row: [Text], volunteer: Assessment, kind: SymbolKind) -> Bool {
  is_about(row, volunteer)
    and row.get(1) == kind.name
    and row.get(2) == volunteer.of_kind(kind).class.name
}

fn kind_row(volunteer: Assessment, kind: SymbolKind) -> List<Text> {
  claim is_kind_row(result, volunteer, kind)

  [volunteer.id, kind.name] + verdict_cells(volunteer.of_kind(kind))
}

fn verdict_columns() -> List<Column> {
  [
    words("class"),
    numbers("sessions"),
    numbers("symbols"),
    numbers("within"),
    numbers("between"),
    numbers("chance"),
    words("reason"),
  ]
}

fn verdict_cells(verdict: Verdict) -> List<Text> {
  figures: List<Text> = match verdict.outcome {
    :scored(scores) => [
      "{verdict.usable.size}",
      "{scores.symbols}",
      scores.within.text(),
      scores.between.map(between => between.text()) else "",
      scores.chance.text(),
    ]
    :unscorable(_) => ["", "", "", "", ""]
  }

  reason = if verdict.reason is some(given) { given.wording() } else { "" }
  [verdict.class.name] + figures + [reason]
}

pub fn colors(assessments: [Assessment]) -> Sheet {
  claim every row in result.rows {
    any volunteer in assessments { is_about(row, volunteer) }
  }

  claim result.rows.size == assessments.sum(volunteer => volunteer.colors().size)

  var rows = List<List<Text>>()
  for volunteer in assessments {
    for symbol, listed in volunteer.colors() {
      entry = listed.color
      typical = entry.typical.map(color => color.hex()) else ""
      rows.push([
        volunteer.id,
        listed.class.name,
        symbol.label,
        entry.association.label(),
        typical,
        "{entry.answers}",
      ])
    }
  }

  columns: List<Column> = [
    words("volunteer"),
    words("class"),
    words("symbol"),
    words("color"),
    words("typical"),
    numbers("answers"),
  ]
  Sheet { columns, rows }
}

pub fn notes(assessments: [Assessment], criteria: Criteria) -> Sheet {
  claim every row in result.rows {
    any volunteer in assessments { is_about(row, volunteer) }
  }

  Sheet {
    columns: [words("volunteer"), words("session"), words("note"), words("detail")],
    rows: assessments.flat_map(volunteer => note_rows(volunteer, criteria)),
  }
}

fn note_rows(volunteer: Assessment, criteria: Criteria) -> List<List<Text>> {
  claim every row in result { is_about(row, volunteer) }

  quality.notes_on(volunteer, criteria).map(note => {
    [volunteer.id, note.session else "", note.topic.name, note.detail]
  })
}

// True if the row begins with the tally's symbol and its number of votes.
spec fn is_headed_by(row: [Text], tally: Tally) -> Bool {
  row.first() == tally.symbol.label and row.get(1) == "{tally.votes.size}"
}

// True if each later column has the number of votes for what its title names.
spec fn has_counts_of(row: [Text], tally: Tally, columns: [Column]) -> Bool {
  every vote: Association {
    any at in 2..columns.size {
      columns[at].title == vote.label() and row.get(at) == "{tally.count_of(vote)}"
    }
  }
}

pub fn totals(assessments: [Assessment]) -> Sheet {
  // Each tally has one row.
  spec tallies = tallies_of(assessments)
  claim result.rows.size == tallies.size
  claim every at, row in result.rows { is_headed_by(row, tallies[at]) }
  claim every at, row in result.rows { has_counts_of(row, tallies[at], result.columns) }

  associations = ColorName.all.map(name => Association.named(name)) + [:no_color, :mixed]
  var columns: List<Column> = [words("symbol"), numbers("volunteers")]
  for association in associations { columns.push(numbers(association.label())) }

  Sheet { columns, rows: tallies_of(assessments).map(tally => tally_row(tally, associations)) }
}

fn tally_row(tally: Tally, associations: [Association]) -> List<Text> {
  claim is_headed_by(result, tally)
  claim every at, vote in associations { result.get(2 + at) == "{tally.count_of(vote)}" }

  var row: List<Text> = [tally.symbol.label, "{tally.votes.size}"]
  for association in associations { row.push("{tally.count_of(association)}") }
  row
}

pub fn pairings(assessments: [Assessment]) -> Sheet {
  Sheet {
    columns: [
      words("symbol"),
      words("color"),
      numbers("volunteers"),
      numbers("out_of"),
      numbers("expected"),
      numbers("p"),
      numbers("q"),
    ],
    rows: recurring(tallies_of(assessments)).map(pairing => [
      pairing.symbol.label,
      pairing.color.name,
      "{pairing.count}",
      "{pairing.votes.drawn}",
      pairing.expected_count().to_fixed(1),
      probability(pairing.p_value),
      probability(pairing.q_value),
    ]),
  }
}

fn probability(value: F64) -> Text {
  if value < 0.0001 { "<0.0001" } else { value.to_fixed(4) }
}
