// Lays out each report as a sheet.
import ./assessment { Assessment }
import ./sheet { Column, Sheet, numbers, words }

pub fn scores(assessments: [Assessment]) -> Sheet {
  Sheet {
    columns: [
      words("volunteer"),
      words("class"),
      numbers("sessions"),
      numbers("symbols"),
      numbers("within"),
      numbers("between"),
      words("reason"),
    ],
    rows: assessments.map(volunteer => score_row(volunteer)),
  }
}

fn score_row(volunteer: Assessment) -> List<Text> {
  details: List<Text> = match volunteer.outcome {
    :scored(scores) => [
      "{volunteer.usable.size}",
      "{scores.symbols}",
      scores.within.text(),
      scores.between.map(between => between.text()) else "",
      "",
    ]
    :unscorable(flaw) => ["", "", "", "", flaw.reason]
  }

  [volunteer.id, volunteer.class.name] + details
}

pub fn colors(assessments: [Assessment]) -> Sheet {
  var rows = List<List<Text>>()
  for volunteer in assessments {
    for symbol, entry in volunteer.colors {
      typical = entry.typical.map(color => color.hex()) else ""
      rows.push([
        volunteer.id,
        volunteer.class.name,
        symbol.label,
        entry.association.label(),
        typical,
        "{entry.answers}",
      ])
    }
  }

  columns: List<Column> = [
    words("volunteer"),
    words("class"),
    words("symbol"),
    words("color"),
    words("typical"),
    numbers("answers"),
  ]
  Sheet { columns, rows }
}
