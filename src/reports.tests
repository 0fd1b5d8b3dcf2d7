import ./answer { Answer }
import ./color { Rgb }
import ./examples { answers_in }
import ./registry { Volunteer }
import ./screening { Minimums }

// With so few choices, short lists often have retests, ties, repeated rows and conflicts.
type Choice = Int where 0 <= it <= 2
type Shade = black | white | red | other(Rgb) | no_color | blank
data Showing { session: Choice, symbol: SymbolChoice, shades: [Shade; 3] }

const symbols = ["0", "1", "2", "A", "B", "C"]
type SymbolChoice = Int where 0 <= it < 6

fn rows_for(showing: Showing) -> List<Answer> {
  cells = showing.shades.map(shade => match shade {
    :black => "#000000"
    :white => "#ffffff"
    :red => "#ff0000"
    :other(color) => color.hex()
    :no_color => "none"
    :blank => "-"
  })

  answers_in("{showing.session}", "{symbols[showing.symbol]} {cells.join(" ")}")
}

test "no report panics or has a ragged row at the lowest minimums" (people: [List<Showing>; 3]) {
  criteria = Criteria { minimums: Minimums { picks: 2, symbols: 2 } }
  assessments = people.map(showings => {
    answers = showings.flat_map(showing => rows_for(showing))
    assessment.assess(Volunteer { id: "ann", answers }, criteria)
  })

  sheets = [
    scores(assessments),
    kinds(assessments),
    colors(assessments),
    notes(assessments, criteria),
    totals(assessments),
    pairings(assessments),
  ]
  for sheet in sheets { expect sheet.rows.all(row => row.size == sheet.columns.size) }
}

// A whole session, with three rounds of three numbers and two letters.
type Sitting = [[Shade; 3]; 5]

fn rows_of(sittings: [Sitting; 2]) -> List<Answer> {
  var rows = List<Answer>()
  for session, sitting in sittings {
    for symbol, shades in sitting { rows += rows_for(Showing { session, symbol, shades }) }
  }

  rows
}

// Prints a volunteer's classes, scores, colors and totals, by criteria that drawn rows often meet.
fn results_of(answers: [Answer]) -> Text {
  criteria = Criteria {
    minimums: Minimums { picks: 2, symbols: 2 },
    cutoff: 300.0,
    chance_percent: 100,
  }

  assessed = [assessment.assess(Volunteer { id: "ann", answers }, criteria)]
  sheets = [scores(assessed), kinds(assessed), colors(assessed), totals(assessed)]
  sheets.map(sheet => sheet.to_csv()).join("")
}

test "blank rows change no result" (sittings: [Sitting; 2], blanks: [(Choice, SymbolChoice)]) {
  answers = rows_of(sittings)

  // They fall on answered trials, and on new trials, symbols and sessions.
  added =
    blanks.flat_map(((session, symbol)) => answers_in("{session}", "{symbols[symbol]} - - - -"))
  expect results_of(answers + added) == results_of(answers)
  expect results_of(added + answers) == results_of(answers)
}

// These sort before, between and after the labels 0 and 1.
table Label | text: Str {
  before    | "#1"
  between   | "01"
  after     | "copy"
}

test "a session that's exported again, whole or in part, counts once" (
  sittings: [Sitting; 2],
  label: Label,
  left_out: [(SymbolChoice, Choice)],
) {
  answers = rows_of(sittings)
  original = answers.filter(row => row.session == "1")
  part = original.filter(row => {
    not left_out.any(
      ((symbol, round)) => row.symbol.label == symbols[symbol] and row.trial == round + 1
    )
  })

  // If the export has every color and the first label, it's the original that's set aside.
  again = part.map(row => Answer { ..row, session: label.text })
  has_every_color = original.all(row => row.response is not :color(_) or part.has(row))
  once = if has_every_color and label.text < "1" {
    answers.filter(row => row.session != "1") + again
  } else {
    answers
  }

  expect results_of(answers + again) == results_of(once)
}

test "the claims' limit on q is exactly where it begins to print as 0.0500" {
  limit = 0.04995
  expect probability(limit) == "0.0500"
  expect probability(F64.from_bits(limit.bits() - 1)) == "0.0499"
}
