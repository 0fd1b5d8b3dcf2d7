// Reads the roster and the answers from CSV text.
import csv
import unicode
import ./answer { AnswerCells, BadCell }
import ./registry { NotOnRoster, Registry, Status }

// `reason` never quotes the file, so it can't name a withdrawn volunteer.
pub data BadInput { line: Int, reason: Text }

pub fn read_roster(text: Str) -> Registry {
  var roster = Registry.new()
  for_each_row(text, ["volunteer", "status"], row => {
    id = cell(row, "volunteer")
    if not answer.is_label(id) or registry.key_of(id).is_empty() {
      fail bad_row(row, "the volunteer must be a label on one line")
    }

    if row.row.any(each_cell => hides_a_withdrawal(each_cell)) {
      fail bad_row(row, "a quoted cell runs on over a withdrawal, so look for a stray quote")
    }

    status = Status.from_name(cell(row, "status").lower_ascii())
      else fail bad_row(row, "the status must be active or withdrawn")
    roster.enroll(id, status)
  })

  roster
}

const separators = ascii_set(",;\t|")

// Two stray quotes in a column of remarks are valid CSV, and make the rows between them one cell.
fn hides_a_withdrawal(text: Str) -> Bool {
  (_, some(later_lines)) = text.cut('\n') else return false
  later_lines.lines().any(line => {
    parts = line.split_in(separators).list()
    parts.size > 1 and parts.any(part => unicode.name_key(part) == "withdrawn")
  })
}

pub fn read_answers(edit into: Registry, text: Str) {
  // No file of answers can bring a volunteer back, or add one.
  claim identical(into.withdrawn, old into.withdrawn)
  claim every key: Text { into.volunteers.has(key) == (old into.volunteers).has(key) }

  for_each_row(text, ["volunteer", "session", "trial", "symbol", "color"], row => {
    cells = AnswerCells {
      session: cell(row, "session"),
      trial: cell(row, "trial"),
      symbol: cell(row, "symbol"),
      color: cell(row, "color"),
    }

    into.record(cell(row, "volunteer"), cells) catch e {
      match e {
        NotOnRoster(_) => fail bad_row(row, "the volunteer isn't on the roster")
        BadCell(bad) => fail bad_row(row, bad.message)
      }
    }
  })
}

fn for_each_row(text: Str, columns: [Str], handle: fn(csv.Reader) fails BadInput) {
  {
    var reader = csv.named_reader(text, csv.guess_separator(text))
    reader.rename_columns(name => unicode.name_key(name))
    for column in columns {
      if not reader.names.has(column) {
        fail BadInput { line: 1, reason: "the header has no column called {column}" }
      }
    }

    while reader.next() {
      // Spreadsheets export an empty row as a line of separators.
      if not reader.row.all(each_cell => each_cell.is_blank()) { handle(reader) }
    }
  } catch csv.ParseError(e) {
    fail BadInput { line: e.line, reason: "{e.kind.message()}" }
  }
}

fn cell(row: csv.Reader, column: Str) -> Str {
  unicode.trim(row.get(column) else panic("the header was checked"))
}

fn bad_row(row: csv.Reader, reason: Str) -> BadInput { BadInput { line: row.line, reason } }
