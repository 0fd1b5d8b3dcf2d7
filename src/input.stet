// Reads the roster and the answers from CSV text.
import csv
import unicode
import ./answer { AnswerCells, BadCell, Response }
import ./registry { NotOnRoster, Registry, Status }
import ./spelling

// `reason` never quotes the file, so it can't name a withdrawn volunteer.
pub data BadInput { line: Int, reason: Text }

type FileKind = roster | answers

fn FileKind.columns(self) -> List<Text> {
  match self {
    :roster => ["volunteer", "status"]
    :answers => ["volunteer", "session", "trial", "symbol", "color"]
  }
}

pub fn read_roster(text: Str) -> Registry {
  var roster = Registry.new()
  for_each_row(text, :roster, row => {
    id = cell(row, "volunteer")
    if not spelling.is_label(id) {
      fail bad_row(row, "the volunteer must be a label on one line")
    }

    status = parse_status(cell(row, "status"))
      else fail bad_row(row, "the status must be active or withdrawn")
    roster.enroll(id, status)
  })

  roster
}

fn parse_status(text: Str) -> Status? { Status.from_name(text.lower_ascii()) }

pub fn read_answers(edit into: Registry, text: Str) {
  // No file of answers can bring a volunteer back, or add one.
  claim identical(into.withdrawn, old into.withdrawn)
  claim every key: Text { into.volunteers.has(key) == (old into.volunteers).has(key) }

  for_each_row(text, :answers, row => {
    cells = AnswerCells {
      session: cell(row, "session"),
      trial: cell(row, "trial"),
      symbol: cell(row, "symbol"),
      color: cell(row, "color"),
    }

    into.record(cell(row, "volunteer"), cells) catch e {
      match e {
        NotOnRoster(_) => fail bad_row(row, "the volunteer isn't on the roster")
        BadCell(bad) => fail bad_row(row, bad.message)
      }
    }
  })
}

fn for_each_row(text: Str, kind: FileKind, handle: fn(csv.Reader) fails BadInput) {
  {
    separator = csv.guess_separator(text)
    var reader = csv.named_reader(text, separator)
    if kind.header_hides_a_row(reader.names, separator) {
      fail BadInput { line: 1, reason: stray_quote }
    }

    reader.rename_columns(name => unicode.name_key(name))
    for column in kind.columns() {
      if not reader.names.has(column) {
        fail BadInput { line: 1, reason: "the header has no column called {column}" }
      }
    }

    while reader.next() {
      if kind.row_hides_another(reader.row, separator) { fail bad_row(reader, stray_quote) }

      // Spreadsheets export an empty row as a line of separators.
      if not reader.row.all(each_cell => each_cell.is_blank()) { handle(reader) }
    }
  } catch csv.ParseError(e) {
    fail BadInput { line: e.line, reason: "{e.kind.message()}" }
  }
}

fn cell(row: csv.Reader, column: Str) -> Str {
  unicode.trim(row.get(column) else panic("the header was checked"))
}

fn bad_row(row: csv.Reader, reason: Str) -> BadInput { BadInput { line: row.line, reason } }

// Two stray quotes, such as ditto marks, are valid CSV. They make one row out of the start of the
// row that has the first and the end of the row that has the second, and one cell of all between.
const stray_quote = "a quoted cell runs on into another row, so look for a stray quote"
const line_breaks = ascii_set("\r\n")

fn FileKind.header_hides_a_row(self, names: [Text], separator: csv.Separator) -> Bool {
  lines = unquoted_lines(names, separator)
  lines[1..].any(line => @could_be_row(line, lines[0].size))
}

fn FileKind.row_hides_another(self, cells: [Text], separator: csv.Separator) -> Bool {
  cells.any(text => text.find_in(line_breaks) is not none)
    and unquoted_lines(cells, separator).count(line => @could_be_row(line, cells.size)) > 1
}

// Returns the cells that each of a row's lines would have if there were no quotes.
fn unquoted_lines(cells: [Text], separator: csv.Separator) -> List<List<Text>> {
  whole = cells.join("{Char(separator)}")
  whole.split_in(line_breaks)
    .map(line => line.split(separator).map(part => copy unicode.trim(part)))
}

// Tells a row from one line of a long remark. A line that was added to the roster by hand may
// leave off the last cells, so only answers have to be as wide as their header.
fn FileKind.could_be_row(self, cells: [Text], width: Int) -> Bool {
  if cells.size < @columns().size { return false }
  match self {
    :roster => cells.any(text => parse_status(text) is not none)
    :answers => cells.size >= width and cells.any(text => Response.parse(text) is not none)
  }
}
