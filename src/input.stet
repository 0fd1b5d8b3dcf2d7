// Reads the roster and the answers from CSV text.
import csv
import unicode
import ./answer { AnswerCells, BadCell, Response }
import ./links { BadLink, LinkRow }
import ./registry { NotOnRoster, Registry, Status }
import ./spelling

// `reason` never quotes the file, so it can't name a withdrawn volunteer.
pub data BadInput { line: Int, reason: Text }

type FileKind = roster | answers

fn FileKind.columns(self) -> List<Text> {
  match self {
    :roster => ["volunteer", "status"]
    :answers => ["volunteer", "session", "trial", "symbol", "color"]
  }
}

fn FileKind.optional_columns(self) -> List<Text> {
  match self {
    :roster => ["same_as"]
    :answers => []
  }
}

pub fn read_roster(text: Str) -> Registry {
  claim if succeeds { result.has_no_withdrawn_number() }
  claim if succeeds {
    any links.links_of(_, _) returned checked { identical(result.links, checked) }
  }

  var roster = Registry.new(), withdrawal_lines = Map<Text, Int>(), link_rows = List<LinkRow>()
  for_each_row(text, :roster, row => {
    invariant every key in roster.withdrawn { withdrawal_lines.has(key) }

    id = cell(row, "volunteer")
    if not spelling.is_label(id) {
      fail bad_row(row, "the volunteer must be a label on one line")
    }

    status = parse_status(cell(row, "status"))
      else fail bad_row(row, "the status must be active or withdrawn")
    roster.enroll(id, status)
    if status is :withdrawn {
      _ = withdrawal_lines.get_or_insert(spelling.key_of(id), row.line)
    }

    if link_in(row) is some(link) { link_rows.push(link) }
  })

  check_leading_zeros(roster, withdrawal_lines, lost_zeros)
  checked_links = links.links_of(link_rows, roster) catch BadLink(bad) {
    fail BadInput { line: bad.line, reason: bad.fault.message }
  }

  // Links can withdraw more ids, which haven't been checked yet.
  roster.link(checked_links)
  check_leading_zeros(roster, withdrawal_lines, linked_id_lost_zeros)
  roster
}

fn link_in(row: Row) -> LinkRow? {
  if not row.names.has("same_as") { return none }
  key = spelling.key_of(cell(row, "volunteer"))
  person = spelling.key_of(cell(row, "same_as"))
  if person.is_empty() or person == key { return none }
  LinkRow { line: row.line, key, person }
}

const lost_zeros = "this withdrawal differs from an active id only in leading zeros"

const linked_id_lost_zeros =
  "this withdrawal covers another id, which differs from an active one only in leading zeros"

// Spreadsheets turn 007 into 7, so a withdrawal of either may have been meant for the other.
fn check_leading_zeros(roster: Registry, withdrawal_lines: Map<Text, Int>, reason: Str) {
  proved require every gone in roster.withdrawn {
    any key, _ in withdrawal_lines { roster.person_of(key) == roster.person_of(gone) }
  }

  claim if succeeds { roster.has_no_withdrawn_number() }

  active = Set.of(roster.active_keys().filter_map(key => spelling.significant_digits(key)))
  var clashing_people = Set<Text>()
  for gone in roster.withdrawn {
    invariant every done in roster.withdrawn {
      if not _rest.has(done)
          and spelling.significant_digits(done) is some(digits)
          and active.has(digits) {
        clashing_people.has(roster.person_of(done))
      }
    }

    if spelling.significant_digits(gone) is some(digits) and active.has(digits) {
      clashing_people.add(roster.person_of(gone))
    }
  }

  for key, line in withdrawal_lines {
    if clashing_people.has(roster.person_of(key)) { fail BadInput { line, reason } }
  }

  prove every gone in roster.withdrawn { not clashing_people.has(roster.person_of(gone)) }
  prove every key in roster.active_keys() {
    every gone in roster.withdrawn {
      not spelling.is_zero_padded(key, gone) and not spelling.is_zero_padded(gone, key)
    }
  } by {
    spelling.padding_keeps_digits(key, gone)
    spelling.padding_keeps_digits(gone, key)
  }
}

fn parse_status(text: Str) -> Status? { Status.from_name(text.lower_ascii()) }

pub fn read_answers(edit into: Registry, text: Str) {
  // No file of answers can bring a volunteer back, add one or change a link.
  claim identical(into.withdrawn, old into.withdrawn) and identical(into.links, old into.links)
  claim every key: Text { into.volunteers.has(key) == (old into.volunteers).has(key) }

  for_each_row(text, :answers, row => {
    cells = AnswerCells {
      session: cell(row, "session"),
      trial: cell(row, "trial"),
      symbol: cell(row, "symbol"),
      color: cell(row, "color"),
    }

    into.record(cell(row, "volunteer"), cells) catch e {
      match e {
        NotOnRoster(_) => fail bad_row(row, "the volunteer isn't on the roster")
        BadCell(bad) => fail bad_row(row, bad.message)
      }
    }
  })
}

// There's one cell for each of the header's names.
type Row { line: Int, names: [Text], cells: [Text] }

fn for_each_row(text: Str, kind: FileKind, handle: fn(Row) fails BadInput) {
  {
    separator = kind.separator_of(text)
    var reader = csv.reader(text, separator)
    names = read_header(edit reader)
    if kind.header_fault(names, reader.row, separator) is some(reason) {
      fail BadInput { line: reader.line, reason }
    }

    while reader.next() {
      row = Row { line: reader.line, names, cells: reader.row }
      if row.cells.size != names.size {
        if has_only_spaces(row.cells) { continue }
        fail bad_row(row, "a row has a different number of cells than the header")
      }

      if kind.row_hides_another(row.cells, separator) { fail bad_row(row, stray_quote) }
      if not is_empty_row(row.cells) { handle(row) }
    }
  } catch csv.ParseError(e) {
    fail BadInput { line: e.line, reason: "{e.kind.message()}" }
  }
}

fn cell(row: Row, column: Str) -> Str {
  unicode.trim(row.cells[row.names.find(column) else panic("the header was checked")])
}

fn bad_row(row: Row, reason: Str) -> BadInput { BadInput { line: row.line, reason } }

// Spreadsheets export an empty row as a line of separators.
fn is_empty_row(cells: [Text]) -> Bool { cells.all(text => text.is_blank()) }

// True if the cells hold nothing but tabs and spaces of any kind. Such a row may have any width.
fn has_only_spaces(cells: [Text]) -> Bool {
  cells.all(text => text.chars.all(c => c == '\t' or (c.is_space() and not c.is_unsafe_to_print())))
}

// Returns the names in the first row that isn't empty.
fn read_header(edit reader: csv.Reader) -> List<Text> {
  while reader.next() {
    if not is_empty_row(reader.row) { return reader.row.map(heading => column_name(heading)) }
  }

  []
}

// The column of links may be left out, so a near miss would lose them all without an error.
fn column_name(heading: Str) -> Text {
  key = spelling.key_of(heading)
  if key is "same as" | "same-as" | "sameas" { "same_as" } else { key }
}

const separators: [csv.Separator; 4] = [',', ';', '\t', '|']

// Returns the separator that gives the header its columns. If none does, the file will be refused,
// and a guess serves to say why.
fn FileKind.separator_of(self, text: Str) -> csv.Separator {
  for separator in separators {
    var reader = csv.reader(text, separator)
    names = read_header(edit reader) catch csv.ParseError(_) { continue }
    if @columns().all(column => names.has(column)) { return separator }
  }

  csv.guess_separator(text)
}

fn FileKind.header_fault(self, names: [Text], cells: [Text], separator: csv.Separator) -> Text? {
  if @header_hides_a_row(cells, separator) { return stray_quote }
  for column in @columns() + @optional_columns() {
    count = names.count(name => name == column)
    if count == 0 and @columns().has(column) { return "the header has no column called {column}" }
    if count > 1 { return "the header has more than one column called {column}" }
  }

  none
}

// Two stray quotes, such as ditto marks, are valid CSV. They make one row out of the start of the
// row that has the first and the end of the row that has the second, and one cell of all between.
const stray_quote = "a quoted cell runs on into another row, so look for a stray quote"
const line_breaks = ascii_set("\r\n")

fn FileKind.header_hides_a_row(self, names: [Text], separator: csv.Separator) -> Bool {
  lines = unquoted_lines(names, separator)
  lines[1..].any(line => @could_be_row(line, lines[0].size))
}

fn FileKind.row_hides_another(self, cells: [Text], separator: csv.Separator) -> Bool {
  cells.any(text => text.find_in(line_breaks) is not none)
    and unquoted_lines(cells, separator).count(line => @could_be_row(line, cells.size)) > 1
}

// Returns the cells that each of a row's lines would have if there were no quotes.
fn unquoted_lines(cells: [Text], separator: csv.Separator) -> List<List<Text>> {
  whole = cells.join("{Char(separator)}")
  whole.split_in(line_breaks)
    .map(line => line.split(separator).map(part => copy unicode.trim(part)))
}

// Tells a row from one line of a long remark. A line that was added to the roster by hand may
// leave off the last cells, so only answers have to be as wide as their header.
fn FileKind.could_be_row(self, cells: [Text], width: Int) -> Bool {
  if cells.size < @columns().size { return false }
  match self {
    :roster => cells.any(text => parse_status(text) is not none)
    :answers => cells.size >= width and cells.any(text => Response.parse(text) is not none)
  }
}
