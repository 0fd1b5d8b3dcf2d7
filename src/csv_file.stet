// Reads the rows of a CSV file by their headings, whatever its separator.
import csv
import unicode
import ./spelling

// `reason` never quotes the file, so it can't name a withdrawn volunteer.
pub data BadInput { line: Int, reason: Text }

// What the roster, or a file of answers, has to look like.
pub data Layout {
  columns: List<Text>,
  optional_columns: List<Text> = [],
  aliases: Map<Text, Text> = Map(),  // Other headings, and the column that each stands for.

  // Tells a row from one line of a long remark, given the line's cells and the header's width.
  resembles_row: fn([Text], Int) -> Bool,
}

// There's one cell for each of the header's names.
pub type Row { pub readonly line: Int, names: [Text], cells: [Text] }

pub fn Row.has_column(self, column: Str) -> Bool { @names.has(column) }

pub fn Row.cell(self, column: Str) -> Str {
  unicode.trim(@cells[@names.find(column) else panic("the header was checked")])
}

pub fn Row.refusal(self, reason: Str) -> BadInput { BadInput { line: @line, reason } }

pub fn for_each_row(text: Str, layout: Layout, handle: fn(Row) fails BadInput) {
  {
    separator = layout.separator_of(text)
    var reader = csv.reader(text, separator)
    names = layout.read_header(edit reader)
    if layout.header_fault(names, reader.row, separator) is some(reason) {
      fail BadInput { line: reader.line, reason }
    }

    while reader.next() {
      row = Row { line: reader.line, names, cells: reader.row }
      has_wrong_width = row.cells.size != names.size
      if not has_wrong_width and layout.row_hides_another(row.cells, separator) {
        fail row.refusal(stray_quote)
      }

      if is_empty_row(row.cells, has_wrong_width) { continue }
      if has_wrong_width {
        fail row.refusal("a row has a different number of cells than the header")
      }

      handle(row)
    }
  } catch csv.ParseError(e) {
    fail BadInput { line: e.line, reason: "{e.kind.message()}" }
  }
}

// Spreadsheets export an empty row as a line of separators, and a file that was edited by hand may
// have a line of spaces. A row of the wrong width may also be a damaged one, so it gets less
// benefit of the doubt: a zero-width character or a quoted line break keeps it from being empty.
fn is_empty_row(cells: [Text], has_wrong_width: Bool = false) -> Bool {
  if has_wrong_width {
    cells.all(text => text.chars.all(c => c == '\t' or spelling.is_word_space(c)))
  } else {
    cells.all(text => text.is_blank())
  }
}

// Returns the names in the first row that isn't empty.
fn Layout.read_header(self, edit reader: csv.Reader) -> List<Text> {
  while reader.next() {
    if not is_empty_row(reader.row) { return reader.row.map(heading => @column_name(heading)) }
  }

  []
}

fn Layout.column_name(self, heading: Str) -> Text {
  key = spelling.key_of(heading)
  @aliases.get(key) else key
}

const separators: [csv.Separator; 4] = [',', ';', '\t', '|']

// Returns the separator that gives the header its columns. If none does, the file will be refused,
// and a guess serves to say why.
fn Layout.separator_of(self, text: Str) -> csv.Separator {
  for separator in separators {
    var reader = csv.reader(text, separator)
    names = @read_header(edit reader) catch csv.ParseError(_) { continue }
    if @columns.all(column => names.has(column)) { return separator }
  }

  csv.guess_separator(text)
}

fn Layout.header_fault(self, names: [Text], cells: [Text], separator: csv.Separator) -> Text? {
  if @header_hides_a_row(cells, separator) { return stray_quote }
  for column in @columns + @optional_columns {
    count = names.count(name => name == column)
    if count == 0 and @columns.has(column) { return "the header has no column called {column}" }
    if count > 1 { return "the header has more than one column called {column}" }
  }

  none
}

// Two stray quotes, such as ditto marks, are valid CSV. They make one row out of the start of the
// row that has the first and the end of the row that has the second, and one cell of all between.
const stray_quote = "a quoted cell runs on into another row, so look for a stray quote"
const line_breaks = ascii_set("\r\n")

fn Layout.header_hides_a_row(self, names: [Text], separator: csv.Separator) -> Bool {
  lines = unquoted_lines(names, separator)
  lines[1..].any(line => @could_be_row(line, lines[0].size))
}

fn Layout.row_hides_another(self, cells: [Text], separator: csv.Separator) -> Bool {
  cells.any(text => text.find_in(line_breaks) is not none)
    and unquoted_lines(cells, separator).count(line => @could_be_row(line, cells.size)) > 1
}

// Returns the cells that each of a row's lines would have if there were no quotes.
fn unquoted_lines(cells: [Text], separator: csv.Separator) -> List<List<Text>> {
  whole = cells.join("{Char(separator)}")
  whole.split_in(line_breaks)
    .map(line => line.split(separator).map(part => copy unicode.trim(part)))
}

fn Layout.could_be_row(self, cells: [Text], width: Int) -> Bool {
  cells.size >= @columns.size and @resembles_row(cells, width)
}
