// A report's rows, printed as aligned text or as CSV.
import csv
import unicode { Align }

pub data Column { title: Text, align: Align }

pub fn words(title: Str) -> Column { Column { title, align: :left } }
pub fn numbers(title: Str) -> Column { Column { title, align: :right } }

pub data Sheet { columns: List<Column>, rows: List<List<Text>> }

fn Sheet.header(self) -> List<Text> { @columns.map(column => column.title) }

pub fn Sheet.to_aligned_text(self) -> Text {
  unicode.format_table([@header()] + @rows, @columns.map(column => column.align))
}

// Volunteers may have chosen their own ids, so no cell is allowed to run as a formula.
pub fn Sheet.to_csv(self) -> Text {
  var writer = csv.Writer.for_people(',', line_ending: :lf)
  writer.write_row(@header())
  for row in @rows { writer.write_row(row) }
  writer.take_text()
}
