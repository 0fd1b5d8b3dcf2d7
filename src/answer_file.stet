// Reads a file of answers into the registry.
import ./answer { AnswerCells, BadCell, Response }
import ./csv_file { Layout, for_each_row }
import ./registry { NotOnRoster, Registry }

const answers_layout = Layout {
  columns: ["volunteer", "session", "trial", "symbol", "color"],
  resembles_row: is_full_width_with_a_response,
}

fn is_full_width_with_a_response(cells: [Text], width: Int) -> Bool {
  cells.size >= width and cells.any(text => Response.parse(text) is not none)
}

pub fn read_answers(edit into: Registry, text: Str) {
  // No file of answers can bring a volunteer back, add one or change a link.
  claim identical(into.withdrawn, old into.withdrawn) and identical(into.links, old into.links)
  claim every key: Text { into.volunteers.has(key) == (old into.volunteers).has(key) }

  for_each_row(text, answers_layout, row => {
    cells = AnswerCells {
      session: row.cell("session"),
      trial: row.cell("trial"),
      symbol: row.cell("symbol"),
      color: row.cell("color"),
    }

    into.record(row.cell("volunteer"), cells) catch e {
      match e {
        NotOnRoster(_) => fail row.refusal("the volunteer isn't on the roster")
        BadCell(bad) => fail row.refusal(bad.message)
      }
    }
  })
}
