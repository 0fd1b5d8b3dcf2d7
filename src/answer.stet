// What a volunteer answered on one trial.
import ./color { Rgb }
import ./spelling
import ./symbol { Symbol }

// :no_color is a real answer, and holds nothing that could be scored. :blank is a skipped trial.
pub type Response = color(Rgb) | no_color | blank

pub fn Response.parse(text: Str) -> Response? {
  // Only a hex code is ever read as a color.
  claim if result is some(:color(_)) { text.starts_with("#") }

  if Rgb.parse(text) is some(color) { return :color(color) }
  match text.lower_ascii() {
    "" => :blank
    "none" | "no color" | "no colour" => :no_color
    else => none
  }
}

// `trial` is the position in the session at which the symbol was shown.
pub data Answer { session: Text, symbol: Symbol, trial: Int, response: Response }

// An answer's cells as they are in the file.
pub data AnswerCells { session: Str, trial: Str, symbol: Str, color: Str }

// No message quotes a cell, since a damaged row could hold a withdrawn volunteer's data.
pub table BadCell | message: Str {
  session         | "the session must be a label on one line"
  trial           | "the trial must be a whole number"
  symbol          | "the symbol must be one letter or a whole number"
  color           | "the color must be #rrggbb, none or empty"
}

pub fn Answer.parse(cells: AnswerCells) -> Answer {
  claim if succeeds { Response.parse(cells.color) == result.response }

  if not spelling.is_label(cells.session) { fail BadCell.session }
  Answer {
    session: spelling.key_of(cells.session),
    trial: cells.trial.parse_digits(10) else fail BadCell.trial,
    symbol: Symbol.parse(cells.symbol) else fail BadCell.symbol,
    response: Response.parse(cells.color) else fail BadCell.color,
  }
}
