// Helpers that build volunteers for the tests.
import random
import unicode
import ./answer { Answer, AnswerCells }
import ./assessment { Assessment, Criteria }
import ./color { Rgb }
import ./registry { Volunteer }

// Builds a session from text such as "A #ff0000 none; B #0000ff -", where - is a blank. Each round
// shows every symbol once.
pub fn answers_in(session: Str, plan: Str) -> List<Answer> {
  var answers = List<Answer>()
  parts = plan.split(';').list()
  for position, part in parts {
    words = part.words().list()
    for round, word in words[1..] {
      trial = "{round * parts.size + position + 1}"
      color = word.trim_prefix("-")
      answers.push(Answer.parse(AnswerCells { session, trial, symbol: words[0], color }))
    }
  }

  answers
}

// Eight colors with eight different names.
pub const rainbow = "#ff0000 #ff8000 #ffff00 #00b000 #0000ff #800080 #ffc0cb #000000"

// Builds a session in which A gets the first response every time, B the second, and so on.
pub fn steady_answers(session: Str, responses: Str, repeats: Size = 3) -> List<Answer> {
  var parts = List<Text>()
  for position, response in responses.words().list() {
    repeated = " {response}"
    parts.push("{Char(u8(65 + position))}{repeated.repeat(repeats)}")
  }

  answers_in(session, parts.join(";"))
}

// Returns a session's answers in another order, as a real retest would have them.
pub fn reordered(answers: [Answer], shift: Int = 1) -> List<Answer> {
  answers.map(row => Answer { ..row, trial: (row.trial - 1 + shift) % answers.size + 1 })
}

pub fn assessed(answers: [Answer]) -> Assessment {
  assessment.assess(Volunteer { id: "ann", answers: copy answers }, Criteria {})
}

pub const roster_header = "volunteer,status\n"
pub const linked_header = "volunteer,status,same_as\n"
pub const answers_header = "volunteer,session,trial,symbol,color\n"

pub fn csv_rows(id: Str, answers: [Answer]) -> Text {
  answers
    .map(row => {
      color: Text = match row.response {
        :color(rgb) => rgb.hex()
        :no_color => "none"
        :blank => ""
      }

      "{id},{row.session},{row.trial},{row.symbol.label},{color}\n"
    })
    .join("")
}

pub fn session_rows(id: Str, session: Str, plan: Str) -> Text {
  csv_rows(id, answers_in(session, plan))
}

// Builds a session in which each symbol gets its one response twice, from text such as "A none".
pub fn steady_rows(id: Str, session: Str, plan: Str) -> Text {
  parts = plan.split(';').map(part => "{part} {part.words().last() else panic("empty part")}")
  session_rows(id, session, parts.join(";"))
}

// Each symbol gets two close shades of its own color.
pub const close_picks = "A #ff0000 #f00000; B #0000ff #0000f0; C #00a000 #009000"

// Each symbol's last pick is far from its first two.
pub const wavering_picks = "A #ff0000 #ff0000 #00ff00; B #0000ff #0000ff #ffff00"

pub const red_and_blue = "A #e01010 #d81818; B #2040e0 #2848d8"
pub const green_and_yellow = "A #10a020 #18a828; B #ffee20 #f8e828"

// Each channel is from `lowest` to 255.
pub fn random_color(edit rng: random.Rng, lowest: u8 = 0) -> Rgb {
  levels = List.filled_by(3, _ => u8(lowest + rng.below(256 - Int(lowest))))
  Rgb { red: levels[0], green: levels[1], blue: levels[2] }
}

// These include the marks that change the direction of text.
pub const invisible_chars = chars_where(c => unicode.is_default_ignorable(c))

// Searches the characters up to U+FFFF, and the tags from U+E0000.
pub fn chars_where(is_wanted: fn(Char) -> Bool) -> List<Char> {
  var found = List<Char>()
  for (start, end) in [(0, 0x1_0000), (0xe_0000, 0xe_0080)] {
    for code in start..end {
      if Char.of(u32(code)) is some(c) and is_wanted(c) { found.push(c) }
    }
  }

  found
}
