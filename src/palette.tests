import ./answer { Answer }
import ./examples { answers_in }

fn described(plans: [Str]) -> List<Text> {
  var answers = List<Answer>()
  for at, plan in plans { answers += answers_in("{at}", plan) }
  palette_of(session.sessions_of(answers), Minimums {}).map((symbol, entry) => {
    "{symbol.label} {entry.association.label()} {entry.typical.map(rgb => rgb.hex()) else "-"}"
  })
}

test "a symbol takes the name of most of its answers, and the most central such pick" {
  expect described(["A #ff0000 #c00000 #0000ff #e00000"]) == ["A red #e00000"]
  expect described(["A #ff0000 none #ff0000"]) == ["A red #ff0000"]
}

test "a tie or a scatter is mixed" {
  plan = each("A #ff0000 #00ff00 #0000ff", "A #ff0000 #ff0000 none none")
  expect described([plan]) == ["A mixed -"]
}

test "answers of no color don't add to black" {
  expect described(["A none none #000000; B none #000000 #ff0000"]) == ["A none -", "B mixed -"]
}

test "sessions are pooled into one color for each symbol" {
  red = "A #ff0000 #ff0000 #ff0000"
  expect described([red, "A #0000ff #0000ff #0000ff", red]) == ["A red #ff0000"]
}

test "pooling keeps answers of no color apart from the picks" {
  black = "A #000000 #000000 #000000"
  expect described([black, "A none none", "A none none"]) == ["A none -"]
  expect described([black, "A none", "A none none"]) == ["A mixed -"]
  expect described([black, "A none", "A none; B none"]) == ["A black #000000"]
}

test "a symbol with too few answers has no color listed" {
  expect described(["A #ff0000 #ff0000 -"]).is_empty()
}
