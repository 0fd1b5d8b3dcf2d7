test "no color, a blank and black are three different responses" {
  expect Response.parse(each("none", "NONE", "No color", "no colour")) == :no_color
  expect Response.parse("") == :blank
  expect Response.parse("#000000") == :color(Rgb { red: 0, green: 0, blue: 0 })
}

test "other tools' codes for no color are refused, and not read as black" {
  expect Response.parse(each("0", "-1", "NA", "null", "transparent", "#00000000")) is none
}

test "each cell is checked" {
  good = AnswerCells { session: "Spring", trial: "12", symbol: "q", color: "none" }
  answer = Answer.parse(good)
  expect (answer.session, answer.trial, answer.symbol.label) == ("spring", 12, "Q")

  expect Answer.parse(AnswerCells { ..good, session: "" }) fails :session
  expect Answer.parse(AnswerCells { ..good, session: "1\nv2,1" }) fails :session
  expect Answer.parse(AnswerCells { ..good, trial: "-1" }) fails :trial
  expect Answer.parse(AnswerCells { ..good, trial: "99999999999999999999" }) fails :trial
  expect Answer.parse(AnswerCells { ..good, symbol: "qq" }) fails :symbol
  expect Answer.parse(AnswerCells { ..good, color: "red" }) fails :color
}
