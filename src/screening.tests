import ./answer { Answer }
import ./examples { rainbow, steady_answers }
import ./session { sessions_of }

fn flaw_of(answers: [Answer]) -> Flaw? { volunteer_flaw(sessions_of(answers), Minimums {}) }

test "eight symbols with three colors each are just enough" {
  expect flaw_of(steady_answers("1", rainbow)) is none
  expect flaw_of(steady_answers("1", rainbow)[1..]) == :too_few_symbols
  expect flaw_of(steady_answers("1", rainbow, repeats: 2)) == :too_few_symbols
  expect flaw_of([]) == :too_few_symbols
}

test "no color doesn't complete a symbol, though black does" {
  expect flaw_of(steady_answers("1", rainbow.replace("#000000", each("none", "-"))))
    == :too_few_symbols
}

test "many answers of no color aren't one color" {
  expect flaw_of(steady_answers("1", rainbow + " none".repeat(18))) is none
}

test "four picks in five is nearly one color" {
  expect flaw_of(steady_answers("1", "#000000 ".repeat(8) + "#ff0000 #00ff00")) == :one_color
  expect flaw_of(steady_answers("1", "#000000 ".repeat(11) + "#ff0000 #00ff00 #0000ff")) is none
}

test "far-apart shades with one name are one color" {
  expect flaw_of(steady_answers("1", "#000080 #0000ff #87ceeb #1e90ff ".repeat(2))) == :one_color
}

test "close shades with two names are one color" {
  answers = steady_answers("1", "#202020 #484848 ".repeat(4))
  expect Set.of(all_picks(sessions_of(answers)).map(pick => pick.name)).size == 2
  expect flaw_of(answers) == :one_color
}

test "a different single color in each session is still one color" {
  answers = steady_answers("1", "#ff0000 ".repeat(8)) + steady_answers("2", "#0000ff ".repeat(8))
  expect flaw_of(answers) == :one_color
}

test "a flawed session is set aside, unless one color swamps the whole record" {
  good = steady_answers("1", rainbow)
  mixed = good + steady_answers("2", "#ff0000 ".repeat(8)) + steady_answers("3", "#ff0000")
  expect flaw_of(mixed) is none
  expect usable_sessions(sessions_of(mixed), Minimums {}).map(session => session.label) == ["1"]

  expect flaw_of(good + steady_answers("2", "#ff0000 ".repeat(26), repeats: 4)) == :one_color
}
