import server/scenarios
import ./answer { Answer }
import ./examples { answers_header, rainbow, session_rows, steady_answers }
import ./session { sessions_of }
import ./studies { Study, all_active }

fn flaw_of(answers: [Answer]) -> Flaw? { why_unscorable(sessions_of(answers), Minimums {}) }

test "eight symbols with three colors each are just enough" {
  expect flaw_of(steady_answers("1", rainbow)) is none
  expect flaw_of(steady_answers("1", rainbow)[1..]) == :too_few_symbols
  expect flaw_of(steady_answers("1", rainbow, repeats: 2)) == :too_few_symbols
  expect flaw_of([]) == :too_few_symbols
}

test "no color doesn't complete a symbol, though black does" {
  expect flaw_of(steady_answers("1", rainbow.replace("#000000", each("none", "-"))))
    == :too_few_symbols
}

test "many answers of no color aren't one color" {
  expect flaw_of(steady_answers("1", rainbow + " none".repeat(18))) is none
}

test "four picks in five is nearly one color" {
  expect flaw_of(steady_answers("1", "#000000 ".repeat(8) + "#ff0000 #00ff00")) == :one_color
  expect flaw_of(steady_answers("1", "#000000 ".repeat(11) + "#ff0000 #00ff00 #0000ff")) is none
}

test "far-apart shades with one name are one color" {
  expect flaw_of(steady_answers("1", "#000080 #0000ff #87ceeb #1e90ff ".repeat(2))) == :one_color
}

test "close shades with two names are one color" {
  answers = steady_answers("1", "#202020 #484848 ".repeat(4))
  expect Set.of(all_picks(sessions_of(answers)).map(pick => pick.name)).size == 2
  expect flaw_of(answers) == :one_color
}

test "a different single color in each session is still one color" {
  answers = steady_answers("1", "#ff0000 ".repeat(8)) + steady_answers("2", "#0000ff ".repeat(8))
  expect flaw_of(answers) == :one_color
}

test "a flawed session is set aside, unless one color swamps the whole record" {
  good = steady_answers("1", rainbow)
  mixed = good + steady_answers("2", "#ff0000 ".repeat(8)) + steady_answers("3", "#ff0000")
  expect flaw_of(mixed) is none
  expect usable_sessions(sessions_of(mixed), Minimums {}).map(session => session.label) == ["1"]

  expect flaw_of(good + steady_answers("2", "#ff0000 ".repeat(26), repeats: 4)) == :one_color
}

test "by default, one answer of no color leaves eight symbols one short" with scenarios {
  plan = "A #e01010 #d81818 #e80808; B #2040e0 #2848d8 #1838e8; C #ffee20 #f8e828 #fff018; "
    + "D #10a020 #18a828 #089818; E #ff8c00 #f88408 #ff9410; F #8020b0 #7818a8 #8828b8; "
    + "G #ff90c0 #f888b8 #ff98c8; H #000000 #101010 #080808"
  rows = session_rows("ann", "1", plan) + session_rows("bob", "1", plan.replace("#101010", "none"))
  study = Study { roster: all_active("ann bob"), answers: [answers_header + rows] }
  expect study.report("scores") == """
    volunteer  class       sessions  symbols  within  between  chance  reason
    ann        consistent         1        8    18.9            412.1
    bob        unscorable                                              too few symbols

    """
}
