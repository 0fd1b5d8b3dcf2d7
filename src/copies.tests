import ./examples { answers_in }

// Each session is a label and a plan. Returns text such as "2>1" if 2 is a copy of 1.
fn copies_in(sessions: [(Str, Str)]) -> List<Text> {
  answers = sessions.flat_map(((label, plan)) => answers_in(label, plan))
  originals_by_copy(answers).map((label, original) => "{label}>{original}")
}

test "of sessions with the same colors, the first label as text is kept" {
  expect copies_in([("2", "A #ff0000 none"), ("10", "A #ff0000"), ("3", "A #ff0000 -")])
    == ["2>10", "3>10"]
}

test "a copy's original is the first kept session that has its colors, and not the largest" {
  sessions = [
    ("d", "A #ff0000 #0000ff #0000ff #0000ff"),
    ("c", "A #ff0000 #00ff00 #00ff00"),
    ("b", "A #ff0000"),
    ("a", "A #ff0000 #0000ff"),
  ]
  expect copies_in(sessions) == ["a>d", "b>c"]
}

test "a row with another symbol, trial or color isn't the same row" {
  plan = each("B #ff0000", "A - #ff0000", "A #fe0000")
  expect copies_in([("1", "A #ff0000 #0000ff"), ("2", plan)]).is_empty()
}

test "a copy's colors all have to be in one other session" {
  sessions = [("1", "A #ff0000 #000000"), ("2", "A #000000 #0000ff"), ("3", "A #ff0000 #0000ff")]
  expect copies_in(sessions).is_empty()
}

test "a session with no colors is never a copy" {
  expect copies_in([("1", "A none -"), ("2", "A none -"), ("3", "A none #ff0000")]).is_empty()
}

test "a conflict in the original doesn't hide a copy" {
  expect copies_in([("2", "A #ff0000"), ("2", "A #0000ff"), ("1", "A #ff0000")]) == ["1>2"]
}
