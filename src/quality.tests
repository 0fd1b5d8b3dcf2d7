import server/scenarios
import ./answer { Answer, AnswerCells }
import ./examples {
  answers_in, assessed, green_and_yellow, rainbow, red_and_blue, reordered, session_rows,
  steady_answers, steady_rows,
}
import ./studies { all_active, small_study }

fn noted(answers: [Answer]) -> List<Text> {
  notes_on(assessed(answers), Criteria {})
    .map(note => { "{note.session else "all"} {note.topic.name}: {note.detail}" })
}

test "a clean record has no notes" {
  expect noted(steady_answers("1", rainbow) + reordered(steady_answers("2", rainbow))).is_empty()
}

test "rows that weren't used are accounted for" {
  clean = steady_answers("1", rainbow)
  expect noted(clean + clean) == ["1 duplicate_rows: ignored 24 copies of other rows"]
  expect noted(steady_answers("1", rainbow, repeats: 4) + answers_in("1", "A none"))
    == ["1 conflicting_trials: left out 1 trial whose rows disagree"]
  expect noted(clean + answers_in("1", "X none none none; Y #ff0000 none -; Z - -")) == [
    "1 shared_trials: symbols share trial numbers: this may be two sittings",
    "1 blank_trials: 3 trials had no answer",
    "1 no_color: answered no color at least once for X Y",
    "1 incomplete_symbols: under 3 colors for Y Z",
  ]
}

test "a session that's set aside says why" {
  expect noted(steady_answers("1", rainbow) + steady_answers("2", "#ff0000 #0000ff"))
    == ["2 too_few_symbols: set aside: completed 2 of the 8 symbols needed"]
  expect noted(steady_answers("1", "#ff0000 ".repeat(8))) == [
    "1 one_color: set aside: nearly every pick was the same color",
    "all one_color: unscorable: picked nearly one color",
  ]
  expect noted([]) == ["all no_answers: on the roster, but has no rows"]
}

test "an unshuffled session is scored, with a warning" {
  var answers = steady_answers("1", rainbow)
  for position in 0..answers.size { answers[position].trial = position }
  expect assessed(answers).overall.class == :consistent
  expect noted(answers)
    == ["1 unshuffled: most repeats came back to back, which makes them easy to recall"]
}

test "a retest of other symbols gives no between score" {
  retest = steady_answers("2", "none " + rainbow).filter(row => row.symbol.label != "A")
  expect noted(steady_answers("1", rainbow) + retest)
    == ["all little_overlap: no between score: retested 7 of the 8 symbols needed"]
}

test "a palette of pale colors is scored, with a warning" {
  pale = "#ffc0cb #c8f0c8 #c0e0f8 #e0d0f8 #ffffff #fff4c0"
  expect noted(steady_answers("1", "{pale} #ffc0cb #a8f8f8")).is_empty()  // These are 143.9 apart.
  expect noted(steady_answers("1", "{pale} #c0c0c0 #d8d8d8"))
    == ["all narrow_palette: different symbols' colors are alike enough to pass the cutoff"]
}

// These are few, so that short lists often have shared numbers, conflicts, blanks and copies.
type Choice = Int where 0 <= it <= 2
data Row { is_retest: Bool, trial: Choice, symbol: Choice, color: Choice? }

fn Row.answer(self) -> Answer {
  Answer.parse(AnswerCells {
    session: if @is_retest { "2" } else { "1" },
    trial: ["1", "2", "3"][@trial],
    symbol: ["A", "B", "7"][@symbol],
    color: if @color is some(color) { ["#ff0000", "#0000ff", "none"][color] } else { "" },
  })
}

test "a kept session has one note just if two symbols were answered at one trial number" (
  rows: [Row],
) {
  answers = rows.map(row => row.answer())
  notes = noted(answers)
  for label in ["1", "2"] {
    answered = answers.filter(row => row.session == label and row.response is not :blank)
    is_shared = answered.any(a => answered.any(b => a.trial == b.trial and a.symbol != b.symbol))
    is_copy = notes.any(note => note.starts_with("{label} copied_session"))
    expect notes.count(note => note.starts_with("{label} shared_trials"))
      == Int(is_shared and not is_copy)
  }
}

test "shared numbers are noted between conflicts and blanks, even if those trials conflict" {
  answers = steady_answers("1", rainbow, repeats: 4)
    + answers_in("1", "A none; B -; Z -")
    + answers_in("1", "B none")
    + answers_in("1", "B #ff0000")
  expect noted(answers)[1..4] == [
    "1 conflicting_trials: left out 2 trials whose rows disagree",
    "1 shared_trials: symbols share trial numbers: this may be two sittings",
    "1 blank_trials: 1 trial had no answer",
  ]
}

test "two sittings under one label get a note" with scenarios {
  second = "B #2444dc #2040e0; A #dc1414 #e01010"
  answers = session_rows("ann", "1", red_and_blue)
    + session_rows("ann", "1", second)
    + session_rows("bob", "1", green_and_yellow)
    + "bob,1,1,B,\n"
    + session_rows("cat", "1", red_and_blue)
    + session_rows("cat", "2", second)
  study = small_study(all_active("ann bob cat"), answers)
  expect study.report("notes --csv") == """
    volunteer,session,note,detail
    ann,1,shared_trials,symbols share trial numbers: this may be two sittings
    bob,1,blank_trials,1 trial had no answer

    """
}

test "notes about sessions and about whole records are listed by volunteer" with scenarios {
  unshuffled = "ann,1,1,A,#e01010\nann,1,2,A,#d81818\nann,1,3,B,#2040e0\nann,1,4,B,#2848d8\n"
  answers = unshuffled
    + session_rows("bob", "1", red_and_blue)
    + session_rows("bob", "2", "C #10a020 #18a828; A #dc1414 #e80808")
    + steady_rows("cat", "1", "A #ffd8e4; B #c0e0f8; C #ffffff; D #c8f0c8")
    + session_rows("eve", "1", "{red_and_blue}; C #10a020")
  expect small_study(all_active("ann bob cat dan eve"), answers).report("notes") == """
    volunteer  session  note                detail
    ann        1        unshuffled          most repeats came back to back, which makes them easy to recall
    bob                 little_overlap      no between score: retested 1 of the 2 symbols needed
    cat                 narrow_palette      different symbols' colors are alike enough to pass the cutoff
    dan                 no_answers          on the roster, but has no rows
    eve        1        incomplete_symbols  under 2 colors for C

    """
}
