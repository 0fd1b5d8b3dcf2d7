import server/scenarios
import ./examples { answers_in, close_picks, session_rows, wavering_picks }
import ./studies { all_active, small_study }

fn summary(session: Session) -> Text {
  entries = session.entries.map(entry => {
    "{entry.symbol.label}:{entry.picks.size}+{entry.no_color_count}"
  })

  "{session.label} {entries.join(" ")}"
}

test "answers are grouped by session and symbol" {
  answers = answers_in("2", "b #000000 none -; A none") + answers_in("1", "B #ff0000 #ff0000")
  sessions = sessions_of(answers)
  expect sessions.map(session => summary(session)) == ["1 B:2+0", "2 A:0+1 B:1+1"]
  expect sessions.map(session => session.blank_trials) == [0, 1]
}

test "a row that was exported three times is still one pick" {
  once = answers_in("1", "A #ff0000; B none")
  session = sessions_of(once + once + once)[0]
  expect summary(session) == "1 A:1+0 B:0+1"
  expect (session.duplicate_rows, session.conflicting_trials) == (4, 0)
}

test "a trial with two different answers is left out" {
  session = sessions_of(answers_in("1", "A #ff0000 #00ff00") + answers_in("1", "A none"))[0]
  expect session.entries[0].picks.map(pick => pick.color.hex()) == ["#00ff00"]
  expect (session.entries[0].no_color_count, session.conflicting_trials) == (0, 1)
}

test "a session is unshuffled if repeats come back to back" {
  var answers = answers_in("1", "A none none none; B none none none")
  expect not sessions_of(answers)[0].is_unshuffled

  for position in 0..answers.size { answers[position].trial = position }
  expect sessions_of(answers)[0].is_unshuffled

  // Some tools number each symbol's repeats, which says nothing about their order.
  for position in 0..answers.size { answers[position].trial = position % 3 }
  expect not sessions_of(answers)[0].is_unshuffled
}

test "an early export's blanks don't erase a later one's answers" with scenarios {
  early = session_rows("ann", "1", "A #ff0000 #ff0000 -; B #0000ff #0000ff -")
  later = session_rows("ann", "1", wavering_picks)
  study = small_study(all_active("ann"), early + later)
  expect study.report("scores --csv") == """
    volunteer,class,sessions,symbols,within,between,chance,reason
    ann,inconsistent,1,2,516.0,,658.5,

    """
}

test "a blank that gives way is noted as a copy, and two answers still conflict" with scenarios {
  answers = session_rows("ann", "1", close_picks) + """
    ann,1,1,A,
    ann,1,7,D,
    ann,1,7,D,none
    ann,1,8,A,
    ann,1,8,A,none
    ann,1,8,A,#ff0000
    ann,1,9,B,
    ann,1,9,B,
    """
  study = small_study(all_active("ann"), answers)
  expect study.report("notes --csv") == """
    volunteer,session,note,detail
    ann,1,duplicate_rows,ignored 3 copies of other rows
    ann,1,conflicting_trials,left out 1 trial whose rows disagree
    ann,1,blank_trials,1 trial had no answer
    ann,1,no_color,answered no color at least once for D

    """
}
