import server/scenarios
import ./examples { answers_in, close_picks, session_rows }
import ./studies { all_active, small_study }

// Each session is a label and a plan. Returns text such as "2>1" if 2 is a copy of 1.
fn copies_in(sessions: [(Str, Str)]) -> List<Text> {
  answers = sessions.flat_map(((label, plan)) => answers_in(label, plan))
  originals_by_copy(answers).map((label, original) => "{label}>{original}")
}

test "of sessions with the same colors, the first label as text is kept" {
  expect copies_in([("2", "A #ff0000 none"), ("10", "A #ff0000"), ("3", "A #ff0000 -")])
    == ["2>10", "3>10"]
}

test "a copy's original is the first kept session that has its colors, and not the largest" {
  sessions = [
    ("d", "A #ff0000 #0000ff #0000ff #0000ff"),
    ("c", "A #ff0000 #00ff00 #00ff00"),
    ("b", "A #ff0000"),
    ("a", "A #ff0000 #0000ff"),
  ]
  expect copies_in(sessions) == ["a>d", "b>c"]
}

test "a row with another symbol, trial or color isn't the same row" {
  plan = each("B #ff0000", "A - #ff0000", "A #fe0000")
  expect copies_in([("1", "A #ff0000 #0000ff"), ("2", plan)]).is_empty()
}

test "a copy's colors all have to be in one other session" {
  sessions = [("1", "A #ff0000 #000000"), ("2", "A #000000 #0000ff"), ("3", "A #ff0000 #0000ff")]
  expect copies_in(sessions).is_empty()
}

test "a session with no colors is never a copy" {
  expect copies_in([("1", "A none -"), ("2", "A none -"), ("3", "A none #ff0000")]).is_empty()
}

test "a conflict in the original doesn't hide a copy" {
  expect copies_in([("2", "A #ff0000"), ("2", "A #0000ff"), ("1", "A #ff0000")]) == ["1>2"]
}

const close_picks_but_last = "A #ff0000 #f00000; B #0000ff #0000f0; C #00a000"

test "a session exported again isn't a retest, but one in another order is" with scenarios {
  answers = session_rows("ann", "1", close_picks)
    + session_rows("ann", "01", close_picks)
    + session_rows("bob", "1", close_picks_but_last)
    + session_rows("bob", "2", close_picks)
    + session_rows("cat", "1", close_picks)
    + session_rows("cat", "2", "C #009000 #00a000; B #0000f0 #0000ff; A #f00000 #ff0000")
  study = small_study(all_active("ann bob cat"), answers)
  expect study.report("scores --csv") == """
    volunteer,class,sessions,symbols,within,between,chance,reason
    ann,consistent,1,3,29.9,,665.1,
    bob,consistent,1,3,29.9,,665.1,
    cat,stable,2,3,29.9,15.0,665.1,

    """
}

test "a copy's only note names the first kept session that has its colors" with scenarios {
  answers = session_rows("ann", "1", close_picks)
    + session_rows("ann", "01", close_picks)
    + session_rows("bob", "a", "A #ff0000; B #0000ff")
    + session_rows("bob", "b", close_picks_but_last)
    + session_rows("bob", "c", close_picks)
    + session_rows("bob", "d", close_picks)
    + "bob,d,7,D,none\n"
    + session_rows("cat", "1", close_picks)
    + session_rows("cat", "2", "A none none; B none none; C none none")
  study = small_study(all_active("ann bob cat"), answers)
  expect study.report("notes --csv") == """
    volunteer,session,note,detail
    ann,1,copied_session,set aside: a copy of session 01
    bob,a,copied_session,set aside: a copy of session c
    bob,b,copied_session,set aside: a copy of session c
    bob,d,copied_session,set aside: a copy of session c
    cat,2,no_color,answered no color at least once for A B C
    cat,2,too_few_symbols,set aside: completed 0 of the 2 symbols needed

    """
}

test "a copy adds no answers to a volunteer's colors" with scenarios {
  rows = session_rows("ann", "spring", "A #ff0000 #ff0000; B #0000ff #0000ff; C #00a000")
    + "ann,spring,6,D,none\n"
  answers = rows + rows.replace("spring", "spring-copy")
  study = small_study(all_active("ann"), answers)
  expect study.report("colors") == """
    volunteer  class       symbol  color  typical  answers
    ann        consistent  A       red    #ff0000        2
    ann        consistent  B       blue   #0000ff        2

    """
}
