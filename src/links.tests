import server/scenarios { CommandResult }
import ./csv_file { BadInput }
import ./examples { close_picks, linked_header, roster_header, session_rows }
import ./reading { answer_counts, filed, refusal_of }
import ./roster_file { read_roster }
import ./studies {
  all_active, all_commands, small_study, uneven_kinds_answers, uneven_kinds_roster,
}

test "a bad link is refused at the first row that has one, without naming anyone" {
  unlisted = "same_as holds an id that isn't on the roster"
  chained = "same_as holds an id that's itself linked"
  contradicted = "same_as contradicts an earlier row's link"
  (rows, line, reason) = each(
    ("a,active,\nb,active,z\n", 3, unlisted),
    ("a,active,\nb,withdrawn,z\n", 3, unlisted),
    ("007,active,\nb,active,7\n", 3, unlisted),
    ("a,active,b\nb,active,a\n", 2, chained),
    ("a,active,b\nb,active,\nb,active,z\n", 2, chained),
    ("a,active,\nb,withdrawn,a\nc,active,b\n", 4, chained),
    ("c,active,a\nc,active,b\nd,active,z\na,active,\nb,active,\n", 3, contradicted),
    ("d,active,z\nc,active,a\nc,active,b\na,active,\nb,active,\n", 2, unlisted),
  )

  expect refusal_of(linked_header + rows) == BadInput { line, reason }
}

test "a cell that looks empty, or holds the row's own id, links nothing" {
  same_as = each("", " ", "\u{200b}", "ann", " ANN\u{200b}")
  expect answer_counts(read_roster("{linked_header}Ann,active,{same_as}\n")) == ["Ann=0"]
}

test "a linked id's session is labeled the same however the id is typed" {
  id = each("Zo\u{eb} B", "ZOE\u{308}\u{a0} b", "zo\u{eb}\u{200b} b\u{200e}")
  expect filed("Ann,active,\nZO\u{cb} B,active,ann\u{200b}\n", "{id}, Day  1,1,A,none\n")
    == ["Ann: zo\u{eb} b/day 1"]
}

test "a linked id's session still needs a label of its own" {
  expect filed("ann,active,\nann2,active,ann\n", "ann2,,1,A,none\n") fails BadInput {
    line: 2,
    reason: "the session must be a label on one line",
  }
}

test "a label that looks like a linked one stays with its own volunteer" {
  answers = "ann,ann2/1,1,A,none\nann2,1,1,A,none\nbob,ann2/1,1,A,none\n"
  expect filed("ann,active,\nann2,active,ann\nbob,active,\n", answers)
    == ["ann: ann2/1, ann2/1", "bob: ann2/1"]
}

test "the rows under each of a withdrawn person's ids are skipped unread" {
  ids = ["w2", "wes", "w3"]
  roster = "w2,active,wes\nwes,active,\nw3,active,wes\nann,active,\n{each(ids)},withdrawn,\n"
  expect filed(roster, ids.map(id => "{id},,x,??,mauve\n").join("")) == ["ann: "]
}

// These are few, so that short rosters often have links that meet.
type Id = a | b | c | d | e
data Enrollment { id: Id, is_withdrawn: Bool, same_as: Id? }

fn Enrollment.link(self) -> Id? {
  if @same_as == @id { none } else { @same_as }
}

fn Enrollment.row(self) -> Text {
  status = if @is_withdrawn { "withdrawn" } else { "active" }
  "{@id.name},{status},{@same_as.map(id => id.name) else ""}\n"
}

fn has_bad_link(at: Int, rows: [Enrollment]) -> Bool {
  target = rows[at].link() else return false
  not rows.any(row => row.id == target)
    or rows.any(row => row.id == target and row.link() is not none)
    or rows[..at].any(row => row.id == rows[at].id and (row.link() else target) != target)
}

fn known_by(id: Id, rows: [Enrollment]) -> Id {
  rows.first_where(row => row.id == id and row.link() is not none)?.same_as else id
}

// Checks a roster against README.md's rules for links, with one answer under each of its ids.
fn check_against_model(rows: [Enrollment]) {
  roster = rows.map(row => row.row()).join("")
  first_bad = List.filled_by(rows.size, at => has_bad_link(at, rows)).find(true)
  expect refusal_of(linked_header + roster)?.line == first_bad.map(at => at + 2)
  if first_bad is not none { return }

  listed = Id.all.filter(id => rows.any(row => row.id == id))
  var expected = List<Text>()
  for person in listed {
    own = listed.filter(id => known_by(id, rows) == person)
    if own.is_empty() or rows.any(row => row.is_withdrawn and own.has(row.id)) { continue }
    sessions = own.map(id => if id == person { "1" } else { "{id.name}/1" })
    expected.push("{person.name}: {sessions.join(", ")}")
  }

  expect filed(roster, listed.map(id => "{id.name},1,1,A,none\n").join("")).sorted() == expected
}

test "a roster is refused at its first bad link, or each answer goes to its own person" (
  rows: [Enrollment],
) {
  check_against_model(rows)
}

// Random links are seldom all good, so here c and d can only be a, and e can only be b.
test "good links hold in any order, with any withdrawals" (rows: [Enrollment]) {
  good = rows.map(row => {
    target: Id? = match row.id {
      :a | :b => row.id
      :c | :d => :a
      :e => :b
    }

    Enrollment { ..row, same_as: if row.same_as is none { none } else { target } }
  })

  known = [Id.a, Id.b].map(id => Enrollment { id, is_withdrawn: false, same_as: none })
  check_against_model(good + known)
}

test "a roster is refused if a link leads nowhere, to another link, or two ways" with scenarios {
  (command, roster, error) = each(
    (
      "scores --csv",
      "ann,active,\nbob,active,\nann2,active,anne\n",
      "line 4: same_as holds an id that isn't on the roster",
    ),
    (
      "totals --csv",
      "ann,active,\nann3,active,ann2\nann2,active,ann\n",
      "line 3: same_as holds an id that's itself linked",
    ),
    (
      "kinds --csv",
      "ann,active,\nbob,active,\nx7,active,ann\ncy,active,\nx7,active,bob\n",
      "line 6: same_as contradicts an earlier row's link",
    ),
  )

  study = small_study(linked_header + roster, session_rows("ann", "1", close_picks))
  expect study.run(command)
    == CommandResult { exit_code: 1, stderr: "colorscore: roster: {error}\n" }
}

// These have the symbols of `close_picks`, and none of them is a copy of it.
const retest_in_same_colors = "A #e81010 #f81010; B #1010e8 #1010f8; C #10a810 #109810"
const retest_in_new_colors = "A #ffff00 #f8f000; B #ff0000 #e80000; C #0000ff #0000e8"
const looser_picks = "A #e00808 #f40808; B #0808e0 #0808f4; C #08b008 #089c08"

test "a retest under a linked id is compared with the first test" with scenarios {
  roster = "ann,active,\nbob,active,\nann2,active,ann\nbob2,active,bob\ncy,active,\n"
  answers = session_rows("ann", "1", close_picks)
    + session_rows("ann2", "1", retest_in_same_colors)
    + session_rows("bob", "1", close_picks)
    + session_rows("bob2", "1", retest_in_new_colors)
    + session_rows("cy", "1", looser_picks)
  study = small_study(linked_header + roster, answers)
  expect study.report("scores --csv") == """
    volunteer,class,sessions,symbols,within,between,chance,reason
    ann,stable,2,3,30.7,23.4,656.5,
    bob,drifting,2,3,34.7,615.5,658.9,
    cy,consistent,1,3,39.3,,644.2,

    """
}

test "a person with two ids counts once in the totals" with scenarios {
  roster = "v09,active, V01 \nv01,active,\nv02,active,\n"
  answers = session_rows("v01", "1", close_picks)
    + session_rows("v09", "1", retest_in_same_colors)
    + session_rows("v02", "1", retest_in_new_colors)
  study = small_study(linked_header + roster, answers)
  expect study.report("totals --csv") == """
    symbol,volunteers,red,orange,yellow,green,blue,purple,pink,brown,black,gray,white,none,mixed
    A,2,1,0,1,0,0,0,0,0,0,0,0,0,0
    B,2,1,0,0,0,1,0,0,0,0,0,0,0,0
    C,2,0,0,0,1,1,0,0,0,0,0,0,0,0

    """
}

test "the notes give a linked id's sessions their new labels" with scenarios {
  roster = "V01,active,\nV09,active,v01\nV10,active,v01\n"
  answers =
    session_rows("V01", "1", close_picks) + session_rows("V09", "1", retest_in_same_colors) + """
      V09,1,7,D,none
      V09,Spring,1,A,#ff0000
      V09,Spring,2,A,#f00000
      V01,1,7,A,
      """
  study = small_study(linked_header + roster, answers)
  expect study.report("notes") == """
    volunteer  session     note             detail
    V01        1           blank_trials     1 trial had no answer
    V01        v09/1       no_color         answered no color at least once for D
    V01        v09/spring  too_few_symbols  set aside: completed 1 of the 2 symbols needed

    """
}

test "a person is listed under the id that they're known by, even if it has no rows"
    with scenarios {
  roster = "p2,active,P1\np3,active,p1\nP1,active,\n"
  first = "A #ff0000 #f00000; B #0000ff #0000f0; 1 #ffff00 #f8f000; 2 #00a000 #009000"
  second = "A #e81010 #f81010; B #0000ff #0000f0; 1 #8000c0 #7800b8; 2 #00a000 #009000"
  answers = session_rows("p2", "1", first) + session_rows("p3", "1", second)
  study = small_study(linked_header + roster, answers)
  expect study.report("kinds --csv") == """
    volunteer,kind,class,sessions,symbols,within,between,chance,reason
    P1,letters,stable,2,2,30.7,22.1,716.8,
    P1,numbers,drifting,2,2,25.4,319.3,391.9,

    """
}

test "a link on any of an id's rows holds" with scenarios {
  roster = """
    ann,active,ANN
    ann2,active,
    bob,active,bob
    ann2,active,ann
    ann2,active,
    ann2,active,Ann
    """
  answers = session_rows("ann", "1", close_picks)
    + session_rows("ann2", "1", retest_in_same_colors)
    + session_rows("bob", "1", looser_picks)
  study = small_study(linked_header + roster, answers)
  expect study.report("scores --csv") == """
    volunteer,class,sessions,symbols,within,between,chance,reason
    ann,stable,2,3,30.7,23.4,656.5,
    bob,consistent,1,3,39.3,,644.2,

    """
}

test "a session that was exported under both ids isn't a retest" with scenarios {
  roster = "ann,active,\nann2,active,ann\n"
  answers = session_rows("ann", "1", close_picks) + session_rows("ann2", "1", close_picks)
  study = small_study(linked_header + roster, answers)
  expect study.report("scores --csv").lines()[1..] == ["ann,consistent,1,3,29.9,,665.1,"]
  expect study.report("notes --csv").lines()[1..]
    == ["ann,ann2/1,copied_session,set aside: a copy of session 1"]
}

test "every report is as if a person had never joined, whichever id was withdrawn" with scenarios {
  ids = ["wes", "wes2", "wes3"]
  roster = "wes2,active,wes\nwes,active,\nwes3,active,wes\nann,active,\n{each(ids)},withdrawn,\n"
  ann = session_rows("ann", "1", close_picks)
  wes = ids.map(id => session_rows(id, "1", retest_in_same_colors)).join("")
  for command in all_commands {
    expect small_study(linked_header + roster, ann + wes).report(command)
      == small_study(all_active("ann"), ann).report(command)
  }
}

test "a same_as column with no links changes no report" with scenarios {
  rows = uneven_kinds_roster.trim_prefix(roster_header).replace("\n", ",\n")
  roster = rows.replace("bob,active,", "bob,active,Bob")
  for command in all_commands {
    expect small_study(linked_header + roster, uneven_kinds_answers()).report(command)
      == small_study(uneven_kinds_roster, uneven_kinds_answers()).report(command)
  }
}
