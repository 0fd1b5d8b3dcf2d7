import server/scenarios { CommandResult }
import ./examples {
  answers_header, close_picks, linked_header, roster_header, session_rows, wavering_picks,
}
import ./reading { answer_counts, filed, load, refusal_of }
import ./studies { small_study }

test "a withdrawal wins over an active row" {
  rows = each("wes,active\nWes,Withdrawn\n", "wes,withdrawn\nWES,active\n")
  expect read_roster("volunteer,status\n" + rows).volunteers.is_empty()
}

test "an invisible character doesn't keep a withdrawal from matching" {
  id = each("wes\u{200b}", "\u{feff}wes", "w\u{ad}es", "wes \u{2060}")
  expect read_roster("volunteer,status\nwes,active\n{id},withdrawn\n").volunteers.is_empty()
  expect read_roster("volunteer,status\n{id},active\nwes,withdrawn\n").volunteers.is_empty()
  expect answer_counts(load(answers_header + "{id},1,1,A,none\n")) == ["Ann=0"]
}

test "a bad roster is refused" {
  expect read_roster("volunteer,status\nwes,withdrew\n") fails BadInput {
    line: 2,
    reason: "the status must be active or withdrawn",
  }

  expect read_roster("volunteer,status\nann,active\n,active\n") fails BadInput { line: 3, .. }
  expect read_roster("volunteer,status\n\u{200b},active\n") fails BadInput { line: 2, .. }
  expect read_roster("") fails BadInput { line: 1, .. }
}

test "a roster is refused if a withdrawal lost or gained leading zeros" with scenarios {
  (command, roster, id, line) = each(
    ("scores --csv", "007,active\n008,active\n7,withdrawn\n", "007", 4),
    ("totals --csv", "007,withdrawn\n8,active\n7,active\n", "7", 2),
  )

  reason = "this withdrawal differs from an active id only in leading zeros"
  study = small_study(roster_header + roster, session_rows(id, "1", close_picks))
  expect study.run(command)
    == CommandResult { exit_code: 1, stderr: "colorscore: roster: line {line}: {reason}\n" }
}

test "ids that differ in leading zeros may both be active, or both withdrawn" with scenarios {
  roster = "007,active\n08,active\n8,active\n70,active\n7,withdrawn\n007,withdrawn\n99,withdrawn\n"
  answers = ["007", "08", "70"].map(id => session_rows(id, "1", close_picks)).join("")
    + session_rows("8", "1", wavering_picks)
  study = small_study(roster_header + roster, answers)
  expect study.report("scores --csv") == """
    volunteer,class,sessions,symbols,within,between,chance,reason
    08,consistent,1,3,29.9,,665.1,
    70,consistent,1,3,29.9,,665.1,
    8,inconsistent,1,2,516.0,,658.5,

    """
}

// These are few and alike, so that short rosters often have near misses.
table Stem | text: Str               | is_number: Bool {
  zero     | "0"                     | true
  seven    | "7"                     | true
  seventy  | "70"                    | true
  long     | "700000000000000000000" | true
  lettered | "7a"                    | false
  decimal  | "7.0"                   | false
  arabic   | "\u{667}"               | false
}

type Zeros = Int where 0 <= it <= 2
data Listing { stem: Stem, zeros: Zeros, has_unseen_mark: Bool, status: Status }

fn Listing.row(self) -> Text {
  mark = if @has_unseen_mark { "\u{200b}" } else { "" }
  "{mark}{"0".repeat(@zeros)}{@stem.text},{@status.name}\n"
}

test "a roster is refused at the first withdrawal of a number that stays active" (rows: [Listing]) {
  withdrawals = rows.filter(row => row.status is :withdrawn)
  active = rows.filter(row => {
    not withdrawals.any(gone => (gone.stem, gone.zeros) == (row.stem, row.zeros))
  })

  first = rows.find_where(row => {
    row.status is :withdrawn and row.stem.is_number and active.any(one => one.stem == row.stem)
  })

  text = "volunteer,status\n" + rows.map(listing => listing.row()).join("")
  expect refusal_of(text)?.line == first.map(at => at + 2)
}

test "a bad row is reported before an earlier withdrawal that lost its zeros" {
  text = "volunteer,status\n007,active\n7,withdrawn\n007,withdrew\n"
  expect read_roster(text) fails BadInput { line: 4, .. }
}

test "a bad row, or a withdrawal that lost its zeros, is reported before an earlier bad link" {
  rows = each("b,active,\nc,withdrew,\n", "007,active,\n7,withdrawn,\n")
  expect read_roster(linked_header + "a,active,z\n" + rows) fails BadInput { line: 4, .. }
}

test "a link doesn't excuse a withdrawal that lost its zeros" {
  rows = each(
    "ann,active,\n007,active,ann\n7,withdrawn,\n",
    "ann,active,\n007,active,\n7,withdrawn,ann\n",
    "ann,active,\n007,active,\n7,withdrawn,007\n",
  )

  expect refusal_of(linked_header + rows) == BadInput { line: 4, reason: lost_zeros }
}

test "an id that's withdrawn through a link can't differ from an active one only in zeros" {
  gone = each("7,active,wes\nwes,withdrawn,\n", "7,active,\nwes,withdrawn,7\n")
  active = each("007,active,\n", "007,active,ann\nann,active,\n")
  expect refusal_of("{linked_header}bob,withdrawn,\n{gone}{active}wes,withdrawn,\n")
    == BadInput { line: 4, reason: linked_id_lost_zeros }
  expect refusal_of("{linked_header}{gone}{active}bob,active,z\n")?.reason
    == "same_as holds an id that isn't on the roster"
}

test "ids that differ in leading zeros may be linked, and withdrawn together" {
  expect filed("007,active,\n7,active,007\n", "7,1,1,A,none\n") == ["007: 7/1"]
  expect filed("007,active,wes\n7,active,wes\nwes,withdrawn,\n", "7,1,1,A,none\n").is_empty()
}
