import ./csv_file { BadInput }
import ./examples { answers_header }
import ./reading { answer_counts, load }
import ./roster_file { read_roster }

test "answers are filed under the roster's spelling" {
  expect answer_counts(load(answers_header + "ann,1,1,A,#ff0000\n ANN ,1,2,B,none\n")) == ["Ann=2"]
}

test "each row goes to its own volunteer, and a repeat on the roster is the same person" {
  var loaded = read_roster("volunteer,status\nann,active\nbob,active\n ANN,active\n")
  read_answers(edit loaded, answers_header + "bob,1,1,A,none\nann,1,2,A,none\nBob,1,3,A,none\n")
  expect loaded.volunteers.map((_, one) => "{one.id} {one.answers.map(row => row.trial)}")
    == ["ann [2]", "bob [1, 3]"]
}

test "a withdrawn volunteer's rows are skipped unread" {
  expect answer_counts(load(answers_header + "wes,1,1,A,#ff0000\nWES,,x,??,mauve\n")) == ["Ann=0"]
}

test "bad answers are refused by line, without naming anyone" {
  expect load(answers_header + "ann,1,1,A,none\nzed,1,1,A,none\n") fails BadInput {
    line: 3,
    reason: "the volunteer isn't on the roster",
  }

  expect load(answers_header + "ann,1,1,A,0\n") fails BadInput {
    line: 2,
    reason: "the color must be #rrggbb, none or empty",
  }

  expect load("volunteer,session,symbol,color\n") fails BadInput {
    line: 1,
    reason: "the header has no column called trial",
  }

  expect load(answers_header + "ann,1,1,A\n") fails BadInput { line: 2, .. }
}
