// Helpers for the tests that read a roster and answers, without running the whole program.
import ./answer_file { read_answers }
import ./csv_file { BadInput }
import ./examples { answers_header, linked_header, roster_header }
import ./registry { Registry }
import ./roster_file { read_roster }

pub const ann_and_withdrawn_wes = roster_header + "Ann,active\nwes,withdrawn\n"

pub fn load(answers: Str, roster: Str = ann_and_withdrawn_wes) -> Registry {
  var loaded = read_roster(roster)
  read_answers(edit loaded, answers)
  loaded
}

// Returns none if both files are accepted.
pub fn refusal_of(roster: Str, answers: Str = answers_header) -> BadInput? {
  _ = load(answers, roster) catch e { return e }
  none
}

pub fn answer_counts(loaded: Registry) -> List<Text> {
  loaded.volunteers.map((_, volunteer) => "{volunteer.id}={volunteer.answers.size}")
}

// Returns each volunteer's id, and the session of each of their answers.
pub fn filed(roster_rows: Str, answer_rows: Str) -> List<Text> {
  loaded = load(answers_header + answer_rows, linked_header + roster_rows)
  loaded.volunteers.map((_, one) => "{one.id}: {one.answers.map(row => row.session).join(", ")}")
}
