import csv
import random
import server/scenarios
import ./examples { chars_where, invisible_chars }
import ./studies { all_commands, sample_study }

test "labels that look different have different keys" {
  labels = ["wes b", "wesb", "wes-b", "we sb", "wés b", "7", "007"]
  expect Set.of(labels.map(label => key_of(label))).size == labels.size
}

test "a label has something to see" {
  expect not is_label(each("", "\u{200b}", "\u{200b} \u{feff}"))
}

test "a withdrawal matches an id whose space was typed another way" with scenarios {
  id = each("wes\u{a0}b", "wes  b")
  var study = sample_study()
  before = study.report("scores")
  study.roster = study.roster.replace("wes,withdrawn", "wes b,active\n{id},withdrawn")
  study.answers[0] = study.answers[0].replace("wes,", "wes b,")
  expect study.report("scores") == before
}

test "a copy of a session under a label that looks the same isn't a retest" with scenarios {
  var study = sample_study()
  study.answers[1] = study.answers[0].replace("ann,1,", "ann,1\u{200b},")
  expect study.report("scores --csv").lines()[1] == "ann,consistent,1,8,0.0,,441.4,"
}

test "an invisible character doesn't make a second A" with scenarios {
  var study = sample_study()
  before = study.report("totals")
  study.answers[0] = study.answers[0].replace(",A,", ",A\u{200d},")
  expect study.report("totals") == before
}

// These leave out controls and direction marks, since a label that has one is refused.
const invisible_label_chars = invisible_chars.filter(c => not c.is_unsafe_to_print())
const label_spaces = chars_where(c => c.is_space() and not c.is_unsafe_to_print())

// Returns text that looks the same, with invisible characters added and other kinds of space.
fn disguised(text: Str, edit rng: random.Rng) -> Text {
  var changed = ""
  for c in " {text} ".chars {
    if rng.below(3) == 0 {
      changed.push_char(invisible_label_chars[rng.below(invisible_label_chars.size)])
    }

    if c == ' ' {
      for _ in 0..=rng.below(2) {
        changed.push_char(label_spaces[rng.below(label_spaces.size)])
      }
    } else {
      changed.push_char(c)
    }
  }

  changed
}

test "no report changes with what can't be seen in an id, session or symbol" (seed: u32)
    with scenarios {
  var rng = random.new(seed), study = sample_study()
  roster = study.roster.replace("wes,withdrawn", "wes b,active")
  study.roster = "{roster}\nwes b,withdrawn\n"
  study.answers[0] = study.answers[0].replace("wes,", "wes b,").replace("bob,1,", "bob,day 1,")
  before = all_commands.map(command => study.report(command))

  var rows = csv.rows(study.answers[0], ',')
  for edit row in rows[1..] {
    for column in [0, 1, 3] { row[column] = disguised(row[column], edit rng) }
  }

  study.roster = "{roster}\n{disguised("wes b", edit rng)},withdrawn\n"
  study.answers[0] = rows.map(row => row.join(",")).join("\n")
  expect all_commands.map(command => study.report(command)) == before
}
