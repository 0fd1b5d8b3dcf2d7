// Helpers for the tests that run the whole program on a roster and its answers.
import server/scenarios { CommandResult, run_command, write_file }
import ./examples {
  answers_header, answers_in, csv_rows, rainbow, reordered, roster_header, session_rows,
  steady_answers, steady_rows,
}
import ./main { with_tool }

pub const all_commands = ["scores", "kinds", "colors", "notes", "totals", "pairings"]

// The text of the files that a researcher gives the program, and the options that go with them.
pub data Study { roster: Text, answers: List<Text>, options: Text = "" }

// Runs the scene on a machine whose files are called roster, answers0, answers1 and so on.
pub fn Study.with_files(self, scene: fn()) {
  with_tool(() => {
    write_file("roster", @roster)
    for at, text in @answers { write_file("answers{at}", text) }
    scene()
  })
}

pub fn Study.run(self, command: Str) -> CommandResult {
  names = List.filled_by(@answers.size, at => "answers{at}").join(" ")
  var result = CommandResult {}
  @with_files(() => {
    result = run_command("{command} {@options} --roster roster {names}")
  })

  result
}

// Runs a command that has to succeed, and returns what it printed.
pub fn Study.report(self, command: Str) -> Text {
  result = @run(command)
  expect (result.exit_code, result.stderr) == (0, "")
  result.stdout
}

// Its minimums are low enough for short examples.
pub fn small_study(roster: Str, answer_rows: Str) -> Study {
  Study {
    roster,
    answers: [answers_header + answer_rows],
    options: "--min-picks 2 --min-symbols 2",
  }
}

// Builds a roster from text such as "ann bob".
pub fn all_active(ids: Str) -> Text {
  roster_header + ids.words().map(id => "{id},active\n").join("")
}

// Ann is retested, Bob wavers on H, Cal picks only black, Dee never began, and Wes has withdrawn.
// The first file has everyone's first session, and the second has Ann's retest.
pub fn sample_study() -> Study {
  bob = steady_answers("1", rainbow.replace("#000000", ""))
    + answers_in("1", "H #000000 #ffffff #ffffff; I none none none")
  first = csv_rows("ann", steady_answers("1", rainbow))
    + csv_rows("bob", bob)
    + csv_rows("cal", steady_answers("1", "#000000 ".repeat(8)))
    + csv_rows("wes", steady_answers("1", rainbow + " #ff0000 none"))
  retest = csv_rows("ann", reordered(steady_answers("2", rainbow)))
  Study {
    roster: roster_header + "dee,active\nann,active\nwes,withdrawn\nbob,active\ncal,active",
    answers: [answers_header + first, answers_header + retest],
  }
}

// Ann guesses numbers and Bob letters, Cat leaves letters black, Dan guesses grays, Eve has one
// number with a color, Fay picks nearly one color, and Gus has withdrawn.
pub const uneven_kinds_roster = all_active("ann bob cat dan eve fay") + "gus,withdrawn\n"

pub fn uneven_kinds_answers() -> Text {
  letters = "A #ff0000 #f00000; B #0000ff #0000f0; C #00a000 #00a000"
  session_rows("ann", "1", "{letters}; 1 #ffff00 #00a000; 2 #800080 #0000ff")
    + session_rows(
      "bob",
      "1",
      "A #ff0000 #00ff00; B #0000ff #ffff00; 1 #ff0000 #ff0000; 2 #0000ff #0000ff",
    )
    + steady_rows("cat", "1", "A #000000; B #000000; C #000000; 1 #ffff00; 2 #00a000")
    + session_rows("dan", "1", "A #000000 #707070; B #606060 #ffffff; C #808080 #b0b0b0")
    + steady_rows("eve", "1", "A #ff0000; B #ffff00; 1 #0000ff; 2 none")
    + steady_rows("fay", "1", "A #000000; B #000000; C #000000; 1 #000000; 2 #ff0000")
    + steady_rows("gus", "1", "A #ff0000; B #0000ff; 1 #ffff00; 2 #00a000")
}
