// These tests run the real main on a simulated machine, to try its commands, options and errors.
// The reports on one subject, such as copies or links, are tested with that subject.
import csv
import tasks
import server/scenarios { CommandResult, run_command, start_command, write_file }
import ./examples { answers_header }
import ./studies { all_commands, sample_study }

// Only this file can name `main`. The other tests reach it through studies.tests.
pub fn with_tool(scene: fn()) { scenarios.run(main, autostart: false, scene) }

test "scores lists each active volunteer" with scenarios {
  expect sample_study().report("scores") == """
    volunteer  class       sessions  symbols  within  between  chance  reason
    ann        stable             2        8     0.0      0.0   441.4
    bob        consistent         1        8    25.0            435.9
    cal        unscorable                                              nearly one color
    dee        unscorable                                              too few symbols

    """
}

test "colors names each scored volunteer's symbols" with scenarios {
  lines = csv.rows(sample_study().report("colors --csv"), ',').map(cells => cells.join(","))
  expect lines.size == 1 + 8 + 9
  expect lines[..2]
    == ["volunteer,class,symbol,color,typical,answers", "ann,stable,A,red,#ff0000,6"]
  expect lines[16..] == ["bob,consistent,H,white,#ffffff,3", "bob,consistent,I,none,,3"]
}

test "notes explains what was left out" with scenarios {
  expect sample_study().report("notes") == """
    volunteer  session  note           detail
    bob        1        shared_trials  symbols share trial numbers: this may be two sittings
    bob        1        no_color       answered no color at least once for I
    cal        1        one_color      set aside: nearly every pick was the same color
    cal                 one_color      unscorable: picked nearly one color
    dee                 no_answers     on the roster, but has no rows

    """
}

test "totals counts each consistent volunteer once, even if a file is named twice" with scenarios {
  command = each("totals --csv", "totals --csv answers0 answers1")
  expect sample_study().report(command) == """
    symbol,volunteers,red,orange,yellow,green,blue,purple,pink,brown,black,gray,white,none,mixed
    A,2,2,0,0,0,0,0,0,0,0,0,0,0,0
    B,2,0,2,0,0,0,0,0,0,0,0,0,0,0
    C,2,0,0,2,0,0,0,0,0,0,0,0,0,0
    D,2,0,0,0,2,0,0,0,0,0,0,0,0,0
    E,2,0,0,0,0,2,0,0,0,0,0,0,0,0
    F,2,0,0,0,0,0,2,0,0,0,0,0,0,0
    G,2,0,0,0,0,0,0,2,0,0,0,0,0,0
    H,2,0,0,0,0,0,0,0,0,1,0,1,0,0
    I,1,0,0,0,0,0,0,0,0,0,0,0,1,0

    """
}

test "every report is as if a withdrawn volunteer had never joined" with scenarios {
  command = each(all_commands)
  var study = sample_study()
  before = study.report(command)
  study.roster = study.roster.replace("wes,withdrawn", "wes,active")
  expect study.report(command) != before

  study.roster = study.roster.replace("wes,active", "")
  study.answers[0] = study.answers[0].lines().filter(row => not row.starts_with("wes,")).join("\n")
  expect study.report(command) == before
}

test "the criteria can be changed" with scenarios {
  study = sample_study()
  expect study.report("scores --csv --cutoff 25").contains("\nbob,inconsistent,1,8,25.0,,435.9,\n")
  expect study.report("scores --csv --min-symbols 9").contains("\nann,unscorable,,,,,,too few")
  expect study.report("scores --csv --min-picks 4").contains("\nann,unscorable,,,,,,too few")
}

test "an id can't run as a formula" with scenarios {
  var study = sample_study()
  study.roster += "\n=1+1,active\n"
  expect study.report("scores --csv").contains("'=1+1")
}

test "a bad command line is refused" with scenarios {
  sample_study().with_files(() => {
    for options in ["--min-picks 1", "--min-symbols 1", "--cutoff 0", "--cutoff nan"] {
      expect run_command("scores --roster roster answers0 {options}").exit_code == 2
    }

    expect run_command("scores --roster roster answers0 --cutoff 100 --cutoff 135").exit_code == 2
    expect run_command("scores answers0").exit_code == 2
    expect run_command("scores --roster roster").exit_code == 2
    expect run_command("--help").stdout.contains("usage")
  })
}

test "the share of chance is a whole number from 1 to 100" with scenarios {
  study = sample_study()
  percent = each("0", "101", "64.5", "-1", "half")
  result = study.run("{each("scores", "kinds")} --chance-percent {percent}")
  expect (result.exit_code, result.stdout) == (2, "")
  expect result.stderr.contains("chance-percent")
  expect study.report("scores --csv --chance-percent 1").contains("\nbob,indistinct,")
}

test "the help names each of the roster's columns" with scenarios {
  sample_study().with_files(() => {
    expect run_command("--help").stdout.contains(each("volunteer,", "status", "same_as"))
  })
}

test "a second roster is refused, since it could hide a withdrawal" with scenarios {
  arguments = each(
    "scores --roster roster --roster second answers0",
    "scores --roster=second answers0 --roster=roster",
    "--roster roster scores --roster second answers0",
  )

  sample_study().with_files(() => {
    write_file("second", sample_study().roster.replace("wes,withdrawn", "wes,active"))
    expect run_command(arguments) == CommandResult {
      exit_code: 2,
      stderr: "colorscore: --roster was given twice (see --help)\n",
    }
  })
}

test "a reader that goes away ends the tool with 141" with scenarios {
  sample_study().with_files(() => {
    process = start_command("scores --roster roster answers0")
    process.close_output()
    expect process.wait_for_exit(1m) == 141
  })
}

test "a bad file stops the run before anything is printed" with scenarios {
  sample_study().with_files(() => {
    write_file("bad", answers_header + "ann,3,1,A,mauve\n")
    expect run_command("scores --roster roster answers0 bad") == CommandResult {
      exit_code: 1,
      stderr: "colorscore: bad: line 2: the color must be #rrggbb, none or empty\n",
    }

    expect run_command("scores --roster answers0 roster") == CommandResult {
      exit_code: 1,
      stderr: "colorscore: answers0: line 1: the header has no column called status\n",
    }

    expect run_command("scores --roster x answers0")
      == CommandResult { exit_code: 2, stderr: "colorscore: x: no such file or folder\n" }
  })
}

// Changes one byte of a valid input, or truncates the input there.
test "damaged answers are scored or refused, and never crash" (position: u16, new_byte: u8?) {
  study = sample_study()
  var bytes = copy study.answers[0].bytes
  index = Int(position) % bytes.size
  if new_byte is some(byte) { bytes[index] = byte } else { bytes.truncate(index) }
  _ = tasks.isolated(limits: tasks.Limits { cpu: :total(1s), memory: 1 << 28 }, () => {
    var loaded = read_roster(study.roster)
    read_answers(edit loaded, bytes.utf8_lossy()) catch _ { return 0 }
    assessment.assess_all(loaded, Criteria {}).size
  })
}
