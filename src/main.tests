// These tests run the real main on a simulated machine.
import csv
import random
import tasks
import server/scenarios { CommandResult, run_command, start_command, write_file }
import ./examples {
  answers_header, chars_where, close_picks, green_and_yellow, invisible_chars, red_and_blue,
  roster_header, session_rows, steady_rows, wavering_picks,
}
import ./studies {
  all_active, all_commands, sample_study, small_study, uneven_kinds_answers, uneven_kinds_roster,
}

// Only this file can name `main`. The other tests reach it through studies.tests.
pub fn with_tool(scene: fn()) { scenarios.run(main, autostart: false, scene) }

test "scores lists each active volunteer" with scenarios {
  expect sample_study().report("scores") == """
    volunteer  class       sessions  symbols  within  between  chance  reason
    ann        stable             2        8     0.0      0.0   441.4
    bob        consistent         1        8    25.0            435.9
    cal        unscorable                                              nearly one color
    dee        unscorable                                              too few symbols

    """
}

test "colors names each scored volunteer's symbols" with scenarios {
  lines = csv.rows(sample_study().report("colors --csv"), ',').map(cells => cells.join(","))
  expect lines.size == 1 + 8 + 9
  expect lines[..2]
    == ["volunteer,class,symbol,color,typical,answers", "ann,stable,A,red,#ff0000,6"]
  expect lines[16..] == ["bob,consistent,H,white,#ffffff,3", "bob,consistent,I,none,,3"]
}

test "notes explains what was left out" with scenarios {
  expect sample_study().report("notes") == """
    volunteer  session  note           detail
    bob        1        shared_trials  symbols share trial numbers: this may be two sittings
    bob        1        no_color       answered no color at least once for I
    cal        1        one_color      set aside: nearly every pick was the same color
    cal                 one_color      unscorable: picked nearly one color
    dee                 no_answers     on the roster, but has no rows

    """
}

test "totals counts each consistent volunteer once, even if a file is named twice" with scenarios {
  command = each("totals --csv", "totals --csv answers0 answers1")
  expect sample_study().report(command) == """
    symbol,volunteers,red,orange,yellow,green,blue,purple,pink,brown,black,gray,white,none,mixed
    A,2,2,0,0,0,0,0,0,0,0,0,0,0,0
    B,2,0,2,0,0,0,0,0,0,0,0,0,0,0
    C,2,0,0,2,0,0,0,0,0,0,0,0,0,0
    D,2,0,0,0,2,0,0,0,0,0,0,0,0,0
    E,2,0,0,0,0,2,0,0,0,0,0,0,0,0
    F,2,0,0,0,0,0,2,0,0,0,0,0,0,0
    G,2,0,0,0,0,0,0,2,0,0,0,0,0,0
    H,2,0,0,0,0,0,0,0,0,1,0,1,0,0
    I,1,0,0,0,0,0,0,0,0,0,0,0,1,0

    """
}

test "every report is as if a withdrawn volunteer had never joined" with scenarios {
  command = each(all_commands)
  var study = sample_study()
  before = study.report(command)
  study.roster = study.roster.replace("wes,withdrawn", "wes,active")
  expect study.report(command) != before

  study.roster = study.roster.replace("wes,active", "")
  study.answers[0] = study.answers[0].lines().filter(row => not row.starts_with("wes,")).join("\n")
  expect study.report(command) == before
}

test "the criteria can be changed" with scenarios {
  study = sample_study()
  expect study.report("scores --csv --cutoff 25").contains("\nbob,inconsistent,1,8,25.0,,435.9,\n")
  expect study.report("scores --csv --min-symbols 9").contains("\nann,unscorable,,,,,,too few")
  expect study.report("scores --csv --min-picks 4").contains("\nann,unscorable,,,,,,too few")
}

test "an id can't run as a formula" with scenarios {
  var study = sample_study()
  study.roster += "\n=1+1,active\n"
  expect study.report("scores --csv").contains("'=1+1")
}

test "a bad command line is refused" with scenarios {
  sample_study().with_files(() => {
    for options in ["--min-picks 1", "--min-symbols 1", "--cutoff 0", "--cutoff nan"] {
      expect run_command("scores --roster roster answers0 {options}").exit_code == 2
    }

    expect run_command("scores --roster roster answers0 --cutoff 100 --cutoff 135").exit_code == 2
    expect run_command("scores answers0").exit_code == 2
    expect run_command("scores --roster roster").exit_code == 2
    expect run_command("--help").stdout.contains("usage")
  })
}

test "the help names each of the roster's columns" with scenarios {
  sample_study().with_files(() => {
    expect run_command("--help").stdout.contains(each("volunteer,", "status", "same_as"))
  })
}

test "a second roster is refused, since it could hide a withdrawal" with scenarios {
  arguments = each(
    "scores --roster roster --roster second answers0",
    "scores --roster=second answers0 --roster=roster",
    "--roster roster scores --roster second answers0",
  )

  sample_study().with_files(() => {
    write_file("second", sample_study().roster.replace("wes,withdrawn", "wes,active"))
    expect run_command(arguments) == CommandResult {
      exit_code: 2,
      stderr: "colorscore: --roster was given twice (see --help)\n",
    }
  })
}

test "a bad file stops the run before anything is printed" with scenarios {
  sample_study().with_files(() => {
    write_file("bad", answers_header + "ann,3,1,A,mauve\n")
    expect run_command("scores --roster roster answers0 bad") == CommandResult {
      exit_code: 1,
      stderr: "colorscore: bad: line 2: the color must be #rrggbb, none or empty\n",
    }

    expect run_command("scores --roster answers0 roster") == CommandResult {
      exit_code: 1,
      stderr: "colorscore: answers0: line 1: the header has no column called status\n",
    }

    expect run_command("scores --roster x answers0")
      == CommandResult { exit_code: 2, stderr: "colorscore: x: no such file or folder\n" }
  })
}

// Changes one byte of a valid input, or truncates the input there.
test "damaged answers are scored or refused, and never crash" (position: u16, new_byte: u8?) {
  study = sample_study()
  var bytes = copy study.answers[0].bytes
  index = Int(position) % bytes.size
  if new_byte is some(byte) { bytes[index] = byte } else { bytes.truncate(index) }
  _ = tasks.isolated(limits: tasks.Limits { cpu: :total(1s), memory: 1 << 28 }, () => {
    var loaded = input.read_roster(study.roster)
    input.read_answers(edit loaded, bytes.utf8_lossy()) catch _ { return 0 }
    assessment.assess_all(loaded, Criteria {}).size
  })
}

test "a reader that goes away ends the tool with 141" with scenarios {
  sample_study().with_files(() => {
    process = start_command("scores --roster roster answers0")
    process.close_output()
    expect process.wait_for_exit(1m) == 141
  })
}

test "a withdrawal matches an id whose space was typed another way" with scenarios {
  id = each("wes\u{a0}b", "wes  b")
  var study = sample_study()
  before = study.report("scores")
  study.roster = study.roster.replace("wes,withdrawn", "wes b,active\n{id},withdrawn")
  study.answers[0] = study.answers[0].replace("wes,", "wes b,")
  expect study.report("scores") == before
}

test "a copy of a session under a label that looks the same isn't a retest" with scenarios {
  var study = sample_study()
  study.answers[1] = study.answers[0].replace("ann,1,", "ann,1\u{200b},")
  expect study.report("scores --csv").lines()[1] == "ann,consistent,1,8,0.0,,441.4,"
}

test "an invisible character doesn't make a second A" with scenarios {
  var study = sample_study()
  before = study.report("totals")
  study.answers[0] = study.answers[0].replace(",A,", ",A\u{200d},")
  expect study.report("totals") == before
}

// These leave out controls and direction marks, since a label that has one is refused.
const invisible_label_chars = invisible_chars.filter(c => not c.is_unsafe_to_print())
const label_spaces = chars_where(c => c.is_space() and not c.is_unsafe_to_print())

// Returns text that looks the same, with invisible characters added and other kinds of space.
fn disguised(text: Str, edit rng: random.Rng) -> Text {
  var changed = ""
  for c in " {text} ".chars {
    if rng.below(3) == 0 {
      changed.push_char(invisible_label_chars[rng.below(invisible_label_chars.size)])
    }

    if c == ' ' {
      for _ in 0..=rng.below(2) {
        changed.push_char(label_spaces[rng.below(label_spaces.size)])
      }
    } else {
      changed.push_char(c)
    }
  }

  changed
}

test "no report changes with what can't be seen in an id, session or symbol" (seed: u32)
    with scenarios {
  var rng = random.new(seed), study = sample_study()
  roster = study.roster.replace("wes,withdrawn", "wes b,active")
  study.roster = "{roster}\nwes b,withdrawn\n"
  study.answers[0] = study.answers[0].replace("wes,", "wes b,").replace("bob,1,", "bob,day 1,")
  before = all_commands.map(command => study.report(command))

  var rows = csv.rows(study.answers[0], ',')
  for edit row in rows[1..] {
    for column in [0, 1, 3] { row[column] = disguised(row[column], edit rng) }
  }

  study.roster = "{roster}\n{disguised("wes b", edit rng)},withdrawn\n"
  study.answers[0] = rows.map(row => row.join(",")).join("\n")
  expect all_commands.map(command => study.report(command)) == before
}

test "a roster is refused if a withdrawal lost or gained leading zeros" with scenarios {
  (command, roster, id, line) = each(
    ("scores --csv", "007,active\n008,active\n7,withdrawn\n", "007", 4),
    ("totals --csv", "007,withdrawn\n8,active\n7,active\n", "7", 2),
  )

  reason = "this withdrawal differs from an active id only in leading zeros"
  study = small_study(roster_header + roster, session_rows(id, "1", close_picks))
  expect study.run(command)
    == CommandResult { exit_code: 1, stderr: "colorscore: roster: line {line}: {reason}\n" }
}

test "ids that differ in leading zeros may both be active, or both withdrawn" with scenarios {
  roster = "007,active\n08,active\n8,active\n70,active\n7,withdrawn\n007,withdrawn\n99,withdrawn\n"
  answers = ["007", "08", "70"].map(id => session_rows(id, "1", close_picks)).join("")
    + session_rows("8", "1", wavering_picks)
  study = small_study(roster_header + roster, answers)
  expect study.report("scores --csv") == """
    volunteer,class,sessions,symbols,within,between,chance,reason
    08,consistent,1,3,29.9,,665.1,
    70,consistent,1,3,29.9,,665.1,
    8,inconsistent,1,2,516.0,,658.5,

    """
}

test "an early export's blanks don't erase a later one's answers" with scenarios {
  early = session_rows("ann", "1", "A #ff0000 #ff0000 -; B #0000ff #0000ff -")
  later = session_rows("ann", "1", wavering_picks)
  study = small_study(all_active("ann"), early + later)
  expect study.report("scores --csv") == """
    volunteer,class,sessions,symbols,within,between,chance,reason
    ann,inconsistent,1,2,516.0,,658.5,

    """
}

test "a blank that gives way is noted as a copy, and two answers still conflict" with scenarios {
  answers = session_rows("ann", "1", close_picks) + """
    ann,1,1,A,
    ann,1,7,D,
    ann,1,7,D,none
    ann,1,8,A,
    ann,1,8,A,none
    ann,1,8,A,#ff0000
    ann,1,9,B,
    ann,1,9,B,
    """
  study = small_study(all_active("ann"), answers)
  expect study.report("notes --csv") == """
    volunteer,session,note,detail
    ann,1,duplicate_rows,ignored 3 copies of other rows
    ann,1,conflicting_trials,left out 1 trial whose rows disagree
    ann,1,blank_trials,1 trial had no answer
    ann,1,no_color,answered no color at least once for D

    """
}

const close_picks_but_last = "A #ff0000 #f00000; B #0000ff #0000f0; C #00a000"

test "a session exported again isn't a retest, but one in another order is" with scenarios {
  answers = session_rows("ann", "1", close_picks)
    + session_rows("ann", "01", close_picks)
    + session_rows("bob", "1", close_picks_but_last)
    + session_rows("bob", "2", close_picks)
    + session_rows("cat", "1", close_picks)
    + session_rows("cat", "2", "C #009000 #00a000; B #0000f0 #0000ff; A #f00000 #ff0000")
  study = small_study(all_active("ann bob cat"), answers)
  expect study.report("scores --csv") == """
    volunteer,class,sessions,symbols,within,between,chance,reason
    ann,consistent,1,3,29.9,,665.1,
    bob,consistent,1,3,29.9,,665.1,
    cat,stable,2,3,29.9,15.0,665.1,

    """
}

test "a copy's only note names the first kept session that has its colors" with scenarios {
  answers = session_rows("ann", "1", close_picks)
    + session_rows("ann", "01", close_picks)
    + session_rows("bob", "a", "A #ff0000; B #0000ff")
    + session_rows("bob", "b", close_picks_but_last)
    + session_rows("bob", "c", close_picks)
    + session_rows("bob", "d", close_picks)
    + "bob,d,7,D,none\n"
    + session_rows("cat", "1", close_picks)
    + session_rows("cat", "2", "A none none; B none none; C none none")
  study = small_study(all_active("ann bob cat"), answers)
  expect study.report("notes --csv") == """
    volunteer,session,note,detail
    ann,1,copied_session,set aside: a copy of session 01
    bob,a,copied_session,set aside: a copy of session c
    bob,b,copied_session,set aside: a copy of session c
    bob,d,copied_session,set aside: a copy of session c
    cat,2,no_color,answered no color at least once for A B C
    cat,2,too_few_symbols,set aside: completed 0 of the 2 symbols needed

    """
}

test "a copy adds no answers to a volunteer's colors" with scenarios {
  rows = session_rows("ann", "spring", "A #ff0000 #ff0000; B #0000ff #0000ff; C #00a000")
    + "ann,spring,6,D,none\n"
  answers = rows + rows.replace("spring", "spring-copy")
  study = small_study(all_active("ann"), answers)
  expect study.report("colors") == """
    volunteer  class       symbol  color  typical  answers
    ann        consistent  A       red    #ff0000        2
    ann        consistent  B       blue   #0000ff        2

    """
}

test "a score at or above the chosen share of chance is indistinct or drifting" with scenarios {
  pastels = "A #ffd0d0 #ffd0d0; B #d0ffd0 #d0ffd0; C #d0d0ff #d0d0ff"
  answers = session_rows("ann", "1", "A #000000 #ffffff; B #000000 #000000; C #ffffff #ffffff")
    + session_rows("bob", "1", pastels)
    + session_rows("bob", "2", "A #d0ffd0 #d0ffd0; B #ffd0d0 #ffd0d0; C #d0d0ff #d0d0ff")
    + session_rows("cat", "1", pastels)
    + session_rows("cat", "2", "C #d0d0ff #d0d0ff; A #ffd0d0 #ffd0d0; B #d0ffd0 #c8ffc8")
  study = small_study(all_active("ann bob cat"), answers)
  expect study.report("scores --csv --chance-percent 50") == """
    volunteer,class,sessions,symbols,within,between,chance,reason
    ann,indistinct,1,3,100.0,,200.0,
    bob,drifting,2,3,0.0,116.3,185.0,
    cat,stable,2,3,3.2,3.2,187.9,

    """

  lenient = study.report("scores --csv --chance-percent {each(63, 100)}")
  expect csv.rows(lenient, ',')[1..].map(row => row[1]) == ["consistent", "stable", "stable"]
}

test "the share of chance is a whole number from 1 to 100" with scenarios {
  study = sample_study()
  percent = each("0", "101", "64.5", "-1", "half")
  result = study.run("{each("scores", "kinds")} --chance-percent {percent}")
  expect (result.exit_code, result.stdout) == (2, "")
  expect result.stderr.contains("chance-percent")
  expect study.report("scores --csv --chance-percent 1").contains("\nbob,indistinct,")
}

test "scores judges all of a volunteer's symbols together" with scenarios {
  study = small_study(uneven_kinds_roster, uneven_kinds_answers())
  expect study.report("scores --csv") == """
    volunteer,class,sessions,symbols,within,between,chance,reason
    ann,consistent,1,5,116.6,,530.8,
    bob,inconsistent,1,4,387.0,,587.6,
    cat,consistent,1,5,0.0,,249.7,
    dan,indistinct,1,3,124.8,,118.7,
    eve,consistent,1,3,0.0,,683.1,
    fay,unscorable,,,,,,nearly one color

    """
}

test "kinds judges each scored volunteer's letters and numbers apart" with scenarios {
  study = small_study(uneven_kinds_roster, uneven_kinds_answers())
  expect study.report("kinds") == """
    volunteer  kind     class         sessions  symbols  within  between  chance  reason
    ann        letters  consistent           1        3    19.9            672.2
    ann        numbers  inconsistent         1        2   261.6            592.0
    bob        letters  inconsistent         1        2   774.0            587.2
    bob        numbers  consistent           1        2     0.0            751.2
    cat        letters  unscorable                                                nearly one color
    cat        numbers  consistent           1        2     0.0            246.9
    dan        letters  indistinct           1        3   124.8            118.7
    dan        numbers  unscorable                                                too few symbols
    eve        letters  consistent           1        2     0.0            558.7
    eve        numbers  unscorable                                                too few symbols

    """
}

// Ann leaves her letters black in the first session, and colors them in the second.
fn letters_colored_late() -> Text {
  steady_rows("ann", "1", "A #000000; B #000000; 1 #ffff00; 2 #00a000")
    + steady_rows("ann", "2", "2 #00a000; 1 #ffff00; B #0000ff; A #ff0000")
}

test "a session can be set aside for one kind alone" with scenarios {
  answers = letters_colored_late()
    + steady_rows("bob", "1", "A #ff0000; B #0000ff; 1 #ffff00; 2 #00a000")
    + steady_rows("bob", "2", "B #0000ff; A #ff0000; 2 #ffff00; 1 #00a000")
    + steady_rows("bob", "3", "A #ff0000; B #0000ff")
  study = small_study(all_active("ann bob"), answers)
  expect study.report("kinds --csv") == """
    volunteer,kind,class,sessions,symbols,within,between,chance,reason
    ann,letters,consistent,1,2,0.0,,751.2,
    ann,numbers,stable,2,2,0.0,0.0,246.9,
    bob,letters,stable,3,2,0.0,0.0,751.2,
    bob,numbers,drifting,2,2,0.0,246.9,246.9,

    """
}

test "a retest that's too short for a kind says nothing about that kind" with scenarios {
  answers = steady_rows("ann", "1", "A #ff0000; B #0000ff; 1 #ffff00; 2 #00a000")
    + steady_rows("ann", "2", "A #00a000; 1 #0000ff")
  study = small_study(all_active("ann"), answers)
  expect study.report("scores --csv").contains("\nann,drifting,")
  expect study.report("kinds --csv").lines()[1..]
    == ["ann,letters,consistent,1,2,0.0,,751.2,", "ann,numbers,consistent,1,2,0.0,,246.9,"]
  expect study.report("totals --csv").lines().size == 1 + 4
}

test "colors has each kind's own class and colors, unless it has too few symbols" with scenarios {
  others = uneven_kinds_answers().lines().filter(row => not row.starts_with("ann,")).join("\n")
  roster = uneven_kinds_roster.replace("dan,active", "dan,withdrawn")
  study = small_study(roster, letters_colored_late() + others)
  expect study.report("colors") == """
    volunteer  class         symbol  color   typical  answers
    ann        consistent    A       red     #ff0000        2
    ann        consistent    B       blue    #0000ff        2
    ann        stable        1       yellow  #ffff00        4
    ann        stable        2       green   #00a000        4
    bob        inconsistent  A       mixed                  2
    bob        inconsistent  B       mixed                  2
    bob        consistent    1       red     #ff0000        2
    bob        consistent    2       blue    #0000ff        2
    cat        consistent    1       yellow  #ffff00        2
    cat        consistent    2       green   #00a000        2
    eve        consistent    A       red     #ff0000        2
    eve        consistent    B       yellow  #ffff00        2
    eve        consistent    1       blue    #0000ff        2
    eve        consistent    2       none                   2

    """
}

test "totals count a real kind and leave out a guessed one" with scenarios {
  study = small_study(uneven_kinds_roster, uneven_kinds_answers())
  expect study.report("totals --csv") == """
    symbol,volunteers,red,orange,yellow,green,blue,purple,pink,brown,black,gray,white,none,mixed
    A,2,2,0,0,0,0,0,0,0,0,0,0,0,0
    B,2,0,0,1,0,1,0,0,0,0,0,0,0,0
    C,1,0,0,0,1,0,0,0,0,0,0,0,0,0
    1,3,1,0,1,0,1,0,0,0,0,0,0,0,0
    2,3,0,0,0,1,1,0,0,0,0,0,0,1,0

    """
}

test "a note says when a kind is counted and the volunteer wouldn't be, or the reverse"
    with scenarios {
  study = small_study(uneven_kinds_roster, uneven_kinds_answers())
  expect study.report("notes --csv") == """
    volunteer,session,note,detail
    ann,,kind_differs,numbers are left out of totals
    bob,,kind_differs,numbers are counted in totals
    cat,,kind_differs,letters are left out of totals
    eve,1,no_color,answered no color at least once for 2
    fay,1,one_color,set aside: nearly every pick was the same color
    fay,,one_color,unscorable: picked nearly one color

    """
}

test "black letters with gray numbers beat chance, but aren't counted" with scenarios {
  answers = steady_rows("ann", "1", "A #000000; B #000000; 1 #a0a0a0; 2 #a0a0a0")
  study = small_study(all_active("ann"), answers)
  expect study.report("scores --csv").contains("\nann,consistent,")
  expect study.report("totals --csv").lines().size == 1
  expect study.report("notes --csv") == """
    volunteer,session,note,detail
    ann,,narrow_palette,different symbols' colors are alike enough to pass the cutoff
    ann,,kind_differs,letters are left out of totals
    ann,,kind_differs,numbers are left out of totals

    """
}

test "guesses don't pass as consistent among symbols that were mostly left black" with scenarios {
  two_black = "A #000000 #000000; B #000000 #000000"
  three_black = "{two_black}; C #000000 #000000"
  guesses = "D #e01010 #ff8c00; E #2040e0 #10a0a0"
  answers = session_rows("ann", "1", "{three_black}; {guesses}")
    + session_rows("bob", "1", "{three_black}; D #e01010 #d81818; E #2040e0 #2848d8")
    + session_rows("cat", "1", "{two_black}; {guesses}")
    + session_rows("dan", "1", "{three_black}; {guesses}")
    + "dan,1,11,A,none\ndan,1,12,A,none\n"
  study = small_study(all_active("ann bob cat dan"), answers)

  // Exactly half of Cat's symbols are black. Dan's answers of no color don't make A less black.
  expect study.report("scores --csv") == """
    volunteer,class,sessions,symbols,within,between,chance,reason
    ann,indistinct,1,5,107.8,,281.2,mostly one color
    bob,consistent,1,5,9.2,,311.5,
    cat,consistent,1,4,134.8,,345.5,
    dan,indistinct,1,5,107.8,,281.2,mostly one color

    """
}

const black_and_guessed = "A #000000 #000000; B #000000 #000000; C #000000 #000000; "
  + "D #e01010 #ff8c00; E #2040e0 #10a0a0"

test "a kind that's mostly one color is left out, though the volunteer is consistent"
    with scenarios {
  answers = session_rows("ann", "1", "{black_and_guessed}; 1 #ffff00 #ffff00; 2 #00a000 #00a000")
  study = small_study(all_active("ann"), answers)
  expect study.report("scores --csv").contains("\nann,consistent,")
  expect study.report("kinds --csv").lines()[1..] == [
    "ann,letters,indistinct,1,5,107.8,,281.2,mostly one color",
    "ann,numbers,consistent,1,2,0.0,,246.9,",
  ]

  totals = csv.rows(study.report("totals --csv"), ',')
  expect totals[1..].map(row => row[0]) == ["1", "2"]
  expect study.report("notes --csv").lines()[1..]
    == ["ann,,kind_differs,letters are left out of totals"]
}

test "mostly one color isn't the reason for a class that it didn't change" with scenarios {
  answers = session_rows("ann", "1", black_and_guessed)
  (option, class) = each(("--chance-percent 30", "indistinct"), ("--cutoff 100", "inconsistent"))
  study = small_study(all_active("ann"), answers)
  expect study.report("scores --csv {option}").lines()[1] == "ann,{class},1,5,107.8,,281.2,"
}

test "two sittings under one label get a note" with scenarios {
  second = "B #2444dc #2040e0; A #dc1414 #e01010"
  answers = session_rows("ann", "1", red_and_blue)
    + session_rows("ann", "1", second)
    + session_rows("bob", "1", green_and_yellow)
    + "bob,1,1,B,\n"
    + session_rows("cat", "1", red_and_blue)
    + session_rows("cat", "2", second)
  study = small_study(all_active("ann bob cat"), answers)
  expect study.report("notes --csv") == """
    volunteer,session,note,detail
    ann,1,shared_trials,symbols share trial numbers: this may be two sittings
    bob,1,blank_trials,1 trial had no answer

    """
}

test "an empty row of another width doesn't stop the run" with scenarios {
  answers = """
    ann,1,1,A,#e01010
    ann,1,2,B,#2040e0
    ,,
    ann,1,3,A,#d81818
    ann,1,4,B,#2848d8
    bob,1,1,A,#10a020
    \t
    bob,1,2,B,#ffee20
    bob,1,3,A,#18a828
    bob,1,4,B,#f8e828
    ,,,,,,

    """
  study = small_study(roster_header + "ann,active\nbob,active\n \n", answers)
  expect study.report("scores --csv") == """
    volunteer,class,sessions,symbols,within,between,chance,reason
    ann,consistent,1,2,23.0,,641.9,
    bob,consistent,1,2,11.6,,254.3,

    """
}
