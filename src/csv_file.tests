import server/scenarios { CommandResult }
import ./answer_file { read_answers }
import ./examples {
  answers_header, green_and_yellow, invisible_chars, linked_header, red_and_blue, roster_header,
  session_rows,
}
import ./reading { ann_and_withdrawn_wes, answer_counts, load, refusal_of }
import ./registry { Registry }
import ./roster_file { read_roster }
import ./studies { Study, small_study }

test "a spreadsheet's export is read" {
  text = "\u{feff}Color;Symbol;ms;Trial;Session; Volunteer\r\n#FF0000;a;950;1;1;Ann\r\n;;;;;\r\n"
  expect answer_counts(load(text)) == ["Ann=1"]
}

test "each file may have its own separator, columns and line endings" with scenarios {
  spring = """
    Color;Symbol;ms;Trial;Session;Volunteer
    #E01010;a;950;1;spring;ann
    #2040E0;b;950;2;spring;ann
    #D81818;a;950;3;spring;ann
    #2848D8;b;950;4;spring;ann

    """
  fall = answers_header + """
    ANN,Fall,1,B,#2444dc
    ANN,Fall,2,A,#dc1414
    ANN,Fall,3,B,#1838e8
    ANN,Fall,4,A,#e80808

    """
  study = Study {
    roster: "status|volunteer\nActive|Ann\n",
    answers: [spring.replace("\n", "\r\n"), fall.replace(",", "\t")],
  }

  expect study.report("scores --csv --min-picks 2 --min-symbols 2") == """
    volunteer,class,sessions,symbols,within,between,chance,reason
    Ann,stable,2,2,27.0,21.5,653.8,

    """
}

test "two ignored columns may have the same name" {
  expect answer_counts(read_roster("volunteer,status,date,Date\nann,active,1,2\n")) == ["ann=0"]
}

test "a second status column is refused, since it could hide a withdrawal" {
  expect read_roster("volunteer,status, Status\nwes,active,withdrawn\n") fails BadInput {
    line: 1,
    reason: "the header has more than one column called status",
  }
}

test "a row with too many cells is refused, since it could hide a withdrawal" {
  expect read_roster("volunteer,status\nann,active,wes,withdrawn\n") fails BadInput {
    line: 2,
    reason: "a row has a different number of cells than the header",
  }
}

test "a mistake in the header is reported at the header's line" {
  expect read_roster("\n\nvolunteer,state\n") fails BadInput { line: 3, .. }
}

test "commas in an ignored column aren't taken for the separator" {
  text = "volunteer;status;street, town, county, code\nann;active;1 Elm St, Ayr, Ayrshire, KA7\n"
  expect answer_counts(read_roster(text)) == ["ann=0"]
}

test "a second same_as column is refused on the roster, and ignored in the answers" {
  expect read_roster("volunteer,status,same_as,Same_As\na,active,,\nb,active,,a\n") fails BadInput {
    line: 1,
    reason: "the header has more than one column called same_as",
  }

  answers = "volunteer,session,trial,symbol,color,same_as,same_as\nann,1,1,A,none,wes,z\n"
  expect answer_counts(load(answers)) == ["Ann=1"]
}

table LinkHeading | text: Str {
  underscore      | "same_as"
  space           | "Same As"
  wide_space      | "same\u{a0} as"
  hyphen          | "same-as"
  joined          | "SameAs"
}

// Puts an invisible character at each of the positions.
fn with_unseen(line: Str, marks: [(u8, u16)]) -> Text {
  var chars = line.char_list()
  for (at, which) in marks {
    chars.insert(Int(at) % (chars.size + 1), invisible_chars[Int(which) % invisible_chars.size])
  }

  chars.map(c => "{c}").join("")
}

fn loaded_under(roster_headings: Str, answer_headings: Str, separator: Str) -> Registry {
  roster = "{roster_headings}\nann,active,\na2,active,ann\nwes,withdrawn,\nw2,active,wes\n"
  answers = "{answer_headings}\nann,1,1,A,#ff0000\na2,1,2,B,none\nw2,1,1,A,none\n"
  load(answers.replace(",", separator), roster.replace(",", separator))
}

test "what's read doesn't depend on how a heading is spelled, or what can't be seen in it" (
  heading: LinkHeading,
  marks: [(u8, u16)],
) {
  plain = loaded_under(linked_header.trim(), answers_header.trim(), ",")
  roster_headings = with_unseen("volunteer,status,{heading.text}", marks)
  for separator in [",", ";", "\t", "|"] {
    expect loaded_under(roster_headings, with_unseen(answers_header.trim(), marks), separator)
      == plain
  }
}

test "two columns of links are refused, however they're headed" (
  headings: [LinkHeading; 2],
  marks: [(u8, u16)],
) {
  roster = "volunteer,status,{headings[0].text},{with_unseen(headings[1].text, marks)}\n"
  expect refusal_of(roster)
    == BadInput { line: 1, reason: "the header has more than one column called same_as" }
}

test "a heading that only resembles same_as is ignored" {
  heading = each("same", "same as last year", "same.as", "sameness")
  expect read_roster("volunteer,status,{heading}\nann,active,\nbob,active,ann\n").links.is_empty()
}

// Ann's answers, and Bob's under two ids.
fn answers_with_bob2() -> Text {
  session_rows("ann", "1", red_and_blue)
    + session_rows("bob", "1", green_and_yellow)
    + session_rows("bob2", "1", "A #14a424 #20b030; B #fcea24 #f0e030")
}

test "an invisible character in the same_as heading doesn't undo a withdrawal" with scenarios {
  roster = "volunteer,status,same_as\u{200b}\nann,active,\nbob,withdrawn,\nbob2,active,bob\n"
  expect small_study(roster, answers_with_bob2()).report("scores --csv").lines()[1..]
    == ["ann,consistent,1,2,23.0,,641.9,"]
}

test "links are read under the heading Same As" with scenarios {
  roster = "volunteer,status,Same As\nann,active,\nbob,active,\nbob2,active,bob\n"
  expect small_study(roster, answers_with_bob2()).report("scores --csv").lines()[1..]
    == ["ann,consistent,1,2,23.0,,641.9,", "bob,stable,2,2,15.0,12.5,251.7,"]
}

test "an empty row above the header is skipped" {
  expect answer_counts(load(",,,,\n" + answers_header + "ann,1,1,A,none\n")) == ["Ann=1"]
}

test "an empty row of another width doesn't stop the run" with scenarios {
  answers = """
    ann,1,1,A,#e01010
    ann,1,2,B,#2040e0
    ,,
    ann,1,3,A,#d81818
    ann,1,4,B,#2848d8
    bob,1,1,A,#10a020
    \t
    bob,1,2,B,#ffee20
    bob,1,3,A,#18a828
    bob,1,4,B,#f8e828
    ,,,,,,

    """
  study = small_study(roster_header + "ann,active\nbob,active\n \n", answers)
  expect study.report("scores --csv") == """
    volunteer,class,sessions,symbols,within,between,chance,reason
    ann,consistent,1,2,23.0,,641.9,
    bob,consistent,1,2,11.6,,254.3,

    """
}

test "a row with a zero-width space is skipped only if it's as wide as the header" with scenarios {
  roster = roster_header + "\u{200b},\nann,active\n\u{a0}\n\u{200b}\n"
  reason = "a row has a different number of cells than the header"
  expect small_study(roster, session_rows("ann", "1", red_and_blue)).run("scores --csv")
    == CommandResult { exit_code: 1, stderr: "colorscore: roster: line 5: {reason}\n" }
}

test "stray quotes are caught even if the rows that they join are empty" {
  answers = answers_header + "\",,,,\n,,,,\",,,,\n"
  expect load(answers.replace(",", "\t")) fails BadInput { line: 2, .. }
}

table Clutter | text: Str {
  nothing     | ""
  word        | "date"
  capital     | "Date"
  commas      | "a,b,c,d,e,f,g,h,i,j"
  semicolons  | "a;b;c;d;e;f;g;h;i;j"
  bars        | "a|b|c|d|e|f|g|h|i|j"
}

table EmptyCell | text: Str {
  nothing       | ""
  space         | " "
  tabs          | "\t \t"
  wide_space    | "\u{a0}\u{3000}"
  quoted        | "\" \""
}

// It's as wide as the header, unless it has cells of its own.
data EmptyRow { at: u8, cells: List<EmptyCell>? }

// Adds each column at its position, and then each empty row at its own.
fn cluttered(text: Str, separator: Str, columns: [(u8, Clutter)], empty_rows: [EmptyRow]) -> Text {
  var rows = csv.rows(text, ',')
  for (at, clutter) in columns {
    written = if clutter.text.contains(separator) { "\"{clutter.text}\"" } else { "{clutter.text}" }
    for edit row in rows { row.insert(Int(at) % (row.size + 1), written) }
  }

  width = rows[0].size
  for empty in empty_rows {
    cells = empty.cells else List.filled(width, EmptyCell.nothing)
    rows.insert(Int(empty.at) % (rows.size + 1), cells.map(one => copy one.text))
  }

  rows.map(row => row.join(separator)).join("\n")
}

test "other columns and empty rows change nothing" (
  columns: [(u8, Clutter)],
  empty_rows: [EmptyRow],
) {
  answers = answers_header + "ann,1,1,A,#ff0000\nwes,1,1,A,none\nann,2,5,B,\n"
  plain = load(answers)
  for separator in [",", ";", "\t", "|"] {
    var loaded = read_roster(cluttered(ann_and_withdrawn_wes, separator, columns, empty_rows))
    read_answers(edit loaded, cluttered(answers, separator, columns, empty_rows))
    expect (loaded.volunteers, loaded.withdrawn) == (plain.volunteers, plain.withdrawn)
  }
}

test "any other row of the wrong width is refused at its own line" (empty_rows: [EmptyRow]) {
  above = cluttered(ann_and_withdrawn_wes, ",", [], empty_rows) + "\n"
  for row in ["x", ",,x", " ,\t,.", ";;", "\u{200b}", "\"\n\""] {
    expect refusal_of("{above}{row}\n,,\n") == BadInput {
      line: above.count("\n") + 1,
      reason: "a row has a different number of cells than the header",
    }
  }
}

test "stray quotes on the roster can't swallow a withdrawal" {
  rows = "volunteer,status,remarks\nwes,active,\nann,active,\"\nwes, Withdrawn,\"\n"
  text = rows.replace(",", each(",", ";", "\t", "|")).replace("\n", each("\n", "\r\n"))
  expect read_roster(text) fails BadInput {
    line: 3,
    reason: "a quoted cell runs on into another row, so look for a stray quote",
  }

  expect read_roster(rows.replace("\n", "\r")) fails BadInput { line: 1, .. }
}

test "stray quotes on the roster stop the run" with scenarios {
  roster = "volunteer,status,site\nwes,active,north\nann,active,\"\nwes,withdrawn,\"\n"
  reason = "a quoted cell runs on into another row, so look for a stray quote"
  expect small_study(roster, session_rows("ann", "1", red_and_blue)).run("scores --csv")
    == CommandResult { exit_code: 1, stderr: "colorscore: roster: line 3: {reason}\n" }
}

test "a remark on the roster may have several lines" {
  text = "volunteer,status,remarks\nann,active,\"moved, and has not\nwithdrawn\"\n"
  expect answer_counts(read_roster(text)) == ["ann=0"]
}

test "a heading or a remark may have several lines, in any column" {
  remark = "\"moved, twice,\nand says that A is red, B blue, C pink, D tan, E gray, F black\""
  roster = "volunteer,\"remarks\n(site, date)\",status\nann,{remark},active\n"
  var loaded = read_roster(roster)
  heading = "volunteer,session,trial,symbol,color,\"remarks\n(site, date)\""
  read_answers(edit loaded, "{heading}\nann,1,1,A,none,{remark}\n")
  read_answers(edit loaded, "{heading},a,b,c,d,e\nann,1,2,A,none,\"one\ntwo\",,,,,\n")
  expect answer_counts(loaded) == ["ann=2"]
}

test "stray quotes can't pull a withdrawn volunteer's row into a label" {
  expect load(
    answers_header + "ann,\"1,1,A,none\nwes,1,1,A,none\nann,1\",2,B,none\n"
  ) fails BadInput {
    line: 2,
    reason: "a quoted cell runs on into another row, so look for a stray quote",
  }
}

test "stray quotes can't hide a withdrawal in the header, in their first row or after a CR" {
  (text, line) = each(
    ("volunteer,status,\"remarks\nwes,withdrawn,\"\nwes,active,\n", 1),
    ("volunteer,site,status\nwes,\",withdrawn\nann,\",active\n", 2),
    ("volunteer,status,site\nwes,active,\nann,active,\"\rwes,withdrawn,\"\n", 3),
  )

  expect refusal_of(text)?.line == line
}

test "stray quotes can't give a withdrawn volunteer's answer to someone else" {
  text = "volunteer,site,session,trial,symbol,color\nann,\",1,1,A,none\nwes,\",2,1,Q,#123456\n"
  expect load(text) fails BadInput { line: 2, .. }
}

test "stray quotes can't drop an answer" {
  first = each("ann", "wes")
  text = "volunteer,session,trial,symbol,color,site\n{first},1,1,A,none,\"\nann,1,2,B,none,\"\n"
  expect load(text) fails BadInput { line: 2, .. }
}

// Returns every text in which a quote opens at one cell, and closes at a cell of a later row.
fn with_stray_quotes(rows: [List<Text>], separator: Str, ending: Str) -> List<Text> {
  var texts = List<Text>()
  width = rows[0].size
  for opens in 0..(rows.size - 1) * width {
    for closes in (opens / width + 1) * width..rows.size * width {
      var damaged = copy rows
      damaged[opens / width][opens % width].insert(0, "\"")
      damaged[closes / width][closes % width].add("\"")
      texts.push(damaged.map(row => row.join(separator) + ending).join(""))
    }
  }

  texts
}

// Splits each line into cells, and moves the first `count` columns to the end.
fn rotated(lines: [Str], count: Int) -> List<List<Text>> {
  lines.map(line => {
    cells: List<Text> = line.split(',').map(part => "{part}")
    cells[count..] + cells[..count]
  })
}

test "a roster whose rows are joined by quotes is refused, wherever they are" {
  lines = ["volunteer,site,status,memo", "wes,,withdrawn,", "ann,,active,x", "bob,x,Withdrawn,"]
  rows = rotated(lines, each(0..4))
  texts = with_stray_quotes(rows, each(",", ";", "\t", "|"), each("\n", "\r\n"))
  accepted = texts.filter(text => refusal_of(text) is none)
  expect accepted.size == 0
}

test "answers whose rows are joined by quotes are refused, wherever they are" {
  lines = [
    "volunteer,site,session,trial,symbol,color,memo",
    "ann,,1,1,A,#ff0000,",
    "wes,,,,,,",
    "ann,x,1,2,B,none,x",
  ]
  rows = rotated(lines, each(0..7))
  texts = with_stray_quotes(rows, each(",", ";", "\t", "|"), each("\n", "\r\n"))
  accepted = texts.filter(text => refusal_of(ann_and_withdrawn_wes, text) is none)
  expect accepted.size == 0
}
