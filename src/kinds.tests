// Letters and numbers are judged apart, which shows in several modules and reports.
import server/scenarios
import ./answer { Answer }
import ./examples { assessed, rainbow, reordered, steady_answers, steady_rows }
import ./studies { all_active, small_study, uneven_kinds_answers, uneven_kinds_roster }
import ./symbol { Symbol }

test "scores judges all of a volunteer's symbols together" with scenarios {
  study = small_study(uneven_kinds_roster, uneven_kinds_answers())
  expect study.report("scores --csv") == """
    volunteer,class,sessions,symbols,within,between,chance,reason
    ann,consistent,1,5,116.6,,530.8,
    bob,inconsistent,1,4,387.0,,587.6,
    cat,consistent,1,5,0.0,,249.7,
    dan,indistinct,1,3,124.8,,118.7,
    eve,consistent,1,3,0.0,,683.1,
    fay,unscorable,,,,,,nearly one color

    """
}

test "kinds judges each scored volunteer's letters and numbers apart" with scenarios {
  study = small_study(uneven_kinds_roster, uneven_kinds_answers())
  expect study.report("kinds") == """
    volunteer  kind     class         sessions  symbols  within  between  chance  reason
    ann        letters  consistent           1        3    19.9            672.2
    ann        numbers  inconsistent         1        2   261.6            592.0
    bob        letters  inconsistent         1        2   774.0            587.2
    bob        numbers  consistent           1        2     0.0            751.2
    cat        letters  unscorable                                                nearly one color
    cat        numbers  consistent           1        2     0.0            246.9
    dan        letters  indistinct           1        3   124.8            118.7
    dan        numbers  unscorable                                                too few symbols
    eve        letters  consistent           1        2     0.0            558.7
    eve        numbers  unscorable                                                too few symbols

    """
}

// Ann leaves her letters black in the first session, and colors them in the second.
fn letters_colored_late() -> Text {
  steady_rows("ann", "1", "A #000000; B #000000; 1 #ffff00; 2 #00a000")
    + steady_rows("ann", "2", "2 #00a000; 1 #ffff00; B #0000ff; A #ff0000")
}

test "a session can be set aside for one kind alone" with scenarios {
  answers = letters_colored_late()
    + steady_rows("bob", "1", "A #ff0000; B #0000ff; 1 #ffff00; 2 #00a000")
    + steady_rows("bob", "2", "B #0000ff; A #ff0000; 2 #ffff00; 1 #00a000")
    + steady_rows("bob", "3", "A #ff0000; B #0000ff")
  study = small_study(all_active("ann bob"), answers)
  expect study.report("kinds --csv") == """
    volunteer,kind,class,sessions,symbols,within,between,chance,reason
    ann,letters,consistent,1,2,0.0,,751.2,
    ann,numbers,stable,2,2,0.0,0.0,246.9,
    bob,letters,stable,3,2,0.0,0.0,751.2,
    bob,numbers,drifting,2,2,0.0,246.9,246.9,

    """
}

test "a session that's set aside as a whole isn't scored for a kind" {
  numbers = steady_answers("1", rainbow).map(row => {
    Answer { ..row, symbol: Symbol.parse("{row.trial % 8}") else panic("not a symbol") }
  })

  // The retest's numbers are varied, but its letters make it nearly one color.
  retest = reordered(numbers).map(row => Answer { ..row, session: "2" })
  result = assessed(numbers + retest + steady_answers("2", "#000000 ".repeat(26), repeats: 4))
  expect (result.overall.usable.size, result.numbers.usable.size) == (1, 1)
  expect result.numbers.class == :consistent
  expect result.letters.outcome == :unscorable(:too_few_symbols)
}

test "a retest that's too short for a kind says nothing about that kind" with scenarios {
  answers = steady_rows("ann", "1", "A #ff0000; B #0000ff; 1 #ffff00; 2 #00a000")
    + steady_rows("ann", "2", "A #00a000; 1 #0000ff")
  study = small_study(all_active("ann"), answers)
  expect study.report("scores --csv").contains("\nann,drifting,")
  expect study.report("kinds --csv").lines()[1..]
    == ["ann,letters,consistent,1,2,0.0,,751.2,", "ann,numbers,consistent,1,2,0.0,,246.9,"]
  expect study.report("totals --csv").lines().size == 1 + 4
}

test "colors has each kind's own class and colors, unless it has too few symbols" with scenarios {
  others = uneven_kinds_answers().lines().filter(row => not row.starts_with("ann,")).join("\n")
  roster = uneven_kinds_roster.replace("dan,active", "dan,withdrawn")
  study = small_study(roster, letters_colored_late() + others)
  expect study.report("colors") == """
    volunteer  class         symbol  color   typical  answers
    ann        consistent    A       red     #ff0000        2
    ann        consistent    B       blue    #0000ff        2
    ann        stable        1       yellow  #ffff00        4
    ann        stable        2       green   #00a000        4
    bob        inconsistent  A       mixed                  2
    bob        inconsistent  B       mixed                  2
    bob        consistent    1       red     #ff0000        2
    bob        consistent    2       blue    #0000ff        2
    cat        consistent    1       yellow  #ffff00        2
    cat        consistent    2       green   #00a000        2
    eve        consistent    A       red     #ff0000        2
    eve        consistent    B       yellow  #ffff00        2
    eve        consistent    1       blue    #0000ff        2
    eve        consistent    2       none                   2

    """
}

test "totals count a real kind and leave out a guessed one" with scenarios {
  study = small_study(uneven_kinds_roster, uneven_kinds_answers())
  expect study.report("totals --csv") == """
    symbol,volunteers,red,orange,yellow,green,blue,purple,pink,brown,black,gray,white,none,mixed
    A,2,2,0,0,0,0,0,0,0,0,0,0,0,0
    B,2,0,0,1,0,1,0,0,0,0,0,0,0,0
    C,1,0,0,0,1,0,0,0,0,0,0,0,0,0
    1,3,1,0,1,0,1,0,0,0,0,0,0,0,0
    2,3,0,0,0,1,1,0,0,0,0,0,0,1,0

    """
}

test "a note says when a kind is counted and the volunteer wouldn't be, or the reverse"
    with scenarios {
  study = small_study(uneven_kinds_roster, uneven_kinds_answers())
  expect study.report("notes --csv") == """
    volunteer,session,note,detail
    ann,,kind_differs,numbers are left out of totals
    bob,,kind_differs,numbers are counted in totals
    cat,,kind_differs,letters are left out of totals
    eve,1,no_color,answered no color at least once for 2
    fay,1,one_color,set aside: nearly every pick was the same color
    fay,,one_color,unscorable: picked nearly one color

    """
}

test "black letters with gray numbers beat chance, but aren't counted" with scenarios {
  answers = steady_rows("ann", "1", "A #000000; B #000000; 1 #a0a0a0; 2 #a0a0a0")
  study = small_study(all_active("ann"), answers)
  expect study.report("scores --csv").contains("\nann,consistent,")
  expect study.report("totals --csv").lines().size == 1
  expect study.report("notes --csv") == """
    volunteer,session,note,detail
    ann,,narrow_palette,different symbols' colors are alike enough to pass the cutoff
    ann,,kind_differs,letters are left out of totals
    ann,,kind_differs,numbers are left out of totals

    """
}
