import random
import server/scenarios
import ./examples { answers_header, csv_rows, rainbow, roster_header, steady_answers, steady_rows }
import ./palette { Association }
import ./studies { all_active, sample_study, small_study }

fn tally(label: Str, counts: [(Association, Int)]) -> Tally {
  votes = counts.flat_map(((vote, count)) => List.filled(count, vote))
  Tally { symbol: Symbol.parse(label) else panic("not a symbol"), votes }
}

fn found(tallies: [Tally]) -> List<Text> {
  recurring(tallies).map(pairing => "{pairing.symbol.label} {pairing.color.name}")
}

const red = Association.named(:red)
const blue = Association.named(:blue)

test "a pairing is measured against its color's share of all symbols" {
  tallies = [tally("A", [(red, 6), (:no_color, 9), (:mixed, 2)]), tally("B", [(blue, 6)])]
  expect found(tallies) == ["A red", "B blue"]

  pairing = recurring(tallies)[0]
  expect (pairing.count, pairing.votes.drawn, pairing.expected_count()) == (6, 6, 3.0)
  expect pairing.p_value.is_near(1.0 / 924.0, 1e-12)   // One of the ways to choose 6 from 12.
  expect pairing.q_value.is_near(11.0 / 924.0, 1e-12)  // It's tied for second of 22 tests.
}

test "a small p-value isn't enough among many tests" {
  expect found([tally("A", [(red, 4)]), tally("B", [(blue, 4)])]).is_empty()  // p is 1 in 70.
}

test "a color that's popular everywhere pairs with nothing" {
  expect found(["A", "B", "C"].map(label => tally(label, [(red, 900), (blue, 100)]))).is_empty()
}

test "one volunteer's rare choice isn't a pairing" {
  expect found([tally("A", [(red, 5000)]), tally("Ж", [(blue, 1)])]).is_empty()
}

test "a strong pairing doesn't make others in a large registry" {
  var tallies: List<Tally> = [tally("A", [(red, 40_000)])]
  for number in 0..20 {
    tallies.push(tally("{number}", [(red, 20_000), (blue, 20_000)]))
  }

  expect found(tallies) == ["A red"]
}

test "a registry with no named colors has no pairings" {
  expect found([]).is_empty()
  expect found([tally("A", [(:no_color, 50)])]).is_empty()
}

test "registries of chance colors rarely show a pairing" {
  var rng = random.new(1), false_alarms = 0
  for _ in 0..100 {
    var tallies = List<Tally>()
    for number in 0..10 {
      var next = tally("{number}", [])

      // The smaller of two draws makes some colors much more popular than others.
      for _ in 0..60 {
        next.votes.push(:named(ColorName.all[min(rng.below(11), rng.below(11))]))
      }

      tallies.push(next)
    }

    if not found(tallies).is_empty() { false_alarms += 1 }
  }

  expect false_alarms <= 5
}

// How many volunteers have each of the colors for one symbol.
type Split = [u8; 11]

fn tally_from(label: Str, split: Split, scale: Int = 1) -> Tally {
  tally(label, ColorName.all.map(color => (Association.named(color), scale * split[Int(color)])))
}

test "if most symbols have the same shares, none of those has a pairing" (
  usual: Split,
  others: [Split; 3],
) {
  var tallies = List.filled_by(4, at => tally_from("{at}", usual, scale: at + 1))
  for at, split in others { tallies.push(tally_from("{10 + at}", split)) }

  // Symbols with no named votes don't make the usual ones a minority.
  tallies += ["A", "B"].map(label => tally(label, [(:no_color, 9), (:mixed, 9)]))
  expect recurring(tallies).all(pairing => pairing.symbol.label.size == 2)
}

test "q is rounded to four places before it's compared" {
  below = [tally("A", [(red, 27), (blue, 20)]), tally("B", [(red, 2), (blue, 12)])]
  expect found(below) == ["A red", "B blue"]  // q is 0.049945.

  above = [tally("A", [(red, 25), (blue, 9)]), tally("B", [(red, 3), (blue, 9)])]
  expect found(above).is_empty()  // q is 0.049961.
}

test "pairings lists what recurs across volunteers" with scenarios {
  var study = sample_study()
  study.roster += "\neve,active\n"
  study.answers.push(answers_header + csv_rows("eve", steady_answers("1", rainbow)))

  // For A, p is 1 in the 2,024 ways to choose 3 of 24 votes, and ties for seventh of 88 tests.
  expect study.report("pairings") == """
    symbol  color   volunteers  out_of  expected       p       q
    A       red              3       3       0.4  0.0005  0.0062
    B       orange           3       3       0.4  0.0005  0.0062
    C       yellow           3       3       0.4  0.0005  0.0062
    D       green            3       3       0.4  0.0005  0.0062
    E       blue             3       3       0.4  0.0005  0.0062
    F       purple           3       3       0.4  0.0005  0.0062
    G       pink             3       3       0.4  0.0005  0.0062

    """
}

table swatch(initial: u8) -> Str? {
  'r'  => "#e01010"
  'b'  => "#2040e0"
  'w'  => "#ffffff"
  'k'  => "#000000"
  else => none
}

// Each line has a symbol, and then each volunteer's color for it, or a dot if it wasn't shown.
fn pairings_among(votes: Str) -> Text {
  lines = votes.lines().map(line => line.words().list())
  var roster = "", answers = ""
  for volunteer in 0..lines[0][1].size {
    plan = lines.filter_map(line => swatch(line[1][volunteer]).map(color => "{line[0]} {color}"))
    roster.add("v{volunteer},active\n")
    answers.add(steady_rows("v{volunteer}", "1", plan.join(";")))
  }

  small_study(roster_header + roster, answers).report("pairings")
}

test "strong pairings don't make an even split look like a pairing" with scenarios {
  votes = """
    0 wwwwwwwwwwwwwwwwwwwwwwwwwwwwwwwwwwwwwwww
    1 kkkkkkkkkkkkkkkkkkkkkkkkkkkkkkkkkkkkkkkk
    2 rbrbrbrbrbrbrbrbrbrbrbrbrbrbrbrbrbrbrbrb
    3 rrbbrrbbrrbbrrbbrrbbrrbbrrbbrrbbrrbbrrbb
    4 rrrrbbbbrrrrbbbbrrrrbbbbrrrrbbbbrrrrbbbb
    """
  expect pairings_among(votes) == """
    symbol  color  volunteers  out_of  expected        p        q
    0       white          40      40       8.0  <0.0001  <0.0001
    1       black          40      40       8.0  <0.0001  <0.0001

    """
}

test "a pairing's expected count comes from the median symbol, if that's higher" with scenarios {
  votes = """
    A rrrrrrrrrrrrrrrrrrrrrrrrrrrbbb
    I wwwwwwwwwwwwwwwwwwwwwwwwwwwwww
    X kkkkkkkkkkkkkkkkkkkkkkkkkkkkkk
    B rrbbbbbbbbbbbbbbb.rrrrrrrrrrrr
    C bbbbbbbbbbbrrrrrrrrrrrrrrrbbbb
    D bbbbrrrrrrrrrrrrrrrrbbbbbbbbbb
    E rrrrrrrrrrrrrbbbbbbbbbbbbbbrrr
    F rrrrrbbbbbbbbbbbbb..rrrrrrrrrr
    """

  // Red's lower middle share is C's 15 of 30, which makes 118 of the 237 votes.
  expect pairings_among(votes) == """
    symbol  color  volunteers  out_of  expected        p        q
    A       red            27      30      14.9  <0.0001  <0.0001
    I       white          30      30       3.8  <0.0001  <0.0001
    X       black          30      30       3.8  <0.0001  <0.0001

    """
}

test "a pairing whose q prints as 0.0500 isn't listed" with scenarios {
  // For A and red, p is 1 in the 1,540 ways to choose 3 of 22 votes, and is the best of 77 tests.
  ann = "A #e01010; B #ffee20; C #8020b0; D #ff8c00; E #2040e0; F #ff90c0; G #000000"
  bob = "A #e01010; B #2040e0; C #ffee20; D #808080; E #ff8c00; F #ffffff; G #8020b0"
  cat = "A #e01010; B #ff8c00; C #000000; D #10a020; E #ff90c0; F #ffee20"
  answers = steady_rows("ann", "1", ann)
    + steady_rows("bob", "1", bob)
    + steady_rows("cat", "1", cat)
    + steady_rows("dan", "1", "F #ff90c0; G #ff8c00")
  study = small_study(all_active("ann bob cat dan"), answers)
  expect study.report("pairings") == "symbol  color  volunteers  out_of  expected  p  q\n"
}
