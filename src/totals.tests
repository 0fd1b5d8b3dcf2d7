import random
import server/scenarios
import ./answer { Answer }
import ./examples {
  answers_in, assessed, rainbow, random_color, reordered, session_rows, steady_answers,
}
import ./studies { all_active, small_study }
import ./symbol { SymbolKind }

test "a volunteer counts once for a symbol, however many picks and sessions they have" {
  var keen = List<Answer>()
  for session in 1..=5 {
    keen += reordered(steady_answers("{session}", rainbow, repeats: 6), shift: session)
  }

  tallies = tallies_of([assessed(keen), assessed(steady_answers("1", rainbow + " none"))])
  expect tallies.map(tally => tally.votes.size) == [2, 2, 2, 2, 2, 2, 2, 2, 1]
  expect tallies[0].count_of(:named(:red)) == 2
  expect tallies[8].votes == [:no_color]
}

test "drifting and unscorable volunteers add no votes, and no symbols" {
  drifting = assessed(steady_answers("1", rainbow) + steady_answers("2", "#00ffff " + rainbow))
  unscorable = assessed(steady_answers("1", "#ff0000 ".repeat(26)))
  expect (drifting.overall.class, unscorable.overall.class) == (:drifting, :unscorable)
  expect tallies_of([drifting, unscorable]).is_empty()
}

// A full session, in which one kind keeps its colors and the other is guessed.
fn half_guessed(real: SymbolKind, edit rng: random.Rng) -> List<Answer> {
  var parts = List<Text>()
  for c in "ABCDEFGHIJKLMNOPQRSTUVWXYZ0123456789".chars {
    var picks = List.filled_by(3, _ => random_color(edit rng).hex())
    if c.is_digit() == (real is :numbers) { picks = List.filled(3, picks[0]) }
    parts.push("{c} {picks.join(" ")}")
  }

  answers_in("1", parts.join(";"))
}

test "of 100 volunteers who guess one kind, just the other kind is counted" {
  (real, symbol_count) = each((SymbolKind.letters, 26), (SymbolKind.numbers, 10))
  var rng = random.new(1)
  tallies = tallies_of(List.filled_by(100, _ => assessed(half_guessed(real, edit rng))))
  expect tallies.size == symbol_count
  expect tallies.all(tally => tally.symbol.kind() == real and tally.votes.size == 100)
}

test "totals list letters before numbers, and count none and mixed apart" with scenarios {
  ann = "10 #e01010 #d81818; 9 #2040e0 #2848d8; Z #10a020 #18a828; B none none; A #ffee20 #ffee20"
  bob = "10 #ffee20 #f8e828; 9 #2040e0 #2848d8; Z #10a020 #18a828; B #000000 #000000"
  answers = session_rows("ann", "1", ann)
    + "ann,1,11,A,none\nann,1,12,A,none\n"
    + session_rows("bob", "1", bob)
  expect small_study(all_active("ann bob"), answers).report("totals") == """
    symbol  volunteers  red  orange  yellow  green  blue  purple  pink  brown  black  gray  white  none  mixed
    A                1    0       0       0      0     0       0     0      0      0     0      0     0      1
    B                2    0       0       0      0     0       0     0      0      1     0      0     1      0
    Z                2    0       0       0      2     0       0     0      0      0     0      0     0      0
    9                2    0       0       0      0     2       0     0      0      0     0      0     0      0
    10               2    1       0       1      0     0       0     0      0      0     0      0     0      0

    """
}
