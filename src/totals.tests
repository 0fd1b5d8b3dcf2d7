import random
import ./answer { Answer }
import ./symbol { SymbolKind }
import ./examples { answers_in, assessed, rainbow, random_color, reordered, steady_answers }

test "a volunteer counts once for a symbol, however many picks and sessions they have" {
  var keen = List<Answer>()
  for session in 1..=5 {
    keen += reordered(steady_answers("{session}", rainbow, repeats: 6), shift: session)
  }

  tallies = tallies_of([assessed(keen), assessed(steady_answers("1", rainbow + " none"))])
  expect tallies.map(tally => tally.votes.size) == [2, 2, 2, 2, 2, 2, 2, 2, 1]
  expect tallies[0].count_of(:named(:red)) == 2
  expect tallies[8].votes == [:no_color]
}

test "drifting and unscorable volunteers add no votes, and no symbols" {
  drifting = assessed(steady_answers("1", rainbow) + steady_answers("2", "#00ffff " + rainbow))
  unscorable = assessed(steady_answers("1", "#ff0000 ".repeat(26)))
  expect (drifting.overall.class, unscorable.overall.class) == (:drifting, :unscorable)
  expect tallies_of([drifting, unscorable]).is_empty()
}

// A full session, in which one kind keeps its colors and the other is guessed.
fn half_guessed(real: SymbolKind, edit rng: random.Rng) -> List<Answer> {
  var parts = List<Text>()
  for c in "ABCDEFGHIJKLMNOPQRSTUVWXYZ0123456789".chars {
    var picks = List.filled_by(3, _ => random_color(edit rng).hex())
    if c.is_digit() == (real is :numbers) { picks = List.filled(3, picks[0]) }
    parts.push("{c} {picks.join(" ")}")
  }

  answers_in("1", parts.join(";"))
}

test "of 100 volunteers who guess one kind, just the other kind is counted" {
  (real, symbol_count) = each((SymbolKind.letters, 26), (SymbolKind.numbers, 10))
  var rng = random.new(1)
  tallies = tallies_of(List.filled_by(100, _ => assessed(half_guessed(real, edit rng))))
  expect tallies.size == symbol_count
  expect tallies.all(tally => tally.symbol.kind() == real and tally.votes.size == 100)
}
