import ./answer { Answer }
import ./examples { assessed, rainbow, reordered, steady_answers }

test "a volunteer counts once for a symbol, however many picks and sessions they have" {
  var keen = List<Answer>()
  for session in 1..=5 {
    keen += reordered(steady_answers("{session}", rainbow, repeats: 6), shift: session)
  }

  tallies = tallies_of([assessed(keen), assessed(steady_answers("1", rainbow + " none"))])
  expect tallies.map(tally => tally.votes.size) == [2, 2, 2, 2, 2, 2, 2, 2, 1]
  expect tallies[0].count_of(:named(:red)) == 2
  expect tallies[8].votes == [:no_color]
}

test "drifting and unscorable volunteers add no votes, and no symbols" {
  drifting = assessed(steady_answers("1", rainbow) + steady_answers("2", "#00ffff " + rainbow))
  unscorable = assessed(steady_answers("1", "#ff0000 ".repeat(26)))
  expect (drifting.overall.class, unscorable.overall.class) == (:drifting, :unscorable)
  expect tallies_of([drifting, unscorable]).is_empty()
}
