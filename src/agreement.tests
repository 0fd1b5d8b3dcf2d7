import ./answer { Answer }
import ./examples { answers_in }
import ./session { sessions_of }

// Black and white are exactly 100 apart, so these scores can be worked out by hand.
fn agreement_of(plans: [Str]) -> Agreement {
  var answers = List<Answer>()
  for at, plan in plans {
    answers += answers_in("{at}", plan.replace("k", "#000000").replace("w", "#ffffff"))
  }

  measure(sessions_of(answers), Minimums { symbols: 2 })
}

test "three picks score the sum of their distances, averaged over symbols" {
  expect agreement_of(["A k k w; B w w w"]) == Agreement {
    symbols: 2,
    within: 100.0,
    minority_within: none,
    retested_symbols: 0,
    between: none,
    chance: 200.0,
  }
}

test "more picks stay on the same scale" {
  expect agreement_of(["A k k w w; B k k k w"]).within == 175.0  // 4 and 3 of 6 pairs differ.
}

test "no color adds no distance, and an incomplete symbol isn't scored" {
  agreement = agreement_of(["A w w none w; B k k k -; C w k none"])
  expect (agreement.symbols, agreement.within) == (2, 0.0)
}

test "colors that change between sessions show only in the between score" {
  expect agreement_of(["A k k k; B w w w", "A w w w; B w w w"]) == Agreement {
    symbols: 2,
    within: 0.0,
    minority_within: none,
    retested_symbols: 2,
    between: 150.0,
    chance: 150.0,
  }
}

test "the same scatter in two sessions isn't agreement" {
  plan = "A k k w w; B k k w w"
  expect agreement_of([plan, plan]).between == 150.0
}

test "every pair of sessions is compared" {
  plan = "A k k k; B w w w"
  expect agreement_of([plan, plan, "A w w w; B w w w"]).between == 100.0
}

test "there's no between score from too few symbols" {
  agreement = agreement_of(["A k k k; B w w w", "A k k k; C w w w"])
  expect (agreement.symbols, agreement.retested_symbols) == (3, 1)
  expect agreement.between is none
}

test "chance pairs the picks for different completed symbols, and each pair weighs the same" {
  expect agreement_of(["A k k k; B w w w"]).chance == 300.0
  expect agreement_of(["A k k k none; B w w w -; C k w none"]).chance == 300.0
  expect agreement_of(["A k k k; B k k k; C w w w w w w"]).chance == 240.0  // 36 of 45 pairs
}

test "chance never pairs two sessions, and each session weighs the same" {
  expect agreement_of(["A k k k; B w w w", "A w w w; B k k k"]).chance == 300.0
  expect agreement_of(["A k k k; B w w w", "A k k k; B k k k; C w w w w w w"]).chance == 270.0
}

test "the rest are scored alone only if more than half of the symbols have one name" {
  expect agreement_of(["A k k k; B k k w; C k w w; D w w w"]).minority_within is none
  expect agreement_of(["A k k k; B k k w; C k w w"]).minority_within == 200.0
  expect agreement_of(["A w w w; B k w w; C k k k"]).minority_within == 0.0
  expect agreement_of(["A k k w; B k k w"]).minority_within is none  // There are no others.
}

test "a symbol with no name is one of the rest" {
  expect agreement_of(["A k k k; B k k k; C k k w w"]).minority_within == 200.0
  expect agreement_of(["A k k k; B k k w w; C k k w w"]).minority_within is none
}

test "a symbol's name comes from its picks in all of the sessions that completed it" {
  first = "A k k k; B k k w; C k w w"
  expect agreement_of([first, "A k k k; B w w; C w w w"]).minority_within == 100.0

  // Most are white.
  expect agreement_of([first, "A k k k; B w w w; C w w w"]).minority_within == 0.0
}
