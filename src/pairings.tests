import random

fn tally(label: Str, counts: [(Association, Int)]) -> Tally {
  votes = counts.flat_map(((vote, count)) => List.filled(count, vote))
  Tally { symbol: Symbol.parse(label) else panic("not a symbol"), votes }
}

fn found(tallies: [Tally]) -> List<Text> {
  recurring(tallies).map(pairing => "{pairing.symbol.label} {pairing.color.name}")
}

const red = Association.named(:red)
const blue = Association.named(:blue)

test "a pairing is measured against its color's share of all symbols" {
  tallies = [tally("A", [(red, 6), (:no_color, 9), (:mixed, 2)]), tally("B", [(blue, 6)])]
  expect found(tallies) == ["A red", "B blue"]

  pairing = recurring(tallies)[0]
  expect (pairing.count, pairing.votes.drawn, pairing.expected_count()) == (6, 6, 3.0)
  expect pairing.p_value.is_near(1.0 / 924.0, 1e-12)   // One of the ways to choose 6 from 12.
  expect pairing.q_value.is_near(11.0 / 924.0, 1e-12)  // It's tied for second of 22 tests.
}

test "a small p-value isn't enough among many tests" {
  expect found([tally("A", [(red, 4)]), tally("B", [(blue, 4)])]).is_empty()  // p is 1 in 70.
}

test "a color that's popular everywhere pairs with nothing" {
  expect found(["A", "B", "C"].map(label => tally(label, [(red, 900), (blue, 100)]))).is_empty()
}

test "one volunteer's rare choice isn't a pairing" {
  expect found([tally("A", [(red, 5000)]), tally("Ж", [(blue, 1)])]).is_empty()
}

test "a strong pairing doesn't make others in a large registry" {
  var tallies: List<Tally> = [tally("A", [(red, 40_000)])]
  for number in 0..20 {
    tallies.push(tally("{number}", [(red, 20_000), (blue, 20_000)]))
  }

  expect found(tallies) == ["A red"]
}

test "a registry with no named colors has no pairings" {
  expect found([]).is_empty()
  expect found([tally("A", [(:no_color, 50)])]).is_empty()
}

test "registries of chance colors rarely show a pairing" {
  var rng = random.new(1), false_alarms = 0
  for _ in 0..100 {
    var tallies = List<Tally>()
    for number in 0..10 {
      var next = tally("{number}", [])

      // The smaller of two draws makes some colors much more popular than others.
      for _ in 0..60 {
        next.votes.push(:named(ColorName.all[min(rng.below(11), rng.below(11))]))
      }

      tallies.push(next)
    }

    if not found(tallies).is_empty() { false_alarms += 1 }
  }

  expect false_alarms <= 5
}

// How many volunteers have each of the colors for one symbol.
type Split = [u8; 11]

fn tally_from(label: Str, split: Split, scale: Int = 1) -> Tally {
  tally(label, ColorName.all.map(color => (Association.named(color), scale * split[Int(color)])))
}

test "if most symbols have the same shares, none of those has a pairing" (
  usual: Split,
  others: [Split; 3],
) {
  var tallies = List.filled_by(4, at => tally_from("{at}", usual, scale: at + 1))
  for at, split in others { tallies.push(tally_from("{10 + at}", split)) }

  // Symbols with no named votes don't make the usual ones a minority.
  tallies += ["A", "B"].map(label => tally(label, [(:no_color, 9), (:mixed, 9)]))
  expect recurring(tallies).all(pairing => pairing.symbol.label.size == 2)
}

test "q is rounded to four places before it's compared" {
  below = [tally("A", [(red, 27), (blue, 20)]), tally("B", [(red, 2), (blue, 12)])]
  expect found(below) == ["A red", "B blue"]  // q is 0.049945.

  above = [tally("A", [(red, 25), (blue, 9)]), tally("B", [(red, 3), (blue, 9)])]
  expect found(above).is_empty()  // q is 0.049961.
}
