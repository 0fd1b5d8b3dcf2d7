import random
import ./answer { Answer }
import ./color { Rgb }
import ./examples { assessed, rainbow, reordered, steady_answers }

fn class_of(within: Score, between: Score?) -> Class {
  scores = Agreement { symbols: 8, within, retested_symbols: 8, between, chance: 400.0 }
  classify(:scored(scores), 135.0)
}

test "a score has to be below the cutoff" {
  expect class_of(134.9, none) == :consistent
  expect class_of(134.9, 134.9) == :stable
  expect class_of(134.9, 135.0) == :drifting
  expect class_of(135.0, none) == :inconsistent
  expect class_of(135.0, 0.0) == :inconsistent
}

test "a retest confirms or contradicts the first session" {
  first = steady_answers("1", rainbow)
  reversed = rainbow.words().list().reversed().join(" ")
  expect assessed(first).class == :consistent
  expect assessed(first + reordered(steady_answers("2", rainbow))).class == :stable
  expect assessed(first + steady_answers("2", reversed)).class == :drifting
}

test "perfect agreement on one color gets no score" {
  result = assessed(steady_answers("1", "#000000 ".repeat(26)))
  expect (result.class, result.outcome) == (:unscorable, :unscorable(:one_color))
}

test "an unscorable volunteer keeps no colors, even from a varied session" {
  result = assessed(steady_answers("1", rainbow) + steady_answers("2", "#ff0000 ".repeat(26), 4))
  expect (result.class, result.usable.size, result.colors.size) == (:unscorable, 0, 0)
}

fn random_answers(session: Str, edit rng: random.Rng) -> List<Answer> {
  var answers = steady_answers(session, "none ".repeat(26))
  for edit row in answers {
    (red, green, blue) = (rng.below(256), rng.below(256), rng.below(256))
    row.response = :color(Rgb { red: u8(red), green: u8(green), blue: u8(blue) })
  }

  answers
}

test "answers of no color leave both scores as they were" (seed: u32) {
  var rng = random.new(seed)
  guesses = random_answers("1", edit rng) + random_answers("2", edit rng)
  expect assessed(guesses).outcome is :scored(scores) and scores.between is not none

  // They come after the colors in both sessions, and make up the whole of a third.
  var colorless = ["1", "2", "3"].flat_map(label => steady_answers(label, "none ".repeat(26)))
  for edit row in colorless { row.trial += 1000 }
  expect assessed(guesses + colorless).outcome == assessed(guesses).outcome
}

test "guessing is inconsistent, and no duplicate or one-color session improves it" (seed: u32) {
  var rng = random.new(seed)
  guesses = random_answers("1", edit rng)
  expect assessed(guesses).class == :inconsistent

  var padded = guesses + guesses + steady_answers("2", "#ff0000 ".repeat(26))
  rng.shuffle(edit padded)
  expect assessed(padded).outcome == assessed(guesses).outcome
}
