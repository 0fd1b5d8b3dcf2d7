import csv
import random
import server/scenarios
import ./answer { Answer }
import ./color { Rgb }
import ./examples {
  assessed, close_picks, rainbow, random_color, reordered, session_rows, steady_answers,
  steady_rows,
}
import ./naming
import ./studies { all_active, small_study }

fn class_of(
  within: Score,
  between: Score?,
  chance: Score = 400.0,
  minority: Score? = none,
) -> Class {
  scores = Agreement {
    symbols: 8,
    within,
    minority_within: minority,
    retested_symbols: 8,
    between,
    chance,
  }

  classify(:scored(scores), Criteria {}).class
}

test "a score has to be below the cutoff" {
  expect class_of(134.9, none) == :consistent
  expect class_of(134.9, 134.9) == :stable
  expect class_of(134.9, 135.0) == :drifting
  expect class_of(135.0, none) == :inconsistent
  expect class_of(135.0, 0.0) == :inconsistent
}

test "a score has to be strictly below 65 percent of chance" {
  expect class_of(64.9, none, chance: 100.0) == :consistent
  expect class_of(65.0, none, chance: 100.0) == :indistinct
  expect class_of(65.0, 0.0, chance: 100.0) == :indistinct
  expect class_of(64.9, 64.9, chance: 100.0) == :stable
  expect class_of(64.9, 65.0, chance: 100.0) == :drifting
  expect class_of(135.0, none, chance: 100.0) == :inconsistent

  // The limit here is 65.065, and isn't rounded again.
  expect class_of(65.0, none, chance: 100.1) == :consistent
  expect class_of(65.1, none, chance: 100.1) == :indistinct
}

test "the rest of a mostly one-color record have to be below the cutoff too" {
  between: Score? = each(none, 0.0, 200.0)
  expect class_of(50.0, between, minority: 134.9) == class_of(50.0, between)
  expect class_of(50.0, between, minority: 135.0) == :indistinct
  expect class_of(135.0, between, minority: 300.0) == :inconsistent
}

test "a retest confirms or contradicts the first session" {
  first = steady_answers("1", rainbow)
  reversed = rainbow.words().list().reversed().join(" ")
  expect assessed(first).overall.class == :consistent
  expect assessed(first + reordered(steady_answers("2", rainbow))).overall.class == :stable
  expect assessed(first + steady_answers("2", reversed)).overall.class == :drifting
}

test "perfect agreement on one color gets no score" {
  result = assessed(steady_answers("1", "#000000 ".repeat(26))).overall
  expect (result.class, result.outcome) == (:unscorable, :unscorable(:one_color))
}

test "an unscorable volunteer keeps no colors, even from a varied session" {
  result =
    assessed(steady_answers("1", rainbow) + steady_answers("2", "#ff0000 ".repeat(26), 4)).overall
  expect (result.class, result.usable.size, result.colors.size) == (:unscorable, 0, 0)
}

fn random_answers(session: Str, edit rng: random.Rng) -> List<Answer> {
  var answers = steady_answers(session, "none ".repeat(26))
  for edit row in answers { row.response = :color(random_color(edit rng)) }
  answers
}

test "answers of no color leave both scores as they were" (seed: u32) {
  var rng = random.new(seed)
  guesses = random_answers("1", edit rng) + random_answers("2", edit rng)
  expect assessed(guesses).overall.outcome is :scored(scores) and scores.between is not none

  // They come after the colors in both sessions, and make up the whole of a third.
  var colorless = ["1", "2", "3"].flat_map(label => steady_answers(label, "none ".repeat(26)))
  for edit row in colorless { row.trial += 1000 }
  expect assessed(guesses + colorless).overall.outcome == assessed(guesses).overall.outcome
}

test "guessing is inconsistent, and no duplicate or one-color session improves it" (seed: u32) {
  var rng = random.new(seed)
  guesses = random_answers("1", edit rng)
  expect assessed(guesses).overall.class == :inconsistent

  var padded = guesses + guesses + steady_answers("2", "#ff0000 ".repeat(26))
  rng.shuffle(edit padded)
  expect assessed(padded).overall.outcome == assessed(guesses).overall.outcome
}

fn random_gray(edit rng: random.Rng) -> Rgb {
  level = u8(rng.below(256))
  Rgb { red: level, green: level, blue: level }
}

test "guessing among pastels or grays passes the cutoff, but doesn't beat chance" {
  is_gray = each(false, true)
  var rng = random.new(1), classes = Map<Class, Int>()
  for _ in 0..100 {
    var guesses = steady_answers("1", "none ".repeat(26))
    for edit row in guesses {
      guess = if is_gray { random_gray(edit rng) } else { random_color(edit rng, lowest: 192) }
      row.response = :color(guess)
    }

    classes.increment(assessed(guesses).overall.class)
  }

  expect classes.all((class, _) => not class.counts_in_totals)
  expect classes[:indistinct] > 50
}

test "a score that prints as the chosen cutoff fails it" with scenarios {
  answers = session_rows("ann", "1", close_picks)
    + session_rows("bob", "1", close_picks.replace("#009000", "#009100"))
    + steady_rows("cat", "1", "A #ff0000; B #0000ff; C #00a000")
    + steady_rows("cat", "2", "C #009000; B #0000f0; A #f00000")
  study = small_study(all_active("ann bob cat"), answers)
  expect study.report("scores --csv --cutoff 29.9") == """
    volunteer,class,sessions,symbols,within,between,chance,reason
    ann,inconsistent,1,3,29.9,,665.1,
    bob,consistent,1,3,29.3,,665.5,
    cat,drifting,2,3,0.0,29.9,665.0,

    """
}

test "a score at or above the chosen share of chance is indistinct or drifting" with scenarios {
  pastels = "A #ffd0d0 #ffd0d0; B #d0ffd0 #d0ffd0; C #d0d0ff #d0d0ff"
  answers = session_rows("ann", "1", "A #000000 #ffffff; B #000000 #000000; C #ffffff #ffffff")
    + session_rows("bob", "1", pastels)
    + session_rows("bob", "2", "A #d0ffd0 #d0ffd0; B #ffd0d0 #ffd0d0; C #d0d0ff #d0d0ff")
    + session_rows("cat", "1", pastels)
    + session_rows("cat", "2", "C #d0d0ff #d0d0ff; A #ffd0d0 #ffd0d0; B #d0ffd0 #c8ffc8")
  study = small_study(all_active("ann bob cat"), answers)
  expect study.report("scores --csv --chance-percent 50") == """
    volunteer,class,sessions,symbols,within,between,chance,reason
    ann,indistinct,1,3,100.0,,200.0,
    bob,drifting,2,3,0.0,116.3,185.0,
    cat,stable,2,3,3.2,3.2,187.9,

    """

  lenient = study.report("scores --csv --chance-percent {each(63, 100)}")
  expect csv.rows(lenient, ',')[1..].map(row => row[1]) == ["consistent", "stable", "stable"]
}

// Returns any color that doesn't have the same name as this one.
fn random_unlike(avoided: Rgb, edit rng: random.Rng) -> Rgb {
  loop {
    color = random_color(edit rng)
    if naming.name_of(color) != naming.name_of(avoided) { return color }
  }
}

// Of the 26 letters, from exactly half to just short of nearly all.
type FilledCount = Int where 13 <= it <= 20

test "filling most letters with one color never hides guesses at the rest" (
  filler: Rgb,
  filled_count: FilledCount,
  is_retested: Bool,
  seed: u32,
) {
  var rng = random.new(seed)
  guess_percent = rng.below(101)
  own = Map.of(steady_answers("1", "none ".repeat(26), repeats: 1), row => {
    (row.symbol, if row.trial <= filled_count { filler } else { random_unlike(filler, edit rng) })
  })

  var answers = steady_answers("1", "none ".repeat(26))
  if is_retested {
    answers += reordered(steady_answers("2", "none ".repeat(26)))
  }

  for edit row in answers {
    usual = own[row.symbol]
    is_guess = usual != filler and rng.below(100) < guess_percent
    row.response = :color(if is_guess { random_unlike(filler, edit rng) } else { usual })
  }

  result = assessed(answers)
  :scored(scores) = result.overall.outcome else return
  rest = result.overall.usable.map(one => {
    Session { ..one, entries: one.entries.filter(entry => own[entry.symbol] != filler) }
  })

  are_guesses = agreement.measure(rest, Minimums {}).within >= published_cutoff
  by_scores = class_of(scores.within, scores.between, scores.chance)
  is_caught = filled_count > 13 and are_guesses and by_scores is not :inconsistent
  expect result.overall.class == if is_caught { :indistinct } else { by_scores }
}

test "guesses don't pass as consistent among symbols that were mostly left black" with scenarios {
  two_black = "A #000000 #000000; B #000000 #000000"
  three_black = "{two_black}; C #000000 #000000"
  guesses = "D #e01010 #ff8c00; E #2040e0 #10a0a0"
  answers = session_rows("ann", "1", "{three_black}; {guesses}")
    + session_rows("bob", "1", "{three_black}; D #e01010 #d81818; E #2040e0 #2848d8")
    + session_rows("cat", "1", "{two_black}; {guesses}")
    + session_rows("dan", "1", "{three_black}; {guesses}")
    + "dan,1,11,A,none\ndan,1,12,A,none\n"
  study = small_study(all_active("ann bob cat dan"), answers)

  // Exactly half of Cat's symbols are black. Dan's answers of no color don't make A less black.
  expect study.report("scores --csv") == """
    volunteer,class,sessions,symbols,within,between,chance,reason
    ann,indistinct,1,5,107.8,,281.2,mostly one color
    bob,consistent,1,5,9.2,,311.5,
    cat,consistent,1,4,134.8,,345.5,
    dan,indistinct,1,5,107.8,,281.2,mostly one color

    """
}

const black_and_guessed = "A #000000 #000000; B #000000 #000000; C #000000 #000000; "
  + "D #e01010 #ff8c00; E #2040e0 #10a0a0"

test "a kind that's mostly one color is left out, though the volunteer is consistent"
    with scenarios {
  answers = session_rows("ann", "1", "{black_and_guessed}; 1 #ffff00 #ffff00; 2 #00a000 #00a000")
  study = small_study(all_active("ann"), answers)
  expect study.report("scores --csv").contains("\nann,consistent,")
  expect study.report("kinds --csv").lines()[1..] == [
    "ann,letters,indistinct,1,5,107.8,,281.2,mostly one color",
    "ann,numbers,consistent,1,2,0.0,,246.9,",
  ]

  totals = csv.rows(study.report("totals --csv"), ',')
  expect totals[1..].map(row => row[0]) == ["1", "2"]
  expect study.report("notes --csv").lines()[1..]
    == ["ann,,kind_differs,letters are left out of totals"]
}

test "mostly one color isn't the reason for a class that it didn't change" with scenarios {
  answers = session_rows("ann", "1", black_and_guessed)
  (option, class) = each(("--chance-percent 30", "indistinct"), ("--cutoff 100", "inconsistent"))
  study = small_study(all_active("ann"), answers)
  expect study.report("scores --csv {option}").lines()[1] == "ann,{class},1,5,107.8,,281.2,"
}

test "mostly one color isn't the reason for a kind that also fails to beat chance" with scenarios {
  black_and_grays = "A #000000 #000000; B #000000 #000000; C #000000 #000000; "
    + "D #404040 #ffffff; E #ffffff #505050"
  numbers = "1 #ffff00 #ffff00; 2 #00a000 #00a000"
  answers = session_rows("ann", "1", "{black_and_guessed}; {numbers}")
    + session_rows("bob", "1", "{black_and_grays}; {numbers}")
  study = small_study(all_active("ann bob"), answers)
  expect study.report("kinds --csv --chance-percent 45") == """
    volunteer,kind,class,sessions,symbols,within,between,chance,reason
    ann,letters,indistinct,1,5,107.8,,281.2,mostly one color
    ann,numbers,consistent,1,2,0.0,,246.9,
    bob,letters,indistinct,1,5,83.3,,128.4,
    bob,numbers,consistent,1,2,0.0,,246.9,

    """
}
