#!/usr/bin/env python3
"""Compares the built program with a plain model of README.md, on messy made-up registries."""
import csv
import io
import os
import random
import subprocess
from collections import Counter, namedtuple
from fractions import Fraction
from functools import cache
from itertools import combinations, product
from math import comb, dist, floor
from statistics import fmean as mean, median, median_low

# Each color is far from the edge of its name, so the model needs no naming of its own.
NAMES = {
    "#f01010": "red", "#c00808": "red", "#ff8800": "orange", "#f8f010": "yellow",
    "#10b010": "green", "#106010": "green", "#1010f0": "blue", "#80c8f0": "blue",
    "#801090": "purple", "#ffb0c8": "pink", "#804010": "brown", "#000000": "black",
    "#484848": "gray", "#909090": "gray", "#ffffff": "white",
}
PALE = ["#ffb0c8", "#80c8f0", "#909090", "#ffffff"]
GRAYS = ["#000000", "#484848", "#909090", "#ffffff"]
KINDS = {"letters": list("ABCDEFGHIJ"), "numbers": list("123456789") + ["10"]}
SYMBOLS = KINDS["letters"] + KINDS["numbers"]
COUNTED = ("stable", "consistent")
ANSWER_FILES = ["first.csv", "second.csv"]

Criteria = namedtuple("Criteria", "cutoff min_picks min_symbols chance_percent", defaults=[65])
DEFAULTS = Criteria(cutoff=135, min_picks=3, min_symbols=8)

# `cells` begins with the class. `said` is each listed symbol's answers in the usable sessions.
Verdict = namedtuple("Verdict", "cells usable said")
Result = namedtuple("Result", "overall kinds notes")


def luminance_and_chromaticity(code):
    levels = [int(code[at:at + 2], 16) / 255 for at in (1, 3, 5)]
    r, g, b = [c / 12.92 if c <= 0.04045 else ((c + 0.055) / 1.055) ** 2.4 for c in levels]
    x = 0.4124564 * r + 0.3575761 * g + 0.1804375 * b
    y = 0.2126729 * r + 0.7151522 * g + 0.0721750 * b
    z = 0.0193339 * r + 0.1191920 * g + 0.9503041 * b
    return y, 4 * x / (x + 15 * y + 3 * z), 9 * y / (x + 15 * y + 3 * z)


@cache
def luv(code):
    if code == "#000000":
        return (0, 0, 0)
    (y, u, v), (white_y, white_u, white_v) = map(luminance_and_chromaticity, [code, "#ffffff"])
    lightness = 116 * (y / white_y) ** (1 / 3) - 16  # None is dark enough for the linear part.
    return (lightness, 13 * lightness * (u - white_u), 13 * lightness * (v - white_v))


def invent_rows(rng, volunteer, criteria):
    colors, rows = list(NAMES), []
    own = {symbol: rng.choice(colors) for symbol in SYMBOLS} | {"A": "#f01010"}
    if rng.random() < 0.1:
        own = {symbol: rng.choice(PALE) for symbol in SYMBOLS}
    error_rate, none_rate = rng.choice([0, 0.1, 0.3, 1]), rng.choice([0, 0, 0.05, 0.3])
    if rng.random() < 0.1:  # These guess, among colors that are close enough to pass the cutoff.
        colors, error_rate = rng.choice([PALE, GRAYS, ["#909090", "#ffffff", "#ffffff"]]), 1
    filler, filled = rng.choice(["#000000", "#f01010", "#1010f0"]), []
    if rng.random() < 0.2:  # These leave half or more of the symbols one color.
        filled, error_rate = rng.sample(SYMBOLS, rng.randint(10, 15)), rng.choice([0.2, 0.3, 1])
    odd_kind, odd_colors = rng.choice([[], *KINDS.values()]), rng.choice([colors, PALE, GRAYS[:1]])
    for session in "123"[:rng.choice([0, 1, 1, 2, 2, 3])]:
        habit = rng.random()
        if habit < 0.15:
            own = {symbol: rng.choice(colors) for symbol in SYMBOLS}
        odd_rate = rng.choice([0, 0.7, 1, 1])  # One kind may be guessed or left black.
        favorites = rng.choice([["#000000", "#484848"], ["#1010f0", "#80c8f0"]])
        rounds = criteria.min_picks + rng.choice([-1] + [0, 0, 1] * 4)
        shown = rng.sample(SYMBOLS, rng.choice([7, 8, 9, 12, 16, 20, 20, 20])) * rounds
        rng.shuffle(shown)
        if rng.random() < 0.1:  # The repeats come back to back, until a point that varies.
            end = rng.randrange(len(shown) // 2, len(shown) + 1)
            shown[:end] = sorted(shown[:end])
        for trial, symbol in enumerate(shown):
            color = rng.choice(colors) if rng.random() < error_rate else own[symbol]
            if symbol in odd_kind and rng.random() < odd_rate:
                color = rng.choice(odd_colors)
            if symbol in filled and rng.random() < 0.97:
                color = filler
            if habit > 0.85 and rng.random() < 0.85:
                color = rng.choice(favorites)
            if rng.random() < none_rate:
                color = rng.choice(["none", "none", ""])
            rows.append((volunteer, session, trial, symbol, color))
            if rng.random() < 0.03:
                rows.append((volunteer, session, trial, symbol, rng.choice([color, color, "none"])))
            if rng.random() < 0.03:
                rows.append((volunteer, session, trial, symbol, ""))
    if rng.random() < 0.05:  # Every sitting was exported as session 1.
        rows = [(who, "1", *rest) for who, _, *rest in rows]
    for label in rng.sample(["01", "10", "2b", "copy"], rng.choice([0, 0, 0, 1, 3]) if rows else 0):
        rows += exported_again(rng, rows, label)
    return rows


def exported_again(rng, rows, label):
    """Returns all or part of a session under a new label. A few have one answer changed."""
    source, share = rng.choice(rows)[1], rng.choice([1, 1, 0.95, 0.5, 0.05])
    again = [(who, label, *rest) for who, session, *rest in rows
             if session == source and rng.random() < share]
    if again and rng.random() < 0.2:
        again[0] = (*again[0][:4], rng.choice(["", "none", "#ffffff"]))
    return again


def enrolled_again(rng, rows, ids):
    """Moves some whole sessions to the later ids, each of which numbers its own from 1."""
    places, counts = {}, Counter()
    for label in sorted({row[1] for row in rows}):
        who = rng.choice(ids)
        counts[who] += 1
        places[label] = (who, label if who == ids[0] else str(counts[who]))
    return [(*places[label], *rest) for _, label, *rest in rows]


def relabeled(rows, person):
    return [(person, label if who == person else f"{who}/{label}".lower(), *rest)
            for who, label, *rest in rows]


def center_of(picks):
    return [median(axis) for axis in zip(*map(luv, picks))]


def is_one_color(picks):
    center = center_of(picks)
    nearby = sum(dist(luv(pick), center) <= 30 for pick in picks)
    same_name = max(Counter(NAMES[pick] for pick in picks).values())
    return Fraction(max(nearby, same_name), len(picks)) >= Fraction(4, 5)


def score(pairs):
    return 3 * mean(dist(luv(a), luv(b)) for a, b in pairs)


def pairs_across(groups):
    return [pair for a, b in combinations(groups, 2) for pair in product(a, b)]


def counted_trials(rows):
    """Returns one copy of each row that no other disputes, in the order they were shown."""
    answered = {row[:4] for row in rows if row[4]}
    left = {row for row in rows if row[4] or row[:4] not in answered}
    versions = Counter(row[:4] for row in left)
    return sorted(row for row in left if versions[row[:4]] == 1)


def answers_by_symbol(rows):
    trials = counted_trials(rows)
    answers = {symbol: [trial[4] for trial in trials if trial[3] == symbol] for symbol in SYMBOLS}
    return {symbol: said for symbol, said in answers.items() if said}


def picks_in(said):
    return [color for color in said if color.startswith("#")]


def completed(session, criteria):
    return {symbol: picks_in(said) for symbol, said in session.items()
            if len(picks_in(said)) >= criteria.min_picks}


def with_noun(number, one, several):
    return f"{number} {one if number == 1 else several}"


def session_notes(rows, criteria):
    trials, session = counted_trials(rows), answers_by_symbol(rows)
    row_counts = Counter(row[:4] for row in rows)
    if copies := sum(row_counts[trial[:4]] - 1 for trial in trials):
        yield "duplicate_rows", f"ignored {with_noun(copies, 'copy', 'copies')} of other rows"
    if conflicts := len(row_counts) - len(trials):
        left_out = with_noun(conflicts, "trial", "trials")
        yield "conflicting_trials", f"left out {left_out} whose rows disagree"
    answered = {row[2:4] for row in rows if row[4]}
    if len(answered) > len({trial for trial, _ in answered}):
        yield "shared_trials", "symbols share trial numbers: this may be two sittings"
    if blanks := sum(trial[4] == "" for trial in trials):
        yield "blank_trials", f"{with_noun(blanks, 'trial', 'trials')} had no answer"
    back_to_back = sum(a[3] == b[3] for a, b in zip(trials, trials[1:]))
    if len(session) > 1 and back_to_back > (len(trials) - len(session)) / 2:
        yield "unshuffled", "most repeats came back to back, which makes them easy to recall"
    if colorless := [symbol for symbol, said in session.items() if "none" in said]:
        yield "no_color", "answered no color at least once for " + " ".join(colorless)
    done = completed(session, criteria)
    only_none = [symbol for symbol in colorless if not picks_in(session[symbol])]
    if short := [symbol for symbol in session if symbol not in done and symbol not in only_none]:
        yield "incomplete_symbols", f"under {criteria.min_picks} colors for " + " ".join(short)
    if len(done) < criteria.min_symbols:
        needed = f"{len(done)} of the {criteria.min_symbols} symbols needed"
        yield "too_few_symbols", f"set aside: completed {needed}"
    elif is_one_color(sum(done.values(), [])):
        yield "one_color", "set aside: nearly every pick was the same color"


def originals_by_copy(rows):
    colors = {label: {row[2:] for row in rows if row[1] == label and row[4].startswith("#")}
              for label in {row[1] for row in rows}}
    largest = [label for label in colors if not any(colors[label] < c for c in colors.values())]
    kept = {min(twin for twin in largest if colors[twin] == colors[label]) for label in largest}
    return {label: min(original for original in kept if colors[label] <= colors[original])
            for label in colors if colors[label] and label not in kept}


def class_of(within, between, chance, criteria):
    limit = Fraction(str(chance)) * criteria.chance_percent / 100
    if within >= criteria.cutoff:
        return "inconsistent"
    if Fraction(str(within)) >= limit:
        return "indistinct"
    if between is None:
        return "consistent"
    return "stable" if between < criteria.cutoff and Fraction(str(between)) < limit else "drifting"


def histories_of(usable, criteria):
    """Returns each completed symbol's picks, with a list for each session that completed it."""
    scored = [completed(session, criteria) for session in usable]
    histories = [[session[symbol] for session in scored if symbol in session] for symbol in SYMBOLS]
    return [groups for groups in histories if groups]


def within_of(histories):
    return round(mean(mean(score(combinations(group, 2)) for group in groups)
                      for groups in histories), 1)


def rest_fails(histories, criteria):
    names = [vote_of(sum(groups, [])) for groups in histories]
    common, count = Counter(names).most_common(1)[0]
    if common == "mixed" or not len(names) / 2 < count < len(names):
        return False
    rest = [groups for groups, name in zip(histories, names) if name != common]
    return within_of(rest) >= criteria.cutoff


def judge(sessions, criteria):
    full = [s for s in sessions if len(completed(s, criteria)) >= criteria.min_symbols]
    if not full:
        return Verdict(["unscorable", "", "", "", "", "", "too few symbols"], [], {})
    usable = [s for s in full if not is_one_color(sum(completed(s, criteria).values(), []))]
    if not usable or is_one_color(picks_in(c for s in sessions for c in sum(s.values(), []))):
        return Verdict(["unscorable", "", "", "", "", "", "nearly one color"], [], {})

    histories = histories_of(usable, criteria)
    betweens = [score(pairs_across(groups)) for groups in histories if len(groups) > 1]
    within = within_of(histories)
    between = round(mean(betweens), 1) if len(betweens) >= criteria.min_symbols else None
    chance = round(mean(score(pairs_across(completed(s, criteria).values())) for s in usable), 1)
    shown, reason = class_of(within, between, chance, criteria), ""
    if shown in (*COUNTED, "drifting") and rest_fails(histories, criteria):
        shown, reason = "indistinct", "mostly one color"
    cells = [shown, str(len(usable)), str(len(histories)), f"{within:.1f}",
             "" if between is None else f"{between:.1f}", f"{chance:.1f}", reason]
    answers = {symbol: [c for s in usable for c in s.get(symbol, []) if c] for symbol in SYMBOLS}
    said = {symbol: given for symbol, given in answers.items() if len(given) >= criteria.min_picks}
    return Verdict(cells, usable, said)


def deciding_verdicts(overall, kinds):
    return {kind: overall if verdict.cells[-1] == "too few symbols" else verdict
            for kind, verdict in kinds.items()}


def assess(rows, criteria):
    sessions, notes, originals = [], [], originals_by_copy(rows)
    for label in sorted({row[1] for row in rows}):
        if label in originals:
            detail = f"set aside: a copy of session {originals[label]}"
            notes.append([label, "copied_session", detail])
            continue
        own_rows = [row for row in rows if row[1] == label]
        sessions.append(answers_by_symbol(own_rows))
        notes += [[label, *note] for note in session_notes(own_rows, criteria)]
    if not rows:
        notes.append(["", "no_answers", "on the roster, but has no rows"])

    overall = judge(sessions, criteria)
    if overall.cells[-1] == "nearly one color":
        notes.append(["", "one_color", "unscorable: picked nearly one color"])
    if not overall.usable:
        return Result(overall, {}, notes)

    histories = histories_of(overall.usable, criteria)
    retested = sum(len(groups) > 1 for groups in histories)
    if len(overall.usable) > 1 and retested < criteria.min_symbols:
        needed = f"{retested} of the {criteria.min_symbols} symbols needed"
        notes.append(["", "little_overlap", f"no between score: retested {needed}"])
    centers = [center_of(sum(groups, [])) for groups in histories]
    palette_score = round(3 * mean(dist(a, b) for a, b in combinations(centers, 2)), 1)
    if overall.cells[0] in COUNTED and palette_score < criteria.cutoff:
        detail = "different symbols' colors are alike enough to pass the cutoff"
        notes.append(["", "narrow_palette", detail])

    kinds = {kind: judge([{symbol: said for symbol, said in session.items() if symbol in members}
                          for session in overall.usable], criteria)
             for kind, members in KINDS.items()}
    for kind, verdict in deciding_verdicts(overall, kinds).items():
        if verdict.cells[0] in COUNTED and overall.cells[0] not in COUNTED:
            notes.append(["", "kind_differs", f"{kind} are counted in totals"])
        if overall.cells[0] in COUNTED and verdict.cells[0] not in COUNTED:
            notes.append(["", "kind_differs", f"{kind} are left out of totals"])
    return Result(overall, kinds, notes)


def vote_of(answers):
    names = [NAMES.get(color, "none") for color in answers]
    return next((name for name in names if 2 * names.count(name) > len(names)), "mixed")


def most_typical(answers):
    """Returns the picks with the vote's name that are nearest their median. There may be a tie."""
    picks = [pick for pick in picks_in(answers) if NAMES[pick] == vote_of(answers)]
    if not picks:
        return {""}
    distances = {pick: dist(luv(pick), center_of(picks)) for pick in picks}
    return {pick for pick in picks if distances[pick] < min(distances.values()) + 1e-9}


def baseline(name, named):
    by_symbol = [[n for s, n in named if s == symbol] for symbol in SYMBOLS]
    typical = median_low(Fraction(names.count(name), len(names)) for names in by_symbol if names)
    return max(sum(n == name for _, n in named), floor(typical * len(named)))


def pairings(votes):
    named = [(symbol, name) for symbol, name in votes if name not in ("none", "mixed")]
    total, tests = len(named), []
    for symbol, name in product(SYMBOLS, set(NAMES.values())):
        drawn, marked = sum(s == symbol for s, _ in named), baseline(name, named)
        count = named.count((symbol, name))
        ways = sum(comb(marked, k) * comb(total - marked, drawn - k)
                   for k in range(count, drawn + 1))
        tests.append((ways / comb(total, drawn), symbol, name, count, drawn, marked))
    tests.sort()
    for rank, (p, symbol, name, count, drawn, marked) in enumerate(tests):
        q = min(tests[later][0] * len(tests) / (later + 1) for later in range(rank, len(tests)))
        expected = drawn * marked / total
        if round(q, 4) < 0.05 and count - 1 > expected and count >= 1.1 * expected:
            chances = ["<0.0001" if x < 0.0001 else f"{x:.4f}" for x in (p, q)]
            yield [symbol, name, str(count), str(drawn), f"{expected:.1f}", *chances]


def report(command, criteria):
    arguments = [os.environ["PROGRAM"], command, "--csv", "--roster", "roster.csv", *ANSWER_FILES]
    for name, value in criteria._asdict().items():
        if value != getattr(DEFAULTS, name):
            arguments += ["--" + name.replace("_", "-"), str(value)]
    output = subprocess.run(arguments, check=True, capture_output=True, text=True).stdout
    assert "gone" not in output.lower(), f"{command} names a withdrawn volunteer"
    return list(csv.reader(io.StringIO(output)))


def expect_same(actual, expected):
    for got, wanted in zip(actual, expected):
        assert got == wanted, f"got {got}, but expected {wanted}"
    assert len(actual) == len(expected), f"got {len(actual)} rows, but expected {len(expected)}"


def check(seed, criteria, has_links):
    rng = random.Random(seed)
    active = [f"v{number:03}" for number in range(300)]
    withdrawn = [f"gone{number}" for number in range(30)]
    invented = {who: invent_rows(rng, who, criteria) for who in active + withdrawn}
    ids = {person: [person] for person in invented}
    if has_links:
        for person in rng.sample(list(invented), 150):
            ids[person] += rng.sample([f"Again-{person}", f"{person}b", f"0{person}"], 2)
            invented[person] = enrolled_again(rng, invented[person], ids[person])
    rows = sum(invented.values(), [])
    rng.shuffle(rows)
    rows = [(rng.choice([who, who.upper(), f" {who}"]), *rest) for who, *rest in rows]
    for at, name in enumerate(ANSWER_FILES):
        with open(name, "w") as file:
            csv.writer(file).writerows([("volunteer", "session", "trial", "symbol", "color")]
                                       + rows[at::len(ANSWER_FILES)])
    roster = [(who, "active", person.upper()) for person in ids for who in ids[person]]
    roster += [(rng.choice(ids[person]), "withdrawn", "") for person in withdrawn]
    if has_links:
        rng.shuffle(roster)
    with open("roster.csv", "w") as file:
        csv.writer(file).writerows(row if has_links else row[:2]
                                   for row in [("volunteer", "status", "same_as"), *roster])

    results = {person: assess(relabeled(invented[person], person), criteria) for person in active}
    outcomes = {(result.overall.cells[0], result.overall.cells[-1]) for result in results.values()}
    assert len(outcomes) == 8, "an outcome wasn't tried"
    expect_same(report("scores", criteria)[1:],
                [[volunteer, *result.overall.cells] for volunteer, result in results.items()])
    kinds = [[volunteer, kind, *verdict.cells] for volunteer, result in results.items()
             for kind, verdict in result.kinds.items()]
    expect_same(report("kinds", criteria)[1:], kinds)

    listed = {(volunteer, symbol): (verdict.cells[0], verdict.said[symbol])
              for volunteer, result in results.items()
              for kind, verdict in deciding_verdicts(result.overall, result.kinds).items()
              for symbol in KINDS[kind] if symbol in verdict.said}
    colors = report("colors", criteria)[1:]
    expect_same([row[:4] + row[5:] for row in colors],
                [[volunteer, shown, symbol, vote_of(answers), str(len(answers))]
                 for (volunteer, symbol), (shown, answers) in listed.items()])
    for volunteer, _, symbol, _, typical, _ in colors:
        wanted = most_typical(listed[volunteer, symbol][1])
        assert typical in wanted, f"got {typical} for {volunteer} {symbol}, but expected {wanted}"

    notes = [[volunteer, *note] for volunteer, result in results.items() for note in result.notes]
    expect_same(report("notes", criteria)[1:], notes)

    votes = [(symbol, name) for _, shown, symbol, name, _, _ in colors if shown in COUNTED]
    header, *totals = report("totals", criteria)
    expect_same(totals, [[symbol, str(sum(s == symbol for s, _ in votes))]
                         + [str(votes.count((symbol, name))) for name in header[2:]]
                         for symbol in SYMBOLS])

    found = sorted(report("pairings", criteria)[1:])
    expect_same(found, sorted(pairings(votes)))
    assert ["A", "red"] in [row[:2] for row in found], "the planted pairing wasn't found"
    return {note[2] for note in notes}, {(row[1], row[2], row[-1]) for row in kinds}


RUNS = [DEFAULTS] * 3 + [
    Criteria(cutoff=60.5, min_picks=3, min_symbols=8),
    Criteria(cutoff=135, min_picks=2, min_symbols=2),
    Criteria(cutoff=135, min_picks=4, min_symbols=7),
    Criteria(cutoff=170, min_picks=2, min_symbols=12),
    Criteria(cutoff=135, min_picks=3, min_symbols=4, chance_percent=30),
]
LINKED_RUNS = [DEFAULTS, Criteria(cutoff=135, min_picks=2, min_symbols=2)]
notes_seen, outcomes_seen = zip(*(check(seed, criteria, has_links=seed >= len(RUNS))
                                  for seed, criteria in enumerate(RUNS + LINKED_RUNS)))
assert len(set().union(*notes_seen)) == 14, "a kind of note wasn't tried"
assert len(set().union(*outcomes_seen)) == 2 * 8, "an outcome wasn't tried for letters or numbers"
