#!/usr/bin/env python3
"""Compares the built program with a plain model of README.md, on messy made-up registries."""
import csv
import io
import os
import random
import subprocess
from collections import Counter, defaultdict, namedtuple
from fractions import Fraction
from itertools import combinations, product
from math import comb, dist
from statistics import mean, median

# Each color is far from the edge of its name, so the model needs no naming of its own.
NAMES = {
    "#f01010": "red", "#c00808": "red", "#ff8800": "orange", "#f8f010": "yellow",
    "#10b010": "green", "#106010": "green", "#1010f0": "blue", "#80c8f0": "blue",
    "#801090": "purple", "#ffb0c8": "pink", "#804010": "brown", "#000000": "black",
    "#484848": "gray", "#909090": "gray", "#ffffff": "white",
}
SYMBOLS = list("ABCDEFGHIJ") + ["7", "10"]
ANSWER_FILES = ["first.csv", "second.csv"]

Criteria = namedtuple("Criteria", "cutoff min_picks min_symbols")
DEFAULTS = Criteria(cutoff=135, min_picks=3, min_symbols=8)


def luv(code):
    levels = [int(code[at:at + 2], 16) / 255 for at in (1, 3, 5)]
    r, g, b = [c / 12.92 if c <= 0.04045 else ((c + 0.055) / 1.055) ** 2.4 for c in levels]
    x = 0.4124564 * r + 0.3575761 * g + 0.1804375 * b
    y = 0.2126729 * r + 0.7151522 * g + 0.0721750 * b
    z = 0.0193339 * r + 0.1191920 * g + 0.9503041 * b
    if y == 0:
        return (0, 0, 0)
    lightness = 116 * y ** (1 / 3) - 16  # No other color here is dark enough for the linear part.
    u, v = 4 * x / (x + 15 * y + 3 * z), 9 * y / (x + 15 * y + 3 * z)
    return (lightness, 13 * lightness * (u - 0.1978398), 13 * lightness * (v - 0.4683363))


def invent_rows(rng, volunteer):
    colors, rows = list(NAMES), []
    own = {symbol: rng.choice(colors) for symbol in SYMBOLS} | {"A": "#f01010"}
    error_rate, none_rate = rng.choice([0, 0.1, 0.3, 1]), rng.choice([0, 0, 0.05, 0.3])
    for session in range(rng.choice([0, 1, 1, 2, 2, 3])):
        habit = rng.random()
        if habit < 0.15:
            own = {symbol: rng.choice(colors) for symbol in SYMBOLS}
        favorites = rng.choice([["#000000", "#484848"], ["#1010f0", "#80c8f0"]])
        shown = rng.sample(SYMBOLS, rng.choice([7, 8, 9, 12, 12])) * rng.choice([2, 3, 3, 3, 4, 4])
        rng.shuffle(shown)
        for trial, symbol in enumerate(shown):
            color = rng.choice(colors) if rng.random() < error_rate else own[symbol]
            if habit > 0.85 and rng.random() < 0.85:
                color = rng.choice(favorites)
            if rng.random() < none_rate:
                color = rng.choice(["none", "none", ""])
            rows.append((volunteer, session, trial, symbol, color))
            if rng.random() < 0.03:
                rows.append((volunteer, session, trial, symbol, rng.choice([color, color, "none"])))
    return rows


def is_one_color(picks):
    center = [median(axis) for axis in zip(*map(luv, picks))]
    nearby = sum(dist(luv(pick), center) <= 30 for pick in picks)
    same_name = max(Counter(NAMES[pick] for pick in picks).values())
    return Fraction(max(nearby, same_name), len(picks)) >= Fraction(4, 5)


def score(pairs):
    return 3 * mean(dist(luv(a), luv(b)) for a, b in pairs)


def assess(rows, criteria):
    """Returns the cells after the id in `scores`, and the volunteer's vote for each symbol."""
    rows = set(rows)
    versions = Counter(row[:4] for row in rows)
    sessions = defaultdict(lambda: defaultdict(list))
    for row in rows:
        if versions[row[:4]] == 1 and row[4]:
            sessions[row[1]][row[3]].append(row[4])

    def completed(session):
        picks = {symbol: [c for c in said if c != "none"] for symbol, said in session.items()}
        return {symbol: own for symbol, own in picks.items() if len(own) >= criteria.min_picks}

    full = [s for s in sessions.values() if len(completed(s)) >= criteria.min_symbols]
    if not full:
        return ["unscorable", "", "", "", "", "too few symbols"], {}
    usable = [s for s in full if not is_one_color(sum(completed(s).values(), []))]
    picks = [c for s in sessions.values() for said in s.values() for c in said if c != "none"]
    if not usable or is_one_color(picks):
        return ["unscorable", "", "", "", "", "nearly one color"], {}

    withins, betweens, votes = [], [], {}
    for symbol in SYMBOLS:
        groups = [completed(s)[symbol] for s in usable if symbol in completed(s)]
        if groups:
            withins.append(mean(score(combinations(group, 2)) for group in groups))
        if len(groups) > 1:
            betweens.append(score(p for a, b in combinations(groups, 2) for p in product(a, b)))
        said = [NAMES.get(color, "none") for s in usable for color in s.get(symbol, [])]
        if len(said) >= criteria.min_picks:
            votes[symbol] = next((n for n in said if 2 * said.count(n) > len(said)), "mixed")

    within = round(mean(withins), 1)
    between = round(mean(betweens), 1) if len(betweens) >= criteria.min_symbols else None
    kind = ("inconsistent" if within >= criteria.cutoff else "consistent" if between is None
            else "stable" if between < criteria.cutoff else "drifting")
    cells = [kind, str(len(usable)), str(len(withins)), f"{within:.1f}",
             "" if between is None else f"{between:.1f}", ""]
    return cells, votes


def pairings(votes):
    named = [(symbol, name) for symbol, name in votes if name not in ("none", "mixed")]
    total, tests = len(named), []
    for symbol, name in product(SYMBOLS, set(NAMES.values())):
        drawn, marked = sum(s == symbol for s, _ in named), sum(n == name for _, n in named)
        count = named.count((symbol, name))
        ways = sum(comb(marked, k) * comb(total - marked, drawn - k)
                   for k in range(count, drawn + 1))
        tests.append((ways / comb(total, drawn), symbol, name, count, drawn, marked))
    tests.sort()
    for rank, (p, symbol, name, count, drawn, marked) in enumerate(tests):
        q = min(tests[later][0] * len(tests) / (later + 1) for later in range(rank, len(tests)))
        expected = drawn * marked / total
        if q < 0.05 and count - 1 > expected and count >= 1.1 * expected:
            chances = ["<0.0001" if x < 0.0001 else f"{x:.4f}" for x in (p, q)]
            yield [symbol, name, str(count), str(drawn), f"{expected:.1f}", *chances]


def report(command, criteria):
    arguments = [os.environ["PROGRAM"], command, "--csv", "--roster", "roster.csv", *ANSWER_FILES]
    for name, value in criteria._asdict().items():
        if value != getattr(DEFAULTS, name):
            arguments += ["--" + name.replace("_", "-"), str(value)]
    output = subprocess.run(arguments, check=True, capture_output=True, text=True).stdout
    assert "gone" not in output.lower(), f"{command} names a withdrawn volunteer"
    return list(csv.reader(io.StringIO(output)))


def expect_same(actual, expected):
    for got, wanted in zip(actual, expected):
        assert got == wanted, f"got {got}, but expected {wanted}"
    assert len(actual) == len(expected), f"got {len(actual)} rows, but expected {len(expected)}"


def check(seed, criteria):
    rng = random.Random(seed)
    active = [f"v{number:03}" for number in range(300)]
    withdrawn = [f"gone{number}" for number in range(30)]
    invented = {volunteer: invent_rows(rng, volunteer) for volunteer in active + withdrawn}
    rows = sum(invented.values(), [])
    rng.shuffle(rows)
    rows = [(rng.choice([who, who.upper(), f" {who}"]), *rest) for who, *rest in rows]
    for at, name in enumerate(ANSWER_FILES):
        with open(name, "w") as file:
            csv.writer(file).writerows([("volunteer", "session", "trial", "symbol", "color")]
                                       + rows[at::len(ANSWER_FILES)])
    with open("roster.csv", "w") as file:
        csv.writer(file).writerows([("volunteer", "status")] + [(v, "active") for v in invented]
                                   + [(v, "withdrawn") for v in withdrawn])

    results = [(volunteer, *assess(invented[volunteer], criteria)) for volunteer in active]
    assert len({(cells[0], cells[5]) for _, cells, _ in results}) == 6, "an outcome wasn't tried"
    expect_same(report("scores", criteria)[1:],
                [[volunteer, *cells] for volunteer, cells, _ in results])
    expect_same([[row[0], row[2], row[3]] for row in report("colors", criteria)[1:]],
                [[volunteer, *vote] for volunteer, _, own in results for vote in own.items()])

    votes = [vote for _, cells, own in results if cells[0] in ("stable", "consistent")
             for vote in own.items()]
    header, *totals = report("totals", criteria)
    expect_same(totals, [[symbol, str(sum(s == symbol for s, _ in votes))]
                         + [str(votes.count((symbol, name))) for name in header[2:]]
                         for symbol in SYMBOLS])

    found = sorted(report("pairings", criteria)[1:])
    expect_same(found, sorted(pairings(votes)))
    assert found[0][:2] == ["A", "red"], "the planted pairing wasn't found"
    report("notes", criteria)


for seed in range(3):
    check(seed, DEFAULTS)
check(3, Criteria(cutoff=60.5, min_picks=3, min_symbols=8))
check(4, Criteria(cutoff=135, min_picks=2, min_symbols=2))
check(5, Criteria(cutoff=135, min_picks=4, min_symbols=7))
check(6, Criteria(cutoff=170, min_picks=2, min_symbols=12))
