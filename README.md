# colorscore

Scores volunteers' repeated color choices for letters and numbers, classifies how consistent each
volunteer is, and reports which pairings recur across a synesthesia registry. It only reads the
files that you name, and prints a report.

    stet build -o tmp/colorscore
    tmp/colorscore scores --roster example/roster.csv example/answers.csv

The example's volunteers are made up. Its report begins:

    volunteer  class         sessions  symbols  within  between  reason
    v01        stable               2       10    37.6     33.6
    v02        consistent           1       10    22.7
    v03        inconsistent         1       10   289.0
    v04        drifting             2       10    39.0    406.8
    v05        unscorable                                        nearly one color
    v06        unscorable                                        too few symbols

| Command | Prints |
|-|-|
| `scores` | Each volunteer's class and scores, and how many sessions and symbols were scored |
| `colors` | Each scored volunteer's color name for each symbol, with their most typical pick |
| `notes` | Data quality notes: what was left out and why, and reasons to doubt a score |
| `totals` | How many volunteers have each color for each symbol |
| `pairings` | The pairings of a symbol and a color that are commoner than chance |

All take the same files and options. `--csv` prints CSV, and `--cutoff`, `--min-picks` and
`--min-symbols` change the 135, 3 and 8 below. The exit code is 1 for a mistake in a file, which is
reported with its line, 2 for a wrong option or an unreadable file, and 3 if output was lost.

## The files
Both kinds are UTF-8 CSV with a header. Other columns are ignored.

- **The roster** has `volunteer` and `status`, which is `active` or `withdrawn`.
- **The answers,** in one file or several, have a row for each trial: `volunteer`, `session` (any
  label), `trial` (its position in the session), `symbol` (a letter or a whole number) and `color`.
  A color is `#rrggbb` in sRGB, `none` for an answer of no color, or empty for a skipped trial.

## How it scores
A symbol is **completed** by 3 colors in one session. A session is set aside if it completes fewer
than 8 symbols, or if its picks for them are **nearly one color**: four in five have the same name,
or lie within 30 of their median in CIELUV.

A **score** is three times the mean CIELUV distance between pairs of picks for a symbol, averaged
over completed symbols, so lower is more consistent. `within` pairs picks from the same session.
`between` pairs picks from different sessions, and needs 8 symbols that were completed twice.

| Class | Means |
|-|-|
| `stable` | `within` and `between` are both below 135 |
| `consistent` | `within` is below 135, and there's no `between` |
| `drifting` | `within` is below 135, but `between` isn't |
| `inconsistent` | `within` is 135 or more |
| `unscorable` | No session is left, or all of the volunteer's picks together are nearly one color |

Each pick is **named** red, orange, yellow, green, blue, purple, pink, brown, black, gray or white.
A volunteer's color for a symbol is whatever more than half of their answers were, in the sessions
that were scored. That may be `none`, and it's `mixed` if nothing has a majority.

**Totals and pairings** count only stable and consistent volunteers. A pairing's `expected` count
is what the color's share across all symbols predicts, out of the volunteers who have a named color
for that symbol. `p` is from Fisher's exact test, one-sided, and `q` adjusts it for testing every
symbol with every color (Benjamini-Hochberg). A pairing is listed if `q` is below 0.05, and it
beats `expected` by more than one volunteer and by at least a tenth. The test treats votes as
independent, though each volunteer gives several, so take `p` and `q` as approximate.

## What's proved, and what's tested
Proved, for every input:
- Only a cell that starts with `#` is read as a color, and a symbol's picks are just the colors
  that were chosen for it, so an answer of no color never becomes a pick. A symbol is given a color
  name only if most of its answers were picks with that name. Pooling those answers across sessions
  is only tested.
- A volunteer with no session of enough completed symbols is unscorable. So is one who has the same
  color name for four picks in five. Gathering rows into sessions and picks, catching one color by
  distance or in a single session, and that everyone else gets a score, are only tested.
- In a symbol's totals, each stable or consistent volunteer who has an entry for it is counted
  exactly once, under their own color, and nobody else is counted. Matching rows to volunteers, and
  that every such symbol is listed, are only tested.
- Once a withdrawal is read, the registry holds nothing about that volunteer, and their answers
  change nothing in it and raise no error. Reading the CSV, and that no report or message shows
  them, are only tested.
- A listed pairing has at least two volunteers, more than its expected count, and `q` below 0.05.
  Working out those numbers, and that no pairing is missed, are only tested.

Everything else is only tested, including the color conversion, the names, the scores, the handling
of duplicate rows and the notes. test/model.py compares the program with a separate plain model, and
test/large.py runs it on a million answers, which takes about 2 seconds and 300 MB for each command.
