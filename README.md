# colorscore

Some people with synesthesia experience a particular color for each letter or number. A registry
tests for this by showing volunteers each symbol several times, in shuffled order, and asking them
to pick its color. colorscore reads those answers, and tells a researcher how consistent each
volunteer is and which pairings of a symbol and a color recur across the registry. It only reads the
files that you name, and prints a report.

## An example
You give it a roster of volunteers and their answers, both as CSV. The example/ folder has a
made-up registry. Its roster.csv begins like this:

    volunteer,status
    v01,active
    v02,active
    v03,active

Its answers.csv has a row for each time that a symbol was shown, and begins like this:

    volunteer,session,trial,symbol,color
    v01,spring,1,O,#021610
    v01,spring,2,R,#ff911a
    v01,spring,3,C,#d81d0f
    v01,spring,4,A,#db132c

To build the program and score those volunteers, run these commands in the project's folder:

    stet build -o tmp/colorscore
    tmp/colorscore scores --roster example/roster.csv example/answers.csv

The report begins like this:

    volunteer  class         sessions  symbols  within  between  chance  reason
    v01        stable               2       10    37.6     33.6   382.3
    v02        consistent           1       10    22.7            386.3
    v03        inconsistent         1       10   289.0            289.8
    v04        drifting             2       10    39.0    406.8   353.4
    v05        unscorable                                                nearly one color
    v06        unscorable                                                too few symbols

A lower score is more consistent. `within` compares a volunteer's picks in one session, `between`
compares them across sessions, and `chance` is what the same picks would score as guesses. So v01
kept the same colors in two sessions, v03 did no better than guessing, and v04 was steady in each
session but changed colors between them.

## The commands
| Command | Prints |
|-|-|
| `scores` | Each volunteer's class, scores and chance level, and how many sessions and symbols were scored |
| `kinds` | The same for each scored volunteer's letters, and then for their numbers |
| `colors` | Each scored volunteer's color name for each symbol, with their most typical pick |
| `notes` | Data quality notes: what was left out and why, and reasons to doubt a score |
| `totals` | How many volunteers have each color for each symbol |
| `pairings` | The pairings of a symbol and a color that are commoner than chance |

All of them take the same files and options. `--csv` prints CSV instead of aligned columns. Four
more options change the numbers that the rest of this page uses.

| Option | Default | Sets |
|-|-|-|
| `--cutoff` | 135 | What a score has to be below |
| `--chance-percent` | 65 | The percentage of `chance` that it also has to be below, a whole number from 1 to 100 |
| `--min-picks` | 3 | How many colors complete a symbol in one session |
| `--min-symbols` | 8 | How many completed symbols a session needs |

The exit code is 1 for a mistake in a file, which is reported with its line. It's 2 for a wrong
option, or a file that's unreadable or isn't UTF-8, and 3 if output was lost. A closed pipe, as
after `| head`, ends the program quietly with 141.

## The files
The roster and the answers are UTF-8 CSV with a header. Headings ignore case and invisible
characters, and other columns are ignored. So is a row whose cells are empty or hold only spaces or
tabs, whatever its width. Any other row has to be as wide as the header.

- **The roster** has `volunteer` and `status`, which is `active` or `withdrawn`. It may also have
  `same_as`, for people with several ids, which can be written `same as`, `same-as` or `sameas`.
- **The answers,** in one file or several, have a row for each trial: `volunteer`, `session` (any
  label), `trial` (its position in the session), `symbol` (a letter or a whole number) and `color`.
  A color is `#rrggbb` in sRGB, `none` for an answer of no color, or empty for a skipped trial.

Spreadsheets turn `007` into `7`. So a roster is refused if a withdrawn id and one that's still
active are both made of the digits 0 to 9, and differ only in leading zeros. Two such ids that are
both active are two people, and both may be withdrawn. **Other mistyped withdrawals can't be
caught,** so it's safest to change the status in the volunteer's own row.

### One person under two ids
If someone enrolls again, put the id that they should be known by in the new row's `same_as`:

    volunteer,status,same_as
    V01,active,
    V09,active,V01

`V09` is now **linked** to `V01`. The person is assessed once, from the answers under both ids, and
every report lists them as `V01`. Several ids may be linked to one, and the order of the rows
doesn't matter. A cell that's empty, or holds the row's own id, links nothing. If an id is listed
twice, a link on either row holds.

A session under a linked id is relabeled `id/label`, in lower case, so session `1` of `V09` is
`v09/1`, in the notes too. It then follows the usual rules: it's a retest of `V01`'s session `1`,
unless it's a copy.

The roster is refused at the first row that links to an id that isn't on it, links to an id that's
itself linked, or contradicts an earlier row's link. A link to the wrong volunteer can't be caught.

**Withdrawing any of a person's ids withdraws the person,** under all of them. So leave a spare id
`active` unless they've really withdrawn. The check on leading zeros covers all of their ids.

## How it scores
A **score** says how far apart a volunteer's picks for the same symbol are, so lower is more
consistent. It's three times the mean distance between pairs of those picks, averaged over the
symbols. Distances are measured in CIELUV, a color space in which equal steps look about equal.

A symbol is scored only where it's **completed**, which takes 3 colors in one session. `within`
pairs picks from the same session. `between` pairs picks from different sessions, and needs 8
symbols that were completed twice.

Guesses among similar colors, such as pastels or grays, get a low score too. So each volunteer has a
**chance** level: three times the mean distance between all pairs of picks for different completed
symbols in one session, averaged equally over the scored sessions. A score **beats chance** if it's
strictly below 65 percent of that, comparing the printed values exactly. **The 65 is our own choice,
and isn't a published figure.**

The scores and the chance level give each volunteer a **class**.

| Class | Means |
|-|-|
| `stable` | `within` and `between` are both below 135, and both beat chance |
| `consistent` | `within` is below 135 and beats chance, and there's no `between` |
| `drifting` | `within` is below 135 and beats chance, but `between` fails either test |
| `indistinct` | `within` is below 135, but doesn't beat chance, or is `mostly one color` as below |
| `inconsistent` | `within` is 135 or more |
| `unscorable` | No session is left, or all of the volunteer's picks together are nearly one color |

Each pick is **named** red, orange, yellow, green, blue, purple, pink, brown, black, gray or white.
A volunteer's color for a symbol is whatever more than half of their answers were, in the sessions
that were scored. That may be `none`, and it's `mixed` if nothing has a majority.

### Sessions that are set aside
A session is set aside if it completes fewer than 8 symbols, or if its picks for them are **nearly
one color**. That means that four in five have the same name, or lie within 30 of their median in
CIELUV.

### Mostly one color
Symbols that were all left one color agree perfectly, which can hide guesses at the rest. So a
scored symbol is called black if more than half of the picks that `within` uses for it are named
black, and likewise for every name. If more than half of the scored symbols have one name, and there
are others, `within` is also worked out for those others alone. If that isn't below 135, a class of
`stable`, `consistent` or `drifting` becomes `indistinct`, with the reason **`mostly one color`**.
Someone who also fails to beat chance is `indistinct` with no reason. The printed scores and counts
are still those of all the symbols. **Leaving exactly half of them one color isn't caught.**

### Sessions that were exported twice
A session is a **copy** if it has a row with a color, and all such rows are also in one other
session of that volunteer, with the same symbol, trial and color. So a partial export is a copy too.
Of sessions that are copies of each other and of nothing larger, the one whose label comes first as
text is kept. A copy gets a note, and counts for nothing else. The same colors in another order are
a real retest. But a real retest that matches trial for trial, as it might with fixed swatches in a
fixed order, counts once.

That rule has two limits. **Exports that only overlap, or have a corrected color, both count,** so
they can make someone `stable`. And **of two copies the first label is kept, even if the other has
more answers of no color.** Those are lost, along with any conflict that they made.

### Two sittings under one label
A retest needs a label of its own, or it's scored as part of the first session. The note
`shared_trials` warns of that. **It misses two sittings whose trial numbers don't overlap,** and
**numbering each symbol's repeats 1, 2, 3 gets the note too.**

## Letters and numbers
`scores` judges all of a volunteer's symbols together. Each **kind** of symbol, `letters` or
`numbers`, is then judged by the same rules and options, as if the volunteer had only their scored
sessions, and those held only that kind. So a session can be set aside for one kind alone, and each
kind has its own chance level. Copies are found from whole sessions. An unscorable volunteer has no
rows in `kinds` or `colors`.

| If a kind is | `colors` shows |
|-|-|
| scored | The kind's class, and colors from the sessions that were scored for that kind |
| unscorable as nearly one color, such as letters all left black | No rows |
| unscorable with too few symbols | The volunteer's overall class and colors, including `none` |

**A kind with too few symbols can't be judged alone.** So seven digits that were guessed, or left
black, are counted if good letters make the volunteer consistent overall. And seven real ones are
left out if guessed letters make the volunteer inconsistent.

**A retest that's too short for a kind says nothing about that kind,** even if it makes the
volunteer `drifting` overall. So after a retest of 5 letters and 5 numbers, all in new colors, both
kinds can still be `consistent` and count in the totals.

## Totals and pairings
`totals` and `pairings` count exactly the rows of `colors` whose class is `stable` or `consistent`.
Each such row is one **vote**. So an inconsistent volunteer's consistent numbers count, and a
consistent volunteer's guessed ones don't.

A pairing recurs if a symbol gets more votes for a color than that color's popularity explains.
A color's **baseline** is its votes across all symbols, or what the median symbol suggests if that's
more. For that, take the color's share of each symbol's named votes, skipping symbols that have
none. The median share, or the lower of two middle ones, is multiplied by all named votes and
rounded down.

A pairing's `expected` count is what the baseline's share of all named votes predicts, out of the
volunteers who have a named color for that symbol. `p` is from Fisher's exact test, one-sided, with
the same baseline, and `q` adjusts it for testing every symbol with every color
(Benjamini-Hochberg). A pairing is listed if its printed `q` is below 0.0500, and it beats
`expected` by more than one volunteer and by at least a tenth. The test treats votes as independent,
though each volunteer gives several, so take `p` and `q` as approximate.

Strong pairings lower the other colors' overall shares, which would make ordinary shares elsewhere
look like pairings. **The median helps with that only while most symbols have no strong pairing.**

## The notes
The `notes` command says what was left out and why, and gives reasons to doubt a score. A note never
changes a result. All but `kind_differs` are about whole sessions and the overall class, and a note
about a volunteer's whole record has no session.

| Note | Means |
|-|-|
| `no_answers` | The volunteer is on the roster, but has no rows, and so is unscorable. |
| `copied_session` | The session is a copy, and was set aside. This is its only note, and names the first kept session, by label, that has all of its rows with a color. |
| `duplicate_rows` | Some rows were ignored, since they repeat another row of the same trial, or are blank where it has an answer. |
| `conflicting_trials` | Some trials have two different answers, and were left out. Their rows aren't also counted as duplicates. |
| `shared_trials` | Two different symbols have the same trial number, in rows that aren't blank, so the session may be two sittings. Both symbols still count. |
| `blank_trials` | Some trials have no answer. |
| `unshuffled` | More than half of the session's repeats came straight after the same symbol, which makes them easy to recall. |
| `no_color` | These symbols were answered with no color at least once. |
| `incomplete_symbols` | These symbols have fewer than 3 colors in the session. One whose only answers were no color isn't listed. |
| `too_few_symbols` | The session completed fewer than 8 symbols, and was set aside. |
| `one_color` | The session was nearly one color, and was set aside. With no session, the volunteer is unscorable for that reason. |
| `little_overlap` | Several sessions were scored, but fewer than 8 symbols were completed twice, so there's no `between`. |
| `narrow_palette` | The volunteer is stable or consistent, but their colors for different symbols would pass the cutoff as if they were one symbol's. |
| `kind_differs` | A kind counts in the totals where the volunteer's overall class wouldn't, or the reverse. A kind with too few symbols never gets this note. |

## What's proved, and what's tested
A rule that's proved has been checked by the compiler for every input. One that's only tested has
been tried on examples. The proofs start from the rows as they were read, and cover every setting of
the options, in any run that finishes.

These steps are **only tested,** and the proved rules depend on them:
- **Reading.** Tests check that every row and cell is read as written, including each withdrawal and
  link, that empty rows are skipped, and that stray quotes are caught. They also check which
  spellings are the same heading, id, session or symbol, and which symbols are numbers.
- **Arithmetic.** Tests check the colors' names, medians and distances, the scores and `chance`, and
  a pairing's `expected`, `p` and `q`. They also check how each scored symbol's picks are gathered
  from its sessions, and whether a retest has enough symbols to give a `between`.
- **The command line.** Tests check that each command runs its own report, with the files and
  options given, and that a second roster is refused.
- **Printing.** Tests check the notes, the error messages and their line numbers, and most cells of
  the reports, including that none gives away a withdrawn volunteer. But the ids that begin the
  rows, the classes in `scores` and `kinds`, and the counts in `totals` are proved.

Given those steps, these rules are **proved:**
- **No color.** Only a cell that starts with `#` is read as a color. Adding or removing answers of
  no color never changes a class, a score or `chance`, unless the same trial also has a color.
- **Colors.** A volunteer's color for a symbol is a name, or `none`, exactly when more than half of
  their answers in the scored sessions were that. It takes at least `--min-picks` answers.
- **Copies.** A session is left out as a copy exactly when the rule above says so, and its colors
  are then all in a session that's kept. No session is scored beside a copy of it. An export that
  only overlaps another, or has a corrected color or renumbered trials, isn't a copy.
- **Repeated rows and blanks.** Each trial of a kept session counts once, or not at all if it has
  two different answers. Reordering rows, or repeating one in its own session, never changes a class
  or a score. Blank rows never change a class, a score, a color or a total.
- **Unscorable volunteers.** A volunteer is unscorable exactly when the rules above say so, and then
  has no score and no colors. That includes anyone whose picks all have one name, or who has colors
  for too few symbols. Everyone else is scored from just the sessions that weren't set aside.
- **Classes.** Each class is the one that the table of classes gives. So nobody, and no kind, is
  stable or consistent unless each score beats chance.
- **Mostly one color.** The other symbols are scored alone exactly when more than half of the scored
  symbols have one name, but not all. Nobody, and no kind, is then stable, consistent or drifting
  unless that score is below the cutoff.
- **Kinds.** Letters and numbers are each judged by the same rules, from just their own symbols.
  Each symbol gets the class and color that the table of kinds gives. So a kind whose picks all have
  one name is never scored, though it can still be counted if it has too few symbols.
- **Withdrawals.** A withdrawn volunteer's answers change nothing, and no file of answers can bring
  them back. Each active volunteer is assessed once, from their own answers, and has one row in
  `scores`. Nobody else has a row in any report.
- **Linked ids.** Links are accepted exactly when none breaks the rules above, and then they all
  hold. An answer under a linked id goes to that person alone, with `id/` before its session, and is
  judged with their other answers. A linked id is never listed as a volunteer. A person is withdrawn
  exactly when one of their ids is. That a roster with no links gives the same reports as one
  without the column is only tested.
- **Leading zeros.** An accepted roster never leaves an id active that differs from a withdrawn
  number only in leading zeros, even through a link. That good rosters are accepted is only tested.
- **Totals.** A volunteer is counted once for a symbol, under their own color, if that color's class
  is stable or consistent. Nobody else is counted. Each symbol that has anyone counted gets one row.
- **Pairings.** Of the pairings that are considered, just those are listed that have `q` below
  0.04995, and beat `expected` by more than one volunteer and by a tenth. They use the same counts
  as the totals, and the baseline above. So a listed color's share of its symbol is above both its
  overall share and the median symbol's. That every symbol is considered with every color is only
  tested, and so is that 0.04995 is the first `q` to print as 0.0500.

Everything else is only tested. Overflow, indexes and `require` lines that the compiler doesn't
prove are checked at run time, and would stop the run.

## Speed
A million answers take 3 to 4 seconds and about 400 MB for each command. `chance` compares every
pair of picks in a session, so very long sessions are slower. A million answers take about 8 seconds
in sessions of 3,000 trials, and 15 in sessions of 10,000. One session of 100,000 takes about 20.

## Working on the code
`stet test` runs the quick tests. A change has to pass `stet prove --thorough` and then
`stet test --thorough --scripts`. NOTES.md has the rules that must always hold, and the smaller ones
that this page leaves out.

- src/main.stet is the command. It reads the files through roster_file.stet and answer_file.stet,
  judges each volunteer in assessment.stet, and lays out the results in reports.stet.
- src/rules.stet states the rules about scoring, from a volunteer's rows to their result. The other
  claims are beside the code, and src/proofs/ has a file of lemmas for each subject.
- Each .tests file in src/ tests one subject, apart from examples.tests, reading.tests and
  studies.tests, which hold the helpers that they share.
- test/model.py compares every column of all six reports with a separate plain model, under six sets
  of options, and two of them again with linked ids.
- test/large.py runs the program on a million answers. It also tries one volunteer with 200,000
  short sessions, and then with as many linked ids.
