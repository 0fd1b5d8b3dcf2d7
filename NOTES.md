# Notes

## Open questions
None.

## Rules that must always hold
The comments in src/rules.stet cite these by number.

1. An answer of no color is never scored as black, or as any other color.
2. Someone who picks nearly one color for everything is marked unscorable.
3. Someone who completes too few symbols is marked unscorable.
4. Each volunteer counts once per symbol in registry totals, however often they took the test,
   and under however many linked ids.
5. A withdrawn volunteer appears nowhere: not in a row, a total, a note or an error message. A
   withdrawal of any of a person's ids withdraws them all. Nobody is listed who has a numeric id,
   linked or not, that was withdrawn with more or fewer leading zeros.
6. Exporting something twice never makes anyone look more consistent. A repeated row counts once,
   and a copy of a session, as README.md defines one, never counts as a retest under any label.
7. Adding a blank row for a trial never changes a class, a score, a color or a total.
8. An invisible character in a heading, or an empty row, never changes a report.
9. No answer is ever filed under somebody else, and a person's sessions are judged together, by the
   same rules, whichever of their ids they're under.
10. Nobody, and no kind of symbol, is stable or consistent unless each of its scores beats its own
    chance level.
11. Leaving most symbols one color never makes guesses at the rest pass as consistent, by
    README.md's rule for `mostly one color`. That goes for each kind too.
12. An unscorable volunteer adds nothing to totals or pairings. Nor does a kind that's inconsistent,
    indistinct, drifting or nearly one color, however good the other kind is.
13. A pairing is reported only if it's commoner than chance would suggest. It has to beat both the
    color's overall share and the median symbol's.

## Other rules
- Every command requires the roster, so that a withdrawal can't be forgotten. Answers from someone
  who isn't on it stop the run. A withdrawal that matches nobody doesn't, since that volunteer's
  rows may have been erased.
- Volunteer ids, session labels, headers and the words in cells ignore case and surrounding spaces.
  Ids, session labels, headings and symbols also ignore invisible characters, such as a zero-width
  space, and any run of spaces of any kind is one space. But one outside a cell's quotes is invalid
  CSV, and stops the run. An id is printed as it's first spelled in the roster's `volunteer` column,
  and a session label in lower case.
- An id on the roster, or a session label, is refused if it has a control character or a mark that
  changes the direction of text.
- If the roster lists someone twice, a withdrawal wins.
- Leading zeros are checked once the whole roster is read, so any bad row is reported first. The
  error gives the line of the first withdrawal that clashes, and neither id.
- Links are checked after that, on withdrawn rows too, and the error names neither id. So a link
  doesn't excuse a clash of leading zeros. Last, zeros are checked again for the ids that were
  withdrawn through a link, and that error gives the line of the person's first withdrawal.
- A `same_as` cell that holds only invisible characters is empty.
- A session's own label is checked before it's relabeled, so an empty one is still refused. If the
  new label, such as `v09/1`, is one that the person already has, the two are one session.
- A quoted cell may have several lines, but a file is refused if one joins lines that could each be
  a row, or joins such a line to the header. On the roster that's a line of several cells with a
  status among them. In the answers it's a full-width line with a color, `none` or an empty cell.
- An option that takes a value is refused if it's given twice, so a second roster can't replace
  the first.
- The first bad row stops the run, with nothing printed but its file, line and fault. Its cells
  aren't quoted. A withdrawn volunteer's row of answers only has to be valid CSV.
- Cells may be separated by commas, semicolons, tabs or bars: the first of those that gives the
  header its columns. A column that's read can't be there twice, under any of its spellings, even an
  empty `same_as`.
- A row that's empty but for zero-width characters or quoted line breaks is skipped only if it's as
  wide as the header, or above it. One with only tabs, or spaces of any kind, may have any width.
- `no color` and `no colour` mean `none`. Codes such as `0`, `NA` and `transparent` are refused.
- Letters of any script are accepted. Accents count, and `07` and `7` are different symbols.
- `a` and `A` are one symbol, so a study that compares the two cases needs two registries. `I` is
  always the capital of `i`, and `ı` and `İ` are symbols of their own, so a Turkish study has to
  keep to one case.
- Rows with the same volunteer, session, symbol and trial are one trial, and a blank gives way to
  an answer, of a color or none.
- Copies are found before conflicting trials are left out.
- The `shared_trials` note comes after `conflicting_trials` and before `blank_trials`. Rows that
  conflict count toward it, and so do answers of no color.
- The cutoff of 135 is from Rothen, Seth, Witzel and Ward (2013), and is for one session. It's used
  between sessions too, where it hasn't been validated.
- A symbol needs as many answers as `--min-picks`, of a color or none, across the scored sessions
  to appear in a volunteer's colors and in the totals. If its kind was scored, those are the
  sessions that were scored for that kind.
- Scores and `chance` are rounded to one decimal place before anything is compared.
- A retest that's all no color is set aside, and contradicts nothing.
- A number in any script's digits is of the kind `numbers`.
- Volunteers are listed by id as text, and symbols as letters and then numbers. The order of the
  answers' rows and files makes no difference.
- In CSV output, a cell that a spreadsheet would run as a formula has a `'` put before it.
