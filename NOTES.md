# Notes

## Open questions
None.

## Rules that must always hold
1. An answer of no color is never scored as black, or as any other color.
2. Someone who picks nearly one color for everything is marked unscorable.
3. Someone who completes too few symbols is marked unscorable.
4. Each volunteer counts once per symbol in registry totals, however often they took the test,
   and under however many linked ids.
5. A withdrawn volunteer appears nowhere: not in a row, a total, a note or an error message. A
   withdrawal of any of a person's ids withdraws them all.
6. A row that was exported twice never makes anyone look more consistent.
7. A pairing is reported only if it's commoner than chance would suggest. It has to beat both the
   color's overall share and the median symbol's.
8. Nobody is listed whose numeric id was withdrawn with more or fewer leading zeros. That covers
   linked ids, on either side.
9. Adding a blank row for a trial never changes a class, a score, a color or a total.
10. A copy never counts as a retest, under any label. A session is a copy if all of its rows with a
    color are in one other session, so exports that only overlap, or differ in a color, aren't.
11. Nobody, and no kind of symbol, is stable or consistent unless each of its scores beats its own
    chance level.
12. A kind that's inconsistent, indistinct, drifting or nearly one color adds nothing to totals or
    pairings, however good the other kind is.
13. An unscorable volunteer never counts in totals or pairings.
14. A person's sessions are judged together, by the same rules, whichever of their ids they're
    under.
15. No answer is ever filed under somebody else.
16. A roster with no links gives the same reports as one with no `same_as` column.
17. An invisible character in a heading, or an empty row, never changes a report.
18. Leaving most symbols one color never makes guesses at the rest pass as consistent, by
    README.md's rule for `mostly one color`. That goes for each kind too.

## Other rules
- Every command requires the roster, so that a withdrawal can't be forgotten. Answers from someone
  who isn't on it stop the run. A withdrawal that matches nobody doesn't, since that volunteer's
  rows may have been erased.
- Volunteer ids, session labels, headers and the words in cells ignore case and surrounding spaces.
  Ids, session labels, headings and symbols also ignore invisible characters, such as a zero-width
  space, and any run of spaces of any kind is one space. But one outside a cell's quotes is invalid
  CSV, and stops the run. An id is printed as it's first spelled in the roster's `volunteer` column,
  and a session label in lower case.
- An id on the roster, or a session label, is refused if it has a control character or a mark that
  changes the direction of text.
- If the roster lists someone twice, a withdrawal wins. An active volunteer with no rows is
  unscorable.
- Leading zeros are checked once the whole roster is read, so any bad row is reported first. The
  error gives the line of the first withdrawal that clashes, and neither id.
- Links are checked after that, on withdrawn rows too, and the error names neither id. So a link
  doesn't excuse a clash of leading zeros. Last, zeros are checked again for the ids that were
  withdrawn through a link, and that error gives the line of the person's first withdrawal.
- A `same_as` cell that holds only invisible characters is empty.
- A session's own label is checked before it's relabeled, so an empty one is still refused. If the
  new label, such as `v09/1`, is one that the person already has, the two are one session.
- A quoted cell may have several lines, but a file is refused if one joins lines that could each be
  a row, or joins such a line to the header. On the roster that's a line of several cells with a
  status among them. In the answers it's a full-width line with a color, `none` or an empty cell.
- An option that takes a value is refused if it's given twice, so a second roster can't replace
  the first.
- The first bad row stops the run, with nothing printed but its file, line and fault. Its cells
  aren't quoted. A withdrawn volunteer's row of answers only has to be valid CSV.
- Cells may be separated by commas, semicolons, tabs or bars: the first of those that gives the
  header its columns. A column that's read can't be there twice, under any of its spellings, even an
  empty `same_as`.
- A row whose cells hold only tabs, or spaces of any kind, is empty and is skipped, whatever its
  width. One that also has zero-width characters or quoted line breaks is skipped only if it's as
  wide as the header, or above it.
- `no color` and `no colour` mean `none`. Codes such as `0`, `NA` and `transparent` are refused.
- Letters of any script are accepted. Accents count, and `07` and `7` are different symbols.
- `a` and `A` are one symbol, so a study that compares the two cases needs two registries. `I` is
  always the capital of `i`, and `ı` and `İ` are symbols of their own, so a Turkish study has to
  keep to one case.
- Rows with the same volunteer, session, symbol and trial are one trial, and a blank gives way to
  an answer, of a color or none. The spare rows count as copies in the `duplicate_rows` note. A
  trial with two different answers is left out, and counts only in `conflicting_trials`.
- A copied session's only note is `copied_session`. It names the first kept session, by label, that
  has all of the copy's rows with a color. Rows are compared before conflicting trials are left out.
- The `shared_trials` note comes after `conflicting_trials` and before `blank_trials`. Rows that
  conflict count toward it, and so do answers of no color.
- A retest that's all no color is set aside, and contradicts nothing.
- A retest that's too short for a kind says nothing about that kind, even if it makes the volunteer
  `drifting` overall.
- The cutoff of 135 is from Rothen, Seth, Witzel and Ward (2013), and is for one session. It's used
  between sessions too, where it hasn't been validated.
- A symbol needs as many answers as `--min-picks`, of a color or none, across the scored sessions
  to appear in a volunteer's colors and in the totals. If its kind was scored, those are the
  sessions that were scored for that kind.
- The reason `mostly one color` is given only where it changed the class. Someone who also fails to
  beat chance is `indistinct` with no reason.
- Scores and `chance` are rounded to one decimal place before anything is compared.
- A number in any script's digits is of the kind `numbers`.
- A kind with too few symbols never has a `kind_differs` note, since it goes by the overall class.
- The `unshuffled` note means that more than half of a session's repeats came straight after the
  same symbol. The `narrow_palette` note means that a stable or consistent volunteer's colors for
  different symbols would pass the cutoff as if they were one symbol's. Neither changes a class.
  All notes but `kind_differs` are about whole sessions and the overall class.
- Volunteers are listed by id as text, and symbols as letters and then numbers. The order of the
  answers' rows and files makes no difference.
- In CSV output, a cell that a spreadsheet would run as a formula has a `'` put before it.
