# Notes

## Open questions
SPEC.md is a short brief, so these were decided here. A researcher should confirm them.

- **How is a withdrawal recorded?** In a roster that every command requires, so that it can't be
  forgotten. Answers from someone who isn't on the roster stop the run.
- **Should a withdrawal that matches nothing stop the run?** It doesn't, since that volunteer's rows
  may have been erased. So if `007` is active and a new row withdraws `7`, `007` is still listed.
  Changing the status in the volunteer's own row avoids that.
- **What is consistent?** A score below 135 in CIELUV, after Rothen, Seth, Witzel and Ward (2013).
  That cutoff is for one session. It's used between sessions too, where it hasn't been validated.
- **How few symbols are too few?** Fewer than 8 in every session. That still lets in someone who
  has colors only for most of the digits.
- **What is nearly one color?** Four picks in five that have the same name, or are close together.
  So someone who picks grays at random, from black to white, can be `consistent` and count in the
  totals, with a `narrow_palette` note. That note could make them unscorable instead.
- **Does a retest of no color contradict a first session of colors?** No. It's set aside, so the
  volunteer stays `consistent` and their colors count. They could be called `drifting` instead.
- **Who counts in registry totals?** Only consistent and stable volunteers, since the other
  volunteers' picks aren't evidence of a lasting pairing.
- **What is chance?** A color's share across all symbols in this registry. Leads of under a tenth
  aren't reported, even where a large registry makes them significant.
- **When is a row a repeat?** Only when its volunteer, session, symbol and trial all match. So a
  session that's exported again under another label counts as a retest, and can make someone
  `stable`, even if the labels are `1` and `01`. Sessions that match in every pick could count as
  one instead, but with a fixed set of swatches a real retest can match too. Two symbols with the
  same trial number both count, with no note.
- **Which of two rows for a trial is right?** If they differ, even by one being blank, the trial is
  left out with a note. That can move a score either way, and make an inconsistent volunteer
  `consistent`. The run could be refused instead.
- **Are `a` and `A` one symbol?** Yes. A study that compares the two cases needs two registries.
  `I` is always the capital of `i`, and `ı` and `İ` are symbols of their own, so a Turkish study has
  to keep to one case.

## Rules that must always hold
1. An answer of no color is never scored as black, or as any other color.
2. Someone who picks nearly one color for everything is marked unscorable.
3. Someone who completes too few symbols is marked unscorable.
4. Each volunteer counts once per symbol in registry totals, however often they took the test.
5. A withdrawn volunteer appears nowhere: not in a row, a total, a note or an error message.
6. A row that was exported twice never makes anyone look more consistent.
7. A pairing is reported only if it's commoner than chance would suggest.

## Other rules
- Volunteer ids, session labels, headers and the words in cells ignore case and surrounding spaces.
  Ids, session labels and symbols also ignore invisible characters, such as a zero-width space, and
  any run of spaces of any kind is one space. An id is printed as it's first spelled on the roster,
  and a session label in lower case.
- An id on the roster, or a session label, is refused if it has a control character or a mark that
  changes the direction of text.
- If the roster lists someone twice, a withdrawal wins. An active volunteer with no rows is
  unscorable.
- A quoted cell may have several lines, but a file is refused if one joins lines that could each be
  a row, or joins such a line to the header. On the roster that's a line of several cells with a
  status among them. In the answers it's a full-width line with a color, `none` or an empty cell.
- An option that takes a value is refused if it's given twice, so a second roster can't replace
  the first.
- The first bad row stops the run, with nothing printed but its file, line and fault. Its cells
  aren't quoted. A withdrawn volunteer's row only has to be valid CSV.
- Cells may be separated by commas, semicolons, tabs or bars: the first of those that gives the
  header its columns. A column that's read can't be there twice. Empty rows are skipped.
- `no color` and `no colour` mean `none`. Codes such as `0`, `NA` and `transparent` are refused.
- Letters of any script are accepted. Accents count, and `07` and `7` are different symbols.
- Rows with the same volunteer, session, symbol and trial are one trial. If their colors differ,
  the trial is left out. Both cases get a note.
- A symbol needs as many answers as `--min-picks`, of a color or none, across the scored sessions
  to appear in a volunteer's colors and in the totals.
- Scores are rounded to one decimal place before they're compared with the cutoff.
- The `unshuffled` note means that more than half of a session's repeats came straight after the
  same symbol. The `narrow_palette` note means that a stable or consistent volunteer's colors for
  different symbols would pass the cutoff as if they were one symbol's. Neither changes a class.
- Volunteers are listed by id as text, and symbols as letters and then numbers. The order of the
  answers' rows and files makes no difference.
- In CSV output, a cell that a spreadsheet would run as a formula has a `'` put before it.
