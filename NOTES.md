# Notes

## Open questions
- **Should random grays be unscorable?** Nearly one color means four picks in five that have the
  same name, or are close together. So someone who picks grays at random, from black to white, can
  be `consistent` and count in the totals, with a `narrow_palette` note. That note could make them
  unscorable instead.
- **Should exports that only overlap count once?** A copy needs all of its colors in one other
  session. So two partial exports under different labels both count if each has a color that the
  other lacks and the whole session isn't given. So does an export in which a color was corrected.
  Either can make someone `stable`, but neither can be told from a real retest with fixed swatches.
- **Should the fuller of two copies be kept?** The first label is, even if only the other has some
  answers of no color. Those are then lost, along with any conflict that they made, which can change
  a color, a total or a score. The session with more answers could be kept instead.

## Rules that must always hold
1. An answer of no color is never scored as black, or as any other color.
2. Someone who picks nearly one color for everything is marked unscorable.
3. Someone who completes too few symbols is marked unscorable.
4. Each volunteer counts once per symbol in registry totals, however often they took the test.
5. A withdrawn volunteer appears nowhere: not in a row, a total, a note or an error message.
6. A row that was exported twice never makes anyone look more consistent.
7. A pairing is reported only if it's commoner than chance would suggest.
8. Nobody is listed whose numeric id was withdrawn with more or fewer leading zeros.
9. Adding a blank row for a trial never changes a class, a score, a color or a total.
10. A session that's exported again, whole or in part, under any label, never counts as a retest.

## Other rules
- Every command requires the roster, so that a withdrawal can't be forgotten. Answers from someone
  who isn't on it stop the run. A withdrawal that matches nobody doesn't, since that volunteer's
  rows may have been erased.
- Volunteer ids, session labels, headers and the words in cells ignore case and surrounding spaces.
  Ids, session labels and symbols also ignore invisible characters, such as a zero-width space, and
  any run of spaces of any kind is one space. An id is printed as it's first spelled on the roster,
  and a session label in lower case.
- An id on the roster, or a session label, is refused if it has a control character or a mark that
  changes the direction of text.
- If the roster lists someone twice, a withdrawal wins. An active volunteer with no rows is
  unscorable.
- Leading zeros are checked once the whole roster is read, so any bad row is reported first. The
  error gives the line of the first withdrawal that clashes, and neither id.
- A quoted cell may have several lines, but a file is refused if one joins lines that could each be
  a row, or joins such a line to the header. On the roster that's a line of several cells with a
  status among them. In the answers it's a full-width line with a color, `none` or an empty cell.
- An option that takes a value is refused if it's given twice, so a second roster can't replace
  the first.
- The first bad row stops the run, with nothing printed but its file, line and fault. Its cells
  aren't quoted. A withdrawn volunteer's row only has to be valid CSV.
- Cells may be separated by commas, semicolons, tabs or bars: the first of those that gives the
  header its columns. A column that's read can't be there twice. Empty rows are skipped.
- `no color` and `no colour` mean `none`. Codes such as `0`, `NA` and `transparent` are refused.
- Letters of any script are accepted. Accents count, and `07` and `7` are different symbols.
- `a` and `A` are one symbol, so a study that compares the two cases needs two registries. `I` is
  always the capital of `i`, and `ı` and `İ` are symbols of their own, so a Turkish study has to
  keep to one case.
- Rows with the same volunteer, session, symbol and trial are one trial, and a blank gives way to
  an answer, of a color or none. The spare rows count as copies in the `duplicate_rows` note. A
  trial with two different answers is left out, and counts only in `conflicting_trials`.
- A copied session's only note is `copied_session`. It names the first kept session, by label, that
  has all of the copy's rows with a color. Rows are compared before conflicting trials are left out.
- Two symbols with the same trial number both count, with no note.
- A retest that's all no color is set aside, and contradicts nothing.
- The cutoff of 135 is from Rothen, Seth, Witzel and Ward (2013), and is for one session. It's used
  between sessions too, where it hasn't been validated.
- A symbol needs as many answers as `--min-picks`, of a color or none, across the scored sessions
  to appear in a volunteer's colors and in the totals.
- Scores are rounded to one decimal place before they're compared with the cutoff.
- The `unshuffled` note means that more than half of a session's repeats came straight after the
  same symbol. The `narrow_palette` note means that a stable or consistent volunteer's colors for
  different symbols would pass the cutoff as if they were one symbol's. Neither changes a class.
- Volunteers are listed by id as text, and symbols as letters and then numbers. The order of the
  answers' rows and files makes no difference.
- In CSV output, a cell that a spreadsheet would run as a formula has a `'` put before it.
