# Reviews

## 2027-01-08, a second look (67b26aa)
One small bug, which stops a run and gives no wrong answer. The first two questions for the owner
matter more. The bug and the questions of the review below are still open.

### What was tried
All of it was run on the built program, mostly where the review below hadn't looked.
- **Pairings:** simulated registries of 270 to 6,000 volunteers, with known pairings and with none.
  The four that had none listed none.
- **Sessions:** two sittings under one label, one sitting twice under one label, a changed retest
  after many that agree, unshuffled orders, and guessers who leave most symbols black.
- **Text and options:** 28 odd symbols, direction marks in ids, empty and ragged rows, bare CRs, a
  roster on each side of the command, odd option values, a file name that isn't UTF-8, and a closed
  standard output.
- **Names:** 140,608 colors from across sRGB, with the edges of each name looked at as swatches.
- **Size:** 30,000 files (3 s), 3,000 sessions of one volunteer with fixed swatches (2 s), and the
  two slow cases in question 8.

### Bug: an empty row stops the run, unless it's as wide as the header
**Input.** A roster that ends with a line holding one space, as a file edited by hand may:

    { cat example/roster.csv; echo ' '; } > tmp/roster.csv
    tmp/main scores --roster tmp/roster.csv example/answers.csv

**Right answer.** The example's usual report, since NOTES.md says that empty rows are skipped. The
same line is skipped above the header, and so is a row of spaces that has the header's width.

**What it did.** It printed no report and exited with 1, saying `line 16: a row has a different
number of cells than the header`, of a line that looks empty. The answers are refused in the same
way for a line of spaces, a tab, `,,` or `,,,,,,`.

### For the owner to decide
The documents allow these or leave them open, so they aren't counted as bugs. Each was seen, and
could hurt a user. The worst are first.
1. **A few real pairings can fill `pairings` with empty ones.** Take 630 volunteers who all see 0 as
   white and 1 as black, and who split exactly evenly among the other nine colors for each of 2 to
   9. It lists 74 pairings: the two real ones, and every one of those digits with every one of those
   colors, such as `2 red`, 70 against 56.0 expected, `q` 0.0381. With 36 symbols, ten real pairings
   of 30 to 60 percent and 6,000 volunteers, 148 of the 158 rows were for symbols whose colors were
   drawn at random. That follows README.md's `expected`, since real pairings lower the other colors'
   shares. The margin of a tenth was added to stop this (08738e7), and isn't enough. Should the
   baseline change, or README.md warn of it?
2. **A retest under the first session's label is merged into it,** as when each export calls its
   session `1`. Of 100 volunteers who changed half of their letters' colors, 99 were `drifting` with
   labels `1` and `2`. With both labeled `1`, 97 were `consistent`, and so counted. Most got a note
   of a few conflicting trials, but none says that two sittings were joined. NOTES.md lets two
   symbols share a trial number with no note. Should that get a note, or be refused?
3. **A sitting that's there twice under one label, with new trial numbers, lowers `within` by a
   fifth.** Of 100 borderline volunteers, 18 were `consistent` from one export and 96 from both,
   with no note. Question 3 below has the same exports under two labels.
4. **Guessers who leave most symbols black are `consistent`.** Of 200 who left 20 letters black and
   guessed the other 6 on every trial, 152 were, and their votes counted. Their only note is
   `narrow_palette`. Of 200 who left every letter black and guessed the digits, 152 were too, though
   those gave no pairings. Should `scores` call someone consistent when neither kind is?
5. **Many earlier sessions hide a changed retest.** After eight sessions that agree, a ninth in
   which every color has changed leaves the volunteer `stable`, with `between` 111.1 and no note.
6. **Two unshuffled orders get no note:** A B C, A B C, A B C, and A A A, B B B where `trial` counts
   each symbol's repeats as 1, 2, 3. The spec expects a shuffled order.
7. **An error can name a withdrawn volunteer through the file's name.** With a file for each
   volunteer, a `v08.csv` that's cut short in mid-row stops the run and is named, though `v08` has
   withdrawn. Rule 5 says that no error message shows them, but the message has to give the file.
8. **Two unlikely shapes of a million answers take minutes.** If 33,000 volunteers each get ten
   random numbers, `totals` takes 24 s for numbers below 10,000 and 185 s below 100,000, where
   `colors` takes 4 s. And `scores` takes 136 s for 30,000 full sessions under one id.
9. **Some digits are split off.** Full-width `３` and `3` get separate rows in `totals`, and the
   numerals `一` to `十` are judged as letters.
10. **More doubtful names,** to add to question 10 below. The violet `#5500d2` is blue, the steel
    blue `#558296` is gray, and the sage `#bec8a5` and the mauve `#a05f78` are brown.

## 2027-01-08, after linked ids (2a4cfba)
One bug, in reading the roster's header. None was found in scoring, linking or counting.

### What was tried
All of it was run on the built program.
- **Links:** cycles, chains, contradictions and their lines, links that meet withdrawals and leading
  zeros, and one session under two ids. Sixty random registries with links, withdrawals and copies
  gave the same six reports as the same registries merged by hand. Their pairings matched Fisher's
  test and Benjamini-Hochberg worked in exact fractions.
- **Files:** byte-order marks, CR LF, UTF-16, other separators, ditto marks, odd headers and ids,
  and files that were empty, cut short, joined, swapped, named twice, linked or piped in. Also a
  full disk, and extreme options.
- **Names:** every gray, 3,600 colors around the wheel, and some common named ones.
- **Size:** a million answers (2 s), one volunteer with 3,650 sessions (4 s), 10,000 different
  numbers (4 s) and one session of 100,000 trials (7 s).

### Bug: an invisible character in the `same_as` heading drops every link, with no warning
**Input.** A roster whose third heading looks like `same_as`, but was pasted with a zero-width
space. It links `v02` to `v01`, who has withdrawn:

    { printf 'volunteer,status,same_as\342\200\213\nv01,withdrawn,\nv02,active,v01\n'
      tail -n +4 example/roster.csv | sed 's/$/,/'; } > tmp/roster.csv
    tmp/main scores --roster tmp/roster.csv example/answers.csv

**Right answer.** Neither `v01` nor `v02` is listed, as happens without that character, or else the
roster is refused. A withdrawn volunteer appears nowhere (SPEC.md, and rule 5 of NOTES.md), and
nobody who looks at this roster can see a fault in it. NOTES.md doesn't promise that headings ignore
such characters, but the same one after `status` at least stops the run.

**What it did.** It exited with 0 and no message, and listed `v02` as `consistent`. `totals` counts
8 volunteers for A, where it should count 7. With `v01` active, the person is listed and counted
twice, and their retest is never compared. Links are also lost with U+200E after the heading, or
U+200B or U+FEFF before it.

### For the owner to decide
These follow README.md or NOTES.md, so they aren't counted as bugs. Each was seen, and could hurt a
user. The worst are first.
1. **A heading of `same as`, `same-as` or `SameAs` is ignored,** like any other column, with the
   same silent result as the bug above. Should a near miss be refused?
2. **A withdrawal that matches nobody is silent.** A new row that withdraws `1.23457E+11` or `7.0`,
   as a spreadsheet or a script may write them, leaves `123456789012` or `7` in the reports. Should
   it get a warning?
3. **One sitting that's exported twice can make someone `stable`,** with `between` 0.0 and no note.
   It takes one corrected color, exports that only overlap, or trials numbered from 0 in one and
   from 1 in the other. That now holds across linked ids too. Rule 6 says that a row exported twice
   never makes anyone look more consistent. Should a near copy get a note?
4. **Seven digits left black are counted,** if the letters are good. Twenty such volunteers give
   seven pairings with black, each with `q` below 0.0001, and no note. Ten black digits count too,
   if three of them have only two picks. Rule 12 reads as if a kind that's nearly one color never
   counts. Should it be left out even when it has too few symbols?
5. **Ids that differ only in case are one person.** Roster rows for `aB3x` and `Ab3X`, or `Weiß`
   and `Weiss`, merged two consistent people into one `inconsistent` one. That matters if ids are
   random tokens or names. Should two spellings on the roster get a warning?
6. **Linking a spare id that's marked `withdrawn` removes the person** from every report, with no
   message. This is the open question in NOTES.md.
7. **A `same_as` cell that lost its zeros can name someone else.** With `007` and `7` both active,
   a link meant for `007` but saved as `7` made volunteer `7` `drifting`. Should such a link be
   refused, as such a withdrawal is?
8. **Setting a copy aside can lose good answers.** If a combined export has two sittings under one
   label, with the same order of trials, the clean session is dropped as its copy. Its own trials
   then all conflict, and the volunteer is unscorable. The notes do show that. A copy's extra
   answers of no color are lost too, and no note says so.
9. **A retest that disagrees may leave the totals as they were.** Answering no color throughout
   leaves the volunteer `consistent`. Leaving every digit black leaves their numbers `consistent`,
   though they're `drifting` overall. Both get a note. The owner has already settled the like case
   of a short retest.
10. **A few dull colors have doubtful names.** The gray-blue `#99aacc` is purple, and the mustard
    `#997a00` is green.
