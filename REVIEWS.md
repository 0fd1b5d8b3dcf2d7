# Reviews

## 2027-01-08, after linked ids (2a4cfba)
One bug, in reading the roster's header. None was found in scoring, linking or counting.

### What was tried
All of it was run on the built program.
- **Links:** cycles, chains, contradictions and their lines, links that meet withdrawals and leading
  zeros, and one session under two ids. Sixty random registries with links, withdrawals and copies
  gave the same six reports as the same registries merged by hand. Their pairings matched Fisher's
  test and Benjamini-Hochberg worked in exact fractions.
- **Files:** byte-order marks, CR LF, UTF-16, other separators, ditto marks, odd headers and ids,
  and files that were empty, cut short, joined, swapped, named twice, linked or piped in. Also a
  full disk, and extreme options.
- **Names:** every gray, 3,600 colors around the wheel, and some common named ones.
- **Size:** a million answers (2 s), one volunteer with 3,650 sessions (4 s), 10,000 different
  numbers (4 s) and one session of 100,000 trials (7 s).

### Bug: an invisible character in the `same_as` heading drops every link, with no warning
**Input.** A roster whose third heading looks like `same_as`, but was pasted with a zero-width
space. It links `v02` to `v01`, who has withdrawn:

    { printf 'volunteer,status,same_as\342\200\213\nv01,withdrawn,\nv02,active,v01\n'
      tail -n +4 example/roster.csv | sed 's/$/,/'; } > tmp/roster.csv
    tmp/main scores --roster tmp/roster.csv example/answers.csv

**Right answer.** Neither `v01` nor `v02` is listed, as happens without that character, or else the
roster is refused. A withdrawn volunteer appears nowhere (SPEC.md, and rule 5 of NOTES.md), and
nobody who looks at this roster can see a fault in it. NOTES.md doesn't promise that headings ignore
such characters, but the same one after `status` at least stops the run.

**What it did.** It exited with 0 and no message, and listed `v02` as `consistent`. `totals` counts
8 volunteers for A, where it should count 7. With `v01` active, the person is listed and counted
twice, and their retest is never compared. Links are also lost with U+200E after the heading, or
U+200B or U+FEFF before it.

### For the owner to decide
These follow README.md or NOTES.md, so they aren't counted as bugs. Each was seen, and could hurt a
user. The worst are first.
1. **A heading of `same as`, `same-as` or `SameAs` is ignored,** like any other column, with the
   same silent result as the bug above. Should a near miss be refused?
2. **A withdrawal that matches nobody is silent.** A new row that withdraws `1.23457E+11` or `7.0`,
   as a spreadsheet or a script may write them, leaves `123456789012` or `7` in the reports. Should
   it get a warning?
3. **One sitting that's exported twice can make someone `stable`,** with `between` 0.0 and no note.
   It takes one corrected color, exports that only overlap, or trials numbered from 0 in one and
   from 1 in the other. That now holds across linked ids too. Rule 6 says that a row exported twice
   never makes anyone look more consistent. Should a near copy get a note?
4. **Seven digits left black are counted,** if the letters are good. Twenty such volunteers give
   seven pairings with black, each with `q` below 0.0001, and no note. Ten black digits count too,
   if three of them have only two picks. Rule 12 reads as if a kind that's nearly one color never
   counts. Should it be left out even when it has too few symbols?
5. **Ids that differ only in case are one person.** Roster rows for `aB3x` and `Ab3X`, or `Weiß`
   and `Weiss`, merged two consistent people into one `inconsistent` one. That matters if ids are
   random tokens or names. Should two spellings on the roster get a warning?
6. **Linking a spare id that's marked `withdrawn` removes the person** from every report, with no
   message. This is the open question in NOTES.md.
7. **A `same_as` cell that lost its zeros can name someone else.** With `007` and `7` both active,
   a link meant for `007` but saved as `7` made volunteer `7` `drifting`. Should such a link be
   refused, as such a withdrawal is?
8. **Setting a copy aside can lose good answers.** If a combined export has two sittings under one
   label, with the same order of trials, the clean session is dropped as its copy. Its own trials
   then all conflict, and the volunteer is unscorable. The notes do show that. A copy's extra
   answers of no color are lost too, and no note says so.
9. **A retest that disagrees may leave the totals as they were.** Answering no color throughout
   leaves the volunteer `consistent`. Leaving every digit black leaves their numbers `consistent`,
   though they're `drifting` overall. Both get a note. The owner has already settled the like case
   of a short retest.
10. **A few dull colors have doubtful names.** The gray-blue `#99aacc` is purple, and the mustard
    `#997a00` is green.
