# Notes

## Open questions
SPEC.md is a short brief, so these were decided here. A researcher should confirm them.

- **How is a withdrawal recorded?** In a roster that every command requires, so that it can't be
  forgotten. Answers from someone who isn't on the roster stop the run.
- **What is consistent?** A score below 135 in CIELUV, after Rothen, Seth, Witzel and Ward (2013).
  That cutoff is for one session. It's used between sessions too, where it hasn't been validated.
- **How few symbols are too few?** Fewer than 8 in every session. That still lets in someone who
  has colors only for most of the digits.
- **What is nearly one color?** Four picks in five that have the same name, or are close together.
- **Who counts in registry totals?** Only consistent and stable volunteers, since the other
  volunteers' picks aren't evidence of a lasting pairing.
- **Are `a` and `A` one symbol?** Yes. A study that compares the two cases needs two registries.

## Rules that must always hold
1. An answer of no color is never scored as black, or as any other color.
2. Someone who picks nearly one color for everything is marked unscorable.
3. Someone who completes too few symbols is marked unscorable.
4. Each volunteer counts once per symbol in registry totals, however often they took the test.
5. A withdrawn volunteer appears nowhere: not in a row, a total, a note or an error message.
6. A row that was exported twice never makes anyone look more consistent.
7. A pairing is reported only if it's commoner than chance would suggest.
