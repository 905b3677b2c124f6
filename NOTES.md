# Notes

## Open questions about the spec
- **What does an export look like?** SPEC.md names no format, so the program reads a JSON one of its
  own, with one issue in a file. It holds position and type style, and never a box's purpose.
- **What if a notice prints no cue word,** as in a bare "Continued on page 4"? Then the cue or
  headline over the continuation has to share a word with the story's headline. If the continuation
  prints none either, the two page numbers decide. There must still be a single candidate.
- **Is a story whose continuation can't be joined a "whole article"?** It's written, but it's marked
  as incomplete for its readers and in the report.

## Rules that must always hold
1. Nothing goes missing or appears twice: every box is in one article, or in the report with a reason.
2. No story gets another story's ending: a continuation is joined only when a single candidate fits
   its page and cue word.
3. A caption is never separated from its photograph.
4. Repairing a broken word never changes what was written. It only takes out a hyphen, and only to
   make a word that's in my list.
5. A pull quote is only removed if its article already says the same words.
6. No file of mine is ever overwritten or removed.
