# Notes

## Open questions
- **When does an article continue "across" a divider that stops partway?** We take the strict
  reading: two blocks are never in one article if a story boundary runs alongside both and they're on
  opposite sides of it. An L-shaped story around a boxed one stays whole. A U-shaped story loses the
  leg beyond the box, which is flagged as cut off. Should that leg be allowed to join?
- **Where is a picture read?** A sentence often runs on past a picture, so we put an article's
  pictures and captions after its text.
- **Are all the papers read from left to right?** We assume so.

## Rules that must always hold
1. Every block on the page is read exactly once.
2. A headline is always read before its body.
3. An article never continues across a divider marked as a story boundary.
4. A block with equally good claims from two headlines is flagged for review.
5. The text doesn't jump between columns: each is read to its foot, past any picture, before the next.
6. The order in which the scanner lists blocks and dividers makes no difference.
