# Notes

## Rules that must always hold
1. Every block on the page is read exactly once, however crooked the page is and whatever is decided.
2. A headline is always read before its body. Text that's directly under several is the body of the one
   that it goes with. Decided text is the body of its own article, whatever headline it's under.
3. An article never continues across a story boundary, whether it's given whole or in pieces, however
   crooked the page is and whatever is decided.
4. An undecided block is flagged for review, with the other article as a candidate, in each of these cases:
   - It has equally good claims from the headlines of two articles.
   - It's text that starts beside another article's headline.
   - It's text that runs over, and a different story is level with its top, with no boundary between, however
     the text is cut into blocks.
5. An article's opening lines come before its other text. That other text doesn't jump between columns:
   each is read down to where its gutter ends, before the next. A picture never ends a gutter, and nor does a
   plain divider over or under it, for the gutters that the picture spans. A wider divider does end the others.
6. The order in which blocks, dividers and decisions are listed makes no difference, and an empty list of
   decisions is the same as none.
7. On a page that's up to two degrees crooked, each column is read to its foot before the next, and
   stays with its own story. The turn alone raises no flag, and a real doubt stays flagged.
8. A block is flagged as overlapping exactly when it's body text that overlaps other body text.
9. Every decision is obeyed, or the run is refused. None is silently dropped.
10. A decided block is never flagged over who owns it, and no undecided block's own doubt is hidden.
11. A loose block is still flagged after it has joined a story. On a page with none, `--join-loose` changes nothing.

README.md's limits give the few pages that are known to break rules 7 and 8.

## Other rules

### Columns and gutters
- Pages are read from left to right.
- Two blocks share a row, as they do a column, if they overlap by at least a tenth of the shorter. Columns that
  overlap that much are read as one there, whether or not they're flagged.
- A block isn't directly under another if text in its column comes between them, across most of the width that
  they share.
- A gutter ends where text or a horizontal divider spans both its columns. All that's above is read before what's
  below. A plain divider never ends an article.
- In rule 5, a divider is over or under a picture if no headline or body text is between them. Text that wraps
  around the picture isn't between. For owners, flags and the order of the articles, that divider does end the gutter.
- If blocks step sideways so that a column would have to be read both before and after another, the leftmost
  column that's waiting goes first.

### Articles and headlines
- Articles come in their headlines' order, down each column and then across. Those with no headline come last,
  and have no opening lines.
- An article's width runs from its leftmost block to its rightmost, of any kind. A block is within it if they'd
  share a column.
- A headline that's directly under one other, by no more than the taller one's height, is a subheading of the same
  article. Headlines side by side under a banner, one with the banner's text on its left, and any headline under
  body text, start articles of their own, with no flag.
- A short headline's white space takes in the blocks that open its story, gutter by gutter, as far as a boundary,
  an empty column, another headline or anything level with it. Those blocks are level with the first one under the
  headline, or start less than their own width below it. A subheading's also stops at a headline that's beside its
  main one.

### Claims
- Claims rank by kind: directly under a headline, then under the white space beside a short headline, then under
  an article's text. Claims of one kind go by the width shared, and then by nearness.
- Text that ends above a headline has no claim on a block that's directly under that headline.
- If boundaries keep text out of the articles of all the headlines directly over it, no earlier article has a
  claim on it. It may join a later one, and otherwise it's flagged as cut off.
- A block that follows on from one flagged as a tie or a rival inherits its claimants, so it's flagged too. It
  doesn't inherit one that a boundary keeps it out of.

### Text that runs over
- Text that nothing above claims, at the head of a column, continues the story at the foot of the column before.
  A short last line counts as being as wide as its column.
- A story doesn't run over if a boundary is in the gutter or closes it, past a column that's empty or all picture,
  or into the middle of a column, as under a boxed story. The text there starts an article with no headline.
- The highest story that's beside the text's first block is a rival.
- So is a story that's level with the text's top, though its claim never wins. It's level if, at that height, the
  column before holds its text, a picture or caption of its own, the white space beside its short headline, or a
  space between two of its blocks. It may start up to a tenth of the column's width lower. An article with no
  headline counts too.

### Text beside a headline
- Text that's right under its own headline doesn't start beside the headline next door. It may if a picture comes
  between, or if the headline over it is over the other one too.
- A short headline counts with its white space, and a space is an empty column if the text's own column would fit
  in it. The next column may start beside the headline even if this one's text is decided.
- The text is flagged even if a boundary under the headline would keep it out of the article. The headline's claim
  never wins, even if the others are barred.

### Pictures and captions
- A picture that's neither directly under a headline nor set into a story's text can also be claimed by a headline
  level with its top, or by the one under it, if that's as near as the story above. A short headline counts with
  its white space. A picture that nothing claims goes with the text beside it.
- An article's pictures go by rows, and then from the left. A row is of its own pictures, all level with each other.
- A caption goes with the picture over it, unless the one under it is nearer, or else with one beside it. With no
  picture it stays in its column's story, after the text.
- Among a picture's captions, one that spans their columns is read after those above it, and before those below.
  One that's above all the others, and shares a row with none, comes first. A second such line doesn't. Captions
  under one that has no picture are ordered as a picture's are.

### Story boundaries
- An L-shaped story stays whole if the boxed one is in a lower corner. The far leg of a U-shaped story stays out
  of it, and is flagged as cut off.
- Two pieces of boundary are in line if a straight strip three pixels wide holds both. It may slope. The whole
  line is straight, but if the pieces bend round a block's middle, the piece there still counts as a boundary too.
- A block or a divider passes through a gap if it's on both sides of the line there. A divider that crosses at the
  very end of a piece counts. One that ends in the gap, or lies along it, doesn't.

### Crooked pages
- A turn is shown if undoing it lines up at least two pairs of blocks, beyond what chance would, and doesn't spoil
  rows, columns or sizes that match as given. It's also shown if text overlaps text as given, and none does once
  it's undone. A turn of more than 2.4 degrees has to be shown both ways.
- On a straightened page, edges about a pixel apart are in line, and widths or spaces within two pixels are equal.
  Pieces of boundary may be a pixel further out of line and two further apart, and what passes through their gap
  has to do so by more than two pixels.

### Decisions
- A field of a decision can't be null.
- A `with` may name a subheading, and then means the article that the subheading is in.
- A subheading follows a decided headline, unless a boundary divides it from an undecided headline of the new
  article. Of two such subheadings, the one that's read first stays.
- If a boundary divides an undecided subheading from a decided block of its article, the decisions are refused.
  It's only kept out if the decided block is the headline that it's stacked under.
- A subheading that has `with` is still one if it names a headline that it's stacked under. Otherwise it ends the
  story of the headline over it.
- A headline that's directly under two others isn't a subheading, even if they're decided to be one.
- Text doesn't follow a decided picture or caption, though one can make its article a rival.

### Loose text
- A subheading, or a decided headline, counts as a headline before a loose block.
- Text that's flagged as cut off is loose too, and may join a story that it isn't cut off from. If joining other
  text frees it to follow that, it goes by its claims. It's still flagged: as having no headline, if no other
  reason fits.
- A loose block stays out of a story even if a boundary only divides it from a picture, or later text, that the
  story has without the option, since joining would push that out. A boundary that isn't alongside both, such as a
  stub in the gutter, doesn't keep it out.
- Text is judged in reading order, with the earlier guesses made. If a boundary keeps text from following a loose
  block into its story, it's cut off, and so is loose itself. Text that does follow is part of the story, and keeps
  out any later block that a boundary divides from it.
