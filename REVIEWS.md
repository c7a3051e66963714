# Reviews

## 2027-01-08, at 6bf1882

I tried about 70 layouts by hand, and over 150,000 generated pages: typeset ones with known stories,
straight and turned, sparse ones of tall columns, and jumbles, which were also shuffled and run with
decisions and `--join-loose`. I also tried bad JSON, odd ids and command lines, pages of 10,000 blocks, and
4,375 dividers. Nothing crashed or took over a second or so, and the input's order never mattered. On 50,000
straight typeset pages, no block went to the wrong story without a flag. There are two bugs, and each drops
a flag.

### Bug 1: text runs over from a lower story with no flag, though another story's picture is level with it

    {"blocks": [
      {"id": "A",     "kind": "headline", "x": 0,   "y": 0,   "width": 300, "height": 60},
      {"id": "a-1",   "kind": "body",     "x": 0,   "y": 70,  "width": 300, "height": 300},
      {"id": "photo", "kind": "picture",  "x": 320, "y": 0,   "width": 300, "height": 370},
      {"id": "B",     "kind": "headline", "x": 0,   "y": 420, "width": 620, "height": 60},
      {"id": "b-1",   "kind": "body",     "x": 0,   "y": 490, "width": 300, "height": 300},
      {"id": "b-2",   "kind": "body",     "x": 320, "y": 490, "width": 300, "height": 300},
      {"id": "more",  "kind": "body",     "x": 640, "y": 0,   "width": 300, "height": 790}]}

- **Right:** `more` is flagged `rival`, with articles 1 and 2 as candidates. It starts beside A's picture,
  420 pixels above B. NOTES.md says of text that runs over: "A different story that's level with the
  text's top is a rival, even if only its picture is."
- **Seen:** the articles are `A a-1 photo` and `B b-1 b-2 more`, with nothing to review. So what may well
  be the rest of A is read as the end of B, and nobody is asked to check.
- It's the same with `--join-loose`, with `photo` decided to go with A, and with a picture that's on top
  of its headline. The flag does appear if `photo` is body text, or is under A.

### Bug 2: a straight page with overlapping columns has no `overlap` flag

    {"blocks": [
      {"id": "A",     "kind": "headline", "x": 0,   "y": 0,  "width": 560, "height": 60},
      {"id": "left",  "kind": "body",     "x": 0,   "y": 80, "width": 380, "height": 3000},
      {"id": "right", "kind": "body",     "x": 320, "y": 80, "width": 300, "height": 1000}]}

- **Right:** `left` and `right` are flagged `overlap`, by rule 8 and the README's table. They share a fifth
  of `right`'s width and all its height. The page is straight: the columns' tops are exactly level, and `A`
  and `left` start at the same x.
- **Seen:** `A left right`, with nothing to review. Both are flagged if `A` is 620 wide, or `left` is 1,000 tall.
- The page is taken for a crooked one. NOTES.md does count a vanishing overlap as showing a turn, and the
  README warns of wrong angles on pages of few blocks, but neither says that a straight page can lose a flag.
- On straight pages of a headline and 2 to 8 full columns, one of which spills over, the flags were lost on
  2 of 4,000 with exact edges, 46 with edges up to 2 pixels out, and 85 with up to 5. Some had 8 columns.
  On 12,000 typeset pages it happened 4 times, each with 7 blocks or fewer.

### Gaps for the owner to decide

The README or NOTES.md allows each of these, but each could hurt a listener. A block is written as
`id x y width height`, and its first letter gives its kind. The first eight raise no flag.

1. **Text that starts level with its headline is read in the story above,** even under a plain rule across
   both: `hA 0 0 620 60; b1 0 70 300 300; b2 320 70 300 300; hB 0 400 300 60; b3 0 470 300 400;
   b4 320 400 300 470`, with a plain divider from (0, 385) to (620, 385), puts `b4` in A. So does text under
   a picture that's level with `hB`.
2. **Plain rules over and under a picture that spans two columns make the text jump:** top left, top right,
   bottom left, bottom right. Without them, each column is read to its foot.
3. **A headline inside a story splits it.** `h 0 0 620 60; b1 0 70 300 300; hx 0 380 300 20; b2 0 410 300 300;
   b3 320 70 300 640` reads `b3` before `b2`. A subheading over the middle one of three columns takes that
   column out of its story too.
4. **A short line gets round a short boundary.** In `h 0 0 300 60; b1 0 70 300 300; b2 0 430 90 20`, with a
   boundary from (120, 410) to (180, 410), `b2` stays in the story that the boundary ends.
5. **Closing lines under two columns join,** so one story runs over into the other: `h 0 0 300 40;
   b1 0 50 300 300; b2 320 0 300 350`, with a boundary under each column at y = 360, is one article.
6. **Two pixels move a caption.** One that's 12 under its picture and 10 over the next goes with the next,
   even if that has its own.
7. **A centered byline that's a little taller than its headline** is read after the first column.
8. **A turn can drop a flag near a threshold.** Of 10,000 typeset pages, 8 lost all their flags when turned,
   and a block changed story. In the 7 that I looked at, it was a picture, and a pixel's nudge did the same.
9. **A crooked page of a few tall columns can be read right to left,** flagged only as `overlap`:
   `h 410 397 352 73; b1 413 478 407 5928; b2 625 470 406 5929`, which is turned by two degrees.
10. **`--join-loose` joins a story that a boundary under its foot has closed.** The block is flagged. Text
    that follows a guess can also push a story's own block out, which is flagged `cut_off`.
