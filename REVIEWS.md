# Reviews

Bugs 1, 3 and 4 and gap 2 have since been fixed. Gap 1 is now flagged, but for text under a picture that's level
with the headline. Bugs 2, 5 and 6 and the other gaps still stand.

## 2027-01-08, at 6bf1882

I tried about 70 layouts by hand, and over 150,000 generated pages: typeset ones with known stories,
straight and turned, sparse ones of tall columns, and jumbles, which were also shuffled and run with
decisions and `--join-loose`. I also tried bad JSON, odd ids and command lines, pages of 10,000 blocks, and
4,375 dividers. Nothing crashed or took over a second or so, and the input's order never mattered. On 50,000
straight typeset pages, no block went to the wrong story without a flag. There are two bugs, and each drops
a flag.

### Bug 1: text runs over from a lower story with no flag, though another story's picture is level with it

    {"blocks": [
      {"id": "A",     "kind": "headline", "x": 0,   "y": 0,   "width": 300, "height": 60},
      {"id": "a-1",   "kind": "body",     "x": 0,   "y": 70,  "width": 300, "height": 300},
      {"id": "photo", "kind": "picture",  "x": 320, "y": 0,   "width": 300, "height": 370},
      {"id": "B",     "kind": "headline", "x": 0,   "y": 420, "width": 620, "height": 60},
      {"id": "b-1",   "kind": "body",     "x": 0,   "y": 490, "width": 300, "height": 300},
      {"id": "b-2",   "kind": "body",     "x": 320, "y": 490, "width": 300, "height": 300},
      {"id": "more",  "kind": "body",     "x": 640, "y": 0,   "width": 300, "height": 790}]}

- **Right:** `more` is flagged `rival`, with articles 1 and 2 as candidates. It starts beside A's picture,
  420 pixels above B. NOTES.md says of text that runs over: "A different story that's level with the
  text's top is a rival, even if only its picture is."
- **Seen:** the articles are `A a-1 photo` and `B b-1 b-2 more`, with nothing to review. So what may well
  be the rest of A is read as the end of B, and nobody is asked to check.
- It's the same with `--join-loose`, with `photo` decided to go with A, and with a picture that's on top
  of its headline. The flag does appear if `photo` is body text, or is under A.

### Bug 2: a straight page with overlapping columns has no `overlap` flag

    {"blocks": [
      {"id": "A",     "kind": "headline", "x": 0,   "y": 0,  "width": 560, "height": 60},
      {"id": "left",  "kind": "body",     "x": 0,   "y": 80, "width": 380, "height": 3000},
      {"id": "right", "kind": "body",     "x": 320, "y": 80, "width": 300, "height": 1000}]}

- **Right:** `left` and `right` are flagged `overlap`, by rule 8 and the README's table. They share a fifth
  of `right`'s width and all its height. The page is straight: the columns' tops are exactly level, and `A`
  and `left` start at the same x.
- **Seen:** `A left right`, with nothing to review. Both are flagged if `A` is 620 wide, or `left` is 1,000 tall.
- The page is taken for a crooked one. NOTES.md does count a vanishing overlap as showing a turn, and the
  README warns of wrong angles on pages of few blocks, but neither says that a straight page can lose a flag.
- On straight pages of a headline and 2 to 8 full columns, one of which spills over, the flags were lost on
  2 of 4,000 with exact edges, 46 with edges up to 2 pixels out, and 85 with up to 5. Some had 8 columns.
  On 12,000 typeset pages it happened 4 times, each with 7 blocks or fewer.

### Gaps for the owner to decide

The README or NOTES.md allows each of these, but each could hurt a listener. A block is written as
`id x y width height`, and its first letter gives its kind. The first eight raise no flag.

1. **Text that starts level with its headline is read in the story above,** even under a plain rule across
   both: `hA 0 0 620 60; b1 0 70 300 300; b2 320 70 300 300; hB 0 400 300 60; b3 0 470 300 400;
   b4 320 400 300 470`, with a plain divider from (0, 385) to (620, 385), puts `b4` in A. So does text under
   a picture that's level with `hB`.
2. **Plain rules over and under a picture that spans two columns make the text jump:** top left, top right,
   bottom left, bottom right. Without them, each column is read to its foot.
3. **A headline inside a story splits it.** `h 0 0 620 60; b1 0 70 300 300; hx 0 380 300 20; b2 0 410 300 300;
   b3 320 70 300 640` reads `b3` before `b2`. A subheading over the middle one of three columns takes that
   column out of its story too.
4. **A short line gets round a short boundary.** In `h 0 0 300 60; b1 0 70 300 300; b2 0 430 90 20`, with a
   boundary from (120, 410) to (180, 410), `b2` stays in the story that the boundary ends.
5. **Closing lines under two columns join,** so one story runs over into the other: `h 0 0 300 40;
   b1 0 50 300 300; b2 320 0 300 350`, with a boundary under each column at y = 360, is one article.
6. **Two pixels move a caption.** One that's 12 under its picture and 10 over the next goes with the next,
   even if that has its own.
7. **A centered byline that's a little taller than its headline** is read after the first column.
8. **A turn can drop a flag near a threshold.** Of 10,000 typeset pages, 8 lost all their flags when turned,
   and a block changed story. In the 7 that I looked at, it was a picture, and a pixel's nudge did the same.
9. **A crooked page of a few tall columns can be read right to left,** flagged only as `overlap`:
   `h 410 397 352 73; b1 413 478 407 5928; b2 625 470 406 5929`, which is turned by two degrees.
10. **`--join-loose` joins a story that a boundary under its foot has closed.** The block is flagged. Text
    that follows a guess can also push a story's own block out, which is flagged `cut_off`.

## 2027-01-08, at 1e47038: a second look

The code is the same as above, so those bugs and gaps still stand. I looked at captions, pictures, decks,
decisions and files. I tried about 100 layouts by hand, and 12,000 typeset pages with known stories. Each of
those was also run with decisions that confirm its answer, with every block decided, with its boundaries in
pieces, and turned. None put a block in the wrong story without a flag as typeset, and no decision was refused
or disobeyed. The pieces or the turn changed about 35 of them. In those that I looked at, that
only reordered whole articles or affected flagged blocks. I also tried files cut short at every byte, doubled,
linked, piped and swapped, repeated fields, the program's own output as input, and a full disk. All were read
rightly or refused. Pages of classifieds, portraits, tables, dashed rules and 9,300 single words took 4 seconds
at most. None was a real scan. There are four more bugs, and none raises a flag on the block that's misread.

### Bug 3: run-over text loses its `rival` flag if its first paragraph is short

    {"blocks": [
      {"id": "A",      "kind": "headline", "x": 0,   "y": 0,   "width": 300, "height": 60},
      {"id": "a-1",    "kind": "body",     "x": 0,   "y": 70,  "width": 300, "height": 300},
      {"id": "a-2",    "kind": "body",     "x": 320, "y": 70,  "width": 300, "height": 300},
      {"id": "B",      "kind": "headline", "x": 0,   "y": 420, "width": 620, "height": 60},
      {"id": "b-1",    "kind": "body",     "x": 0,   "y": 490, "width": 300, "height": 300},
      {"id": "b-2",    "kind": "body",     "x": 320, "y": 490, "width": 300, "height": 300},
      {"id": "more-1", "kind": "body",     "x": 640, "y": 0,   "width": 300, "height": 60},
      {"id": "more-2", "kind": "body",     "x": 640, "y": 70,  "width": 300, "height": 720}]}

- **Right:** `more-1` and `more-2` are flagged `rival`, with articles 1 and 2 as candidates. They start level
  with A, next to its text, and 420 pixels above B. NOTES.md says: "A different story that's level with the
  text's top is a rival."
- **Seen:** `A a-1 a-2` and `B b-1 b-2 more-1 more-2`, with nothing to review. A whole column that may be the
  rest of A is read as the end of B.
- The flag appears if the scanner gives that column as one block, or if `A` is 340 wide. Unlike bug 1, this
  needs no picture. On 2,000 generated pages of this shape, splitting off the first paragraph lost it on 41.

### Bug 4: a caption that's set in two columns is read across them, or right to left

    {"blocks": [
      {"id": "A",       "kind": "headline", "x": 0,   "y": 0,   "width": 620, "height": 60},
      {"id": "photo",   "kind": "picture",  "x": 0,   "y": 70,  "width": 620, "height": 300},
      {"id": "left-1",  "kind": "caption",  "x": 0,   "y": 381, "width": 300, "height": 40},
      {"id": "left-2",  "kind": "caption",  "x": 0,   "y": 425, "width": 300, "height": 40},
      {"id": "right-1", "kind": "caption",  "x": 320, "y": 380, "width": 300, "height": 40},
      {"id": "right-2", "kind": "caption",  "x": 320, "y": 425, "width": 300, "height": 40}]}

- **Right:** `A photo left-1 left-2 right-1 right-2`. Text that jumps between columns is what SPEC.md sets out
  to prevent, and NOTES.md says that pages are read from left to right.
- **Seen:** `A photo right-1 left-1 left-2 right-2`, with nothing to review. With `left-1` at y = 380, it's
  `left-1 right-1 left-2 right-2`.
- With one block in each column, the right half is read first whenever it starts a pixel higher. That was so
  on 98 of 300 pages whose two tops were each up to a pixel out.

### Bug 5: a caption in two blocks, over its picture, stays in the story above

    {"blocks": [
      {"id": "A",      "kind": "headline", "x": 0, "y": 0,   "width": 300, "height": 60},
      {"id": "a-1",    "kind": "body",     "x": 0, "y": 70,  "width": 300, "height": 200},
      {"id": "note-1", "kind": "caption",  "x": 0, "y": 340, "width": 300, "height": 20},
      {"id": "note-2", "kind": "caption",  "x": 0, "y": 362, "width": 300, "height": 20},
      {"id": "photo",  "kind": "picture",  "x": 0, "y": 390, "width": 300, "height": 200},
      {"id": "B",      "kind": "headline", "x": 0, "y": 600, "width": 300, "height": 40},
      {"id": "b-1",    "kind": "body",     "x": 0, "y": 650, "width": 300, "height": 200}]}

- **Right:** `A a-1` and `B b-1 photo note-1 note-2`. The caption is 8 pixels over the page's only picture.
  NOTES.md says that a caption goes with the picture under it if that's nearer, and only stays in its column's
  story if it has no picture.
- **Seen:** `A a-1 note-1 note-2` and `B b-1 photo`. Only `photo` is flagged. A reviewer who answers with
  `{"block": "photo", "with": "B"}` gets nothing to review, and the caption is still in A, though the README
  says that it follows its picture.
- Given as one block, the caption goes with `photo`, and shares its flag.

### Bug 6: a caption that's beside its picture is read after the next picture

    {"blocks": [
      {"id": "A",       "kind": "headline", "x": 0,    "y": 0,  "width": 1200, "height": 60},
      {"id": "photo-1", "kind": "picture",  "x": 0,    "y": 70, "width": 300,  "height": 200},
      {"id": "note-1",  "kind": "caption",  "x": 305,  "y": 70, "width": 150,  "height": 60},
      {"id": "photo-2", "kind": "picture",  "x": 700,  "y": 70, "width": 300,  "height": 200},
      {"id": "note-2",  "kind": "caption",  "x": 1005, "y": 70, "width": 145,  "height": 60}]}

- **Right:** `A photo-1 note-1 photo-2 note-2`. `note-1` is 5 pixels from `photo-1` and 245 from `photo-2`,
  which has its own caption. The README says that each picture is read with its caption.
- **Seen:** `A photo-1 photo-2 note-1 note-2`, with nothing to review.

### More gaps for the owner to decide

These are written as the ten above are. NOTES.md allows each, and none raises a flag.

11. **A pull quote across a gutter makes the text jump between columns.** `h 0 0 620 60; b1 0 70 300 300;
    b3 320 70 300 300; bq 160 380 300 100; b2 0 490 300 300; b4 320 490 300 300` reads `b1 b3 bq b2 b4`.
    Deciding that `bq` is a caption mends it, but nobody is asked to look.
12. **A headline that's left with no text isn't flagged,** though that often shows a wrong answer:
    - A picture between a headline and its deck splits the story. `h1 0 0 620 80; p 0 90 620 300;
      h2 0 400 620 30; b 0 440 620 300` gives `h1 p` and `h2 b`.
    - Text that wraps around its headline, in one rectangle, is read before it. `hA 0 0 620 60;
      ba 0 70 620 300; bb 0 400 620 300; hB 0 402 300 60` gives `hA ba bb` and `hB`.
    - So is text whose headline is on its right. `hA 0 0 300 60; ba 0 70 300 630; bb 320 0 300 700;
      hB 640 0 300 200` gives the same.
13. **A headline takes the next story's picture through its own,** since only text comes between blocks.
    In `hA 0 0 620 60; ba 0 70 300 300; p1 320 70 300 300; p2 320 440 300 200; hB 320 645 300 40;
    bb 320 690 300 200`, `p2` is 5 pixels over `hB`, and goes to A. If `p1` is text, it goes to B, flagged.
14. **A side caption goes to another story's picture that's far above it.** In `hA 0 0 620 60; p1 0 70 620 200;
    hB 0 340 400 60; p2 0 410 400 200; c 408 530 212 80; bb 0 620 620 200`, `c` is 8 pixels from `p2` and 260
    under `p1`, and goes to A.
