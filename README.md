# reading-order

A scanned newspaper is nonsense when it's read aloud straight across its columns. This command puts a page's
blocks in the order that a person would read them, article by article, and flags the ones that it isn't sure of.
It's for the staff of a library or an archive who prepare scans for listeners, and who check the doubtful blocks.

It never sees the words or the image. It works from what a scanner has found: a rectangle for each headline,
block of body text, picture and caption, and the lines that are printed between them.

## Reading and reviewing a page

**1. Read the page.** From the top of this project, build the command and give it a page:

    stet build
    tmp/main examples/front-page.json

It prints the articles, and then the blocks that a person should check:

    Article 1
      headline  flood
      body      flood-1
      body      flood-2
      body      flood-3
      body      flood-4
      picture   river
      caption   river-note

    Article 2
      headline  vote
      body      vote-1
      body      notice

    Article 3
      headline  fair
      body      fair-1

    To review
      notice, in article 2: equally good claims; it may belong to article 3 (fair)

**2. Look at its flags.** Here `notice` lies equally under two stories, so the command put it in the first and
flagged it. You look at the scan, and see that it's about the fair. Some mistakes raise no flag, and
[Limits](#limits) lists the known ones.

**3. Settle them with decisions.** Write what you found in a file, as examples/front-page-decisions.json does:

    {"decisions": [{"block": "notice", "with": "fair"}]}

Give that file to each later run:

    tmp/main examples/front-page.json --decisions examples/front-page-decisions.json

Now there's nothing to review, and the output ends:

    Article 2
      headline  vote
      body      vote-1

    Article 3
      headline  fair
      body      fair-1
      body      notice

Add `--json` to either run if another program will read the answer.

## Input

The command reads one page as JSON, from a file or from standard input:

    {"blocks": [{"id": "flood", "kind": "headline", "x": 0, "y": 0, "width": 620, "height": 60}],
     "dividers": [{"x1": 0, "y1": 568, "x2": 620, "y2": 572, "story_boundary": true}]}

- `kind` is `headline`, `body`, `picture` or `caption`. Each `id` is a different string, which isn't
  blank and has no control characters.
- Numbers are whole pixels from the top left corner, from 0 to 2,147,483,647. A width or a height is
  at least 1. Blocks may overlap, and dividers may slope. A divider's two ends have to differ.
- `dividers` is optional, and `story_boundary` is false unless it's given. Unknown fields are refused.
- A *divider* is a printed line. It's a *story boundary* if it's marked as one, and no article crosses that.
  Any other divider is *plain*.

## Output

An article has its headlines, any opening lines such as a byline, its other text column by column, and then each
picture with its caption. A column is read to its foot, past any picture and the plain dividers over and under
it. A divider that's wider than its picture still interrupts the other columns.
A caption that's set in columns is read column by column too.

`--json` prints `articles`, each with a `number`, a `headline` (an id or null) and `blocks`, and
`review`, whose entries have a `block`, its `article`, a `reason` and `candidates` (article numbers).

An article has a *claim* on a block if the layout suggests that the block belongs to it, as when the block lies
under its headline or its text. These are the reasons for a flag:

| Reason | Meaning |
|-|-|
| `tie` | Two or more articles have equally good claims. The block is put in the first of them. |
| `rival` | The block went to the best claim, but another article has a plausible one. |
| `cut_off` | A story boundary keeps the block out of the only articles that claim it. |
| `no_headline` | Nothing claims the block. Like a block that's cut off, it starts an article with no headline, unless `--join-loose` puts it in a story. |
| `on_boundary` | A story boundary runs through the block, so the scanner may have merged two stories. |
| `overlap` | This body block and another, of any article, share a column and at least a third of the shorter one's height. It's given once, after the block's other flags. |

The command exits with 0, even if blocks are flagged, with 1 for an invalid page or refused decisions, with 2
for a wrong command line or a file that can't be read, and with 3 if the output can't be written.

## Decisions

Each decision names a different `block`, and has `with` or `starts`, or `kind`, or `kind` and one of those
two. Their order makes no difference.

| Field | Meaning |
|-|-|
| `"kind": "body"` | Corrects the scanner's label. Everything is as if the page had given that kind. |
| `"starts": true` | The block begins a new article. A headline that starts isn't a subheading, and any other block makes an article with no headline. |
| `"with": "fair"` | The block goes in the article of the one that's named, which has to be a headline or have `starts`, and can't have a `with`. A headline can only go with a headline. |

A block with `with` or `starts` is *decided*.

- One decision moves a run of text. The text under a decided block, the column that it runs over to, a
  picture's caption and a headline's story all follow it, unless they have a better claim.
- A decided block can only be flagged `on_boundary` or `overlap`, and passes on no doubt. Other blocks
  keep their own doubts.
- Story boundaries still win. The decisions are refused if one would divide a decided block from a
  headline of its article, or from another decided block there. Undecided text, pictures and captions
  that one divides from a decided block are kept out of its article.
- They're also refused for bad JSON, an unknown field or kind, an id that isn't on the page, or an entry
  that breaks the rules above. The message names the id or the field.

## Joining loose text

When a story carries on past an empty column, or one that's all picture, the rest becomes an article
with no headline, at the end of the page. `--join-loose` reads it with the story before it instead. It
works with either form of output, and with or without `--decisions`.

- A *loose* block is an undecided body block that would begin an article with no headline.
- A headline is *before* it if they share a column and the headline's top is higher, or if they share
  none and the headline is to the left, at any height. The block joins the last article that has one.
- The text that follows on from it goes along, and the enlarged article is read in the usual order.
- With no article to join, it stays as it is. So do pictures and captions that nothing claims.
- Story boundaries still win. The block stays as it is if one divides it from any block of that story,
  and doesn't try an earlier one. Nor is it ever moved ahead of a headline that's directly over it.

**It's only a guess, and it can be wrong:** an advertisement, or the end of another story, joins just the
same. So the block keeps its flag, under its new article's number. A decision corrects it: `with` puts
the block in the right story, and `starts` makes it an article of its own.

## How it reads a layout

The command finds the white *gutters* between columns, and what lies directly under each headline. From those it
works out what has to be read before what, and follows the columns down and around the pictures. Four kinds of
layout get special care. NOTES.md has the finer rules.

### Opening lines

Bylines and datelines are read straight after the headlines, from the top down, wherever they're set.
Going down an article's body blocks, each is an *opening line* if it's no taller than the article's
tallest headline, and no block shares a row with it within the article's width. They stop at the first
that isn't.

### Text beside a headline

A story's later columns may start level with its headline, and so lie under the story above. They're still
read in that story, but they're flagged `rival`, as is what follows on from them. A body block that goes with
the text above it *starts beside* a headline of another article, other than a subheading, if all of these hold:

- It's the next block on the headline's right, or on the right of a block that starts beside it, with no
  empty column between. No story boundary divides it from the headline.
- Its top and the headline's differ by at most half the headline's height.
- Both have a block, of any kind, over them. The nearest over the text ends no lower than the headline's top,
  and leaves at least half as much white space as the headline has over it.

**It's only a guess.** It misses text that's on the headline's left, starts higher or lower than that, is set
close under the story above, or is beyond or under a picture that's level with the headline. It also misses
text that the scanner has merged with the story above, or that's right under another story's own headline.
And it flags a story that only happens to resume there, after a picture or a wide space.

### Boundaries in pieces

Two story boundaries are pieces of one line if all of these hold:

- They run the same way, and are in line to within three pixels.
- They touch or overlap, or the gap between them is at most a quarter of the shorter one, as it's given.
- No block or other divider passes through the gap.

Any number of pieces may join up, and the page reads as it does with the whole line. Plain dividers
aren't joined.

### Crooked scans

A page that's turned by up to two degrees, either way, gives the articles, the order and the flags
that it gives when straight. Each block should be the upright rectangle around the turned text. The
command finds the turn from the way that the rectangles line up in columns and rows, and undoes it.
All the rules then apply to the straightened page.

- Where the rectangles can't show that the page is turned, it's read as it's given. That's so if there
  are only a few blocks, if their edges don't line up at any angle, or if the turn moves them by only a
  pixel or two. A sloping divider doesn't show a turn. On a page of a few blocks, edges can also line
  up by chance at the wrong angle.
- Rounding loses a pixel or two. So claims that are that close may go to either owner, flagged as a
  tie or a rival, and a measure that's that close to a threshold may fall on either side of it.
- Beyond two degrees, the order isn't promised. A steeper turn is still undone if the rectangles show it
  plainly, so that story boundaries fall between the right blocks. Near 45 degrees they can't, since
  they're all squares. On a steep page that's read as given, a block may drift past a boundary's end.

## Limits

**An empty list for review doesn't mean that a page is right.** These mistakes raise no flag.

Text can go to the wrong article:

- A headline in the middle of a story starts a new article, until a decision corrects it. A subheading over
  just the middle column takes that column out of its story too.
- Text under a picture that's level with a headline stays with the story above.
- A headline can be left with no text. That happens if a picture comes between it and its subheading, if its
  text wraps around it in one rectangle, or if its text is on its left.
- A short line can get around a short story boundary, and stay in the story that the boundary ends.
- Two stories' closing boundaries that happen to be in line may be joined, so that one story runs over into
  the other's column.

Text can be read in the wrong order:

- A pull quote across a gutter makes the text jump between columns. Deciding that it's a caption mends that.
- A plain divider that's wider than its picture still ends the gutters that the picture doesn't span. So the
  top of a later column can be read before the foot of an earlier one.
- A byline that's taller than the headlines is read in column order, so a centered one comes after the first
  column. Two bylines side by side are read in column order too.
- Below the opening lines, a short line set to the right may be read after a lower one set to the left.

Pictures and captions can go astray:

- A caption goes with the picture under it if that's even slightly nearer, though it has a caption already.
- A caption in two blocks, over its picture, stays in the story above, even if the picture is decided. The
  picture may be flagged, but the caption isn't.
- A caption that's beside its picture may be read after the next picture in the row, or may go to another
  story's picture that's far above it.
- A headline can take the next story's picture, if only its own picture comes between them.

A flag can be lost:

- A straight page of a few tall columns that overlap can be taken for a crooked one, and lose its `overlap`
  flags.
- On a crooked page, rounding can take a measure across a threshold. Rarely, that moves a block, usually a
  picture, to another story and drops its flag.
- An overlap of less than a third of the shorter block's height, or a tenth of the narrower one's width,
  isn't flagged.

These mistakes do raise a flag:

- A crooked page of a few tall columns can be read from right to left. The only flag is `overlap`.
- `--join-loose` can join text to a story that a boundary under its foot has closed. The loose block keeps its
  flag. The text that follows it can also push out one of the story's own blocks, which is flagged `cut_off`.

Decisions can't mend everything. They choose owners, and can't reorder an article. A line that's wrongly marked
as a story boundary has to be corrected in the page.

## What's proved

These rules are proved from the JSON that's read to the text or JSON that's printed, for every page and any
decisions on which the command exits with 0. They use these terms:

- *Text* is headlines and body blocks.
- Two blocks *share a column*, and a line *runs alongside* a block, if they overlap by at least a tenth of
  the shorter.
- Text is *directly under* other text if they share a column and no text comes between them.
- A line *divides* two blocks if it runs alongside both, and their middles are on opposite sides of it.
  A story boundary *keeps a block out* of an article if it divides the block from another that's in it.

If the command straightens a page, all but the first rule are judged on the straightened page.

- **Once each.** Every block that's given is listed exactly once, and nothing else is.
- **Headlines first.** In each article, the headlines come before everything else. Undecided body text
  that's directly under headlines, with no boundary in between, goes with one of them. If boundaries
  keep it out of all their articles, it's read after them all.
- **Boundaries.** No article has two blocks that a story boundary divides, even if it slopes. A short
  boundary doesn't stop a block that it doesn't run alongside.
- **Pieces.** All these rules are judged with each chain of pieces as one whole line, from its first end
  to its last. Of the blocks that the line runs alongside, no two that a piece divides are in one
  article. Two dividers are only joined if they're story boundaries that run the same way, with a short
  enough gap. On a page that's read as it's given and has no sloping divider, they're always joined if
  they're also in line and nothing reaches into the gap.
- **Decisions.** Every entry in the file is one that the rules allow, and names blocks on the page. All
  these rules are judged with the corrected kinds. A block with `with` is in the article of the one that
  it names. No two blocks with `starts` share an article. If a headline has `starts`, every other
  headline in its article is decided, or lies under one that's there. If any other block has `starts`, its
  article has no headline. A decided block is only flagged `on_boundary` or `overlap`.
- **Doubts.** An undecided body block that lies equally under the headlines of two articles, and under
  no better one, is flagged as a tie, unless a boundary keeps it out of either. On a straightened page, that's
  only proved if the headlines over the block cover it equally to within 2 pixels, leaving aside any that cover
  over 4 pixels less. More widely, an undecided body block stays in the article of each headline directly over
  it (or if there's none, of the text directly over it), or is kept out by a boundary, or is flagged with that
  article as a candidate.
- **Opening lines.** Only an article's headlines come before its opening lines, which are read from the
  top down.
- **Columns.** In each article, all other body text is read after the text over it in its column, and
  after all the text that's left of it across a gutter. A gutter here is an upright line that passes
  between the two blocks, and through no text that starts between their tops, with no horizontal divider
  between them. Pictures may cross it, and so may a plain divider that's directly over or under a picture
  that shares a column with both blocks, with no text between. But an undecided block that begins an article
  with no headline stays first, whatever is past such a divider.
- **Overlaps.** A block is flagged `overlap` exactly when the table of reasons says.
- **Loose text.** All these rules hold with `--join-loose` too. On a page with no loose block, it changes
  nothing. Each block that's loose without the option is still flagged over its owner with it. An
  undecided block that nothing claims stays out of every story, unless it's body text and the option is
  given. Then it joins just the story before it. It always does, unless a boundary divides it from a block
  that the story has with or without the option, or a later story's headline is directly over it.
- **Flags.** An undecided block goes to an article with the best of the claims that were found for it.
  It's flagged as a tie exactly when two articles have equally good best claims, and otherwise as a rival
  exactly when another article's claim loses. An article with no headline and no decided block is flagged
  where it starts. A block is flagged `on_boundary` exactly when a story boundary runs through it.
- **Straightening.** A straightened page has the same blocks and boundaries as the scan, and gives the scan again
  when it's all turned by one angle. Each divider's ends are then within 2 pixels on each axis. Each block's
  middle is within 6, and its size within 11, unless its rectangle is too thin to have held turned text.

It's also proved that no valid page is refused without `--decisions`.

## What's only tested

The tests use drawn layouts and generated pages whose stories are known, both straight and turned, and random
jumbles. They also read pages of 10,000 blocks, which take a few seconds, or two or three times as long if there's
loose text to join. **None uses a real scan.** Nothing in this list is proved:

- **Finding the articles that claim a block,** beyond what "Doubts" says. That includes the claims on pictures
  and captions, and on text that runs over, is under a short headline's white space or starts beside a headline.
  If a claim is missed, the block can go to the wrong article with no flag.
- **Finding a crooked page's angle.** The tests check that it's right, that a straight page is left alone, and
  that a turned page reads as the straight one does. Whether the proved rules hold of the page as it was printed
  rests on those.
- **Articles and their order.** The tests check which headlines share an article, and the order of the articles,
  of pictures and captions, and of columns whose rectangles overlap. They check that a divider ends a gutter
  wherever "Columns" doesn't let it cross.
- **Boundaries.** The tests check that one under a story keeps it from running over to the next column. They check
  that pieces are joined on a page that's straightened or has a sloping divider, and that they stay apart if
  they're out of line or something passes between them.
- **Flags.** The tests check that no needless claim raises one, and that `overlap` is listed once, after a block's
  others. They check whether claims through two stories' text make a tie or a rival, and whether a block that
  nothing claims is called `cut_off` or `no_headline`.
- **Decisions.** The tests check that valid ones are accepted, that their order makes no difference, that no
  undecided block is read before one that starts its article, and that a decided block passes on no doubt.
- **Loose text.** The tests check that the text which follows it goes along just as it would after a decision.
- **The whole program.** The tests check that the input's order makes no difference, and that the program never
  crashes. Overflow, indexes and a turn's sine and cosine are checked at run time.

## Finding your way in the code

A page goes through these modules of src/, starting from `output_for` in main.stet.

| Step | Where to start |
|-|-|
| Read the page and the decisions | input.stet, decisions.stet |
| Straighten it, and join its boundaries | skew.stet, pieces.stet |
| Find its columns, and their order | columns.stet, precedence.stet |
| Give each block to an article | articles.stet, links.stet, rivals.stet, loose.stet |
| Put each article in reading order | ordering.stet, frames.stet, figures.stet |
| Flag the doubts, and print | review.stet, report.stet |

The proofs start at `main`, and use the terms in src/layout.stet and src/rules.stet. A module's tests are beside
it, and those of the whole command are in src/main.tests, src/command/ and test/. Run them with
`stet test --scripts`, and the proofs with `stet prove`.
