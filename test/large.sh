#!/bin/sh
# Reads pages that are far denser than any real one, and compares the whole output:
#
#   - 10,000 blocks in stories that end at boundaries, both straight and two degrees crooked
#   - the same, with a decision about every block
#   - 10,000 blocks that are mostly loose text, with --join-loose
#   - 8,000 blocks in stories with framed pictures and two-column captions
#
# Each page's blocks are numbered in the order that they're read with no decisions.
set -eu

# Prints a page's JSON, turned clockwise by $1 degrees. It reads lines of these forms:
#
#   block ID KIND X Y WIDTH HEIGHT
#   divider X1 Y1 X2 Y2 IS_BOUNDARY
page_json() {
  awk -v degrees="$1" '
  function x_at(x, y) { return int(1000.5 + x * cos(angle) - y * sin(angle)) }
  function y_at(x, y) { return int(0.5 + x * sin(angle) + y * cos(angle)) }
  BEGIN {
    angle = degrees * atan2(0, -1) / 180
    printf "{\"blocks\": ["
  }
  $1 == "block" {
    x = $4; y = $5; right = x + $6; foot = y + $7; left = x_at(x, foot); top = y_at(x, y)
    printf "%s{\"id\": \"%d\", \"kind\": \"%s\", ", (blocks++ ? "," : ""), $2, $3
    printf "\"x\": %d, \"y\": %d, \"width\": %d, \"height\": %d}\n",
      left, top, x_at(right, y) - left, y_at(right, foot) - top
  }
  $1 == "divider" {
    dividers = dividers (dividers ? "," : "") \
      sprintf("{\"x1\": %d, \"y1\": %d, \"x2\": %d, \"y2\": %d, \"story_boundary\": %s}\n",
        x_at($2, $3), y_at($2, $3), x_at($4, $5), y_at($4, $5), $6)
  }
  END { print "], \"dividers\": [" dividers "]}" }'
}

# Runs the program on page.json with these options. It has to print what's on standard input.
expect_output() {
  cat > expected
  "$PROGRAM" page.json "$@" > out
  cmp expected out
}

# 10 columns of 1,000 blocks, listed by rows, in 1,000 stories that each end at a boundary. If $1 is
# "short", each boundary closes one column, so the stories go down the page. If it's "long", they
# join into lines across it, so the stories go by rows.
closed_stories() {
  awk -v boundaries="$1" 'BEGIN {
    is_long = (boundaries == "long")
    for (row = 0; row < 1000; row++) for (column = 0; column < 10; column++) {
      x = column * 110; y = row * 20
      id = is_long ? int(row / 10) * 100 + column * 10 + row % 10 : column * 1000 + row
      print "block", id, (row % 10 ? "body" : "headline"), x, y, 100, 16
      if (row % 10 == 9) print "divider", x, y + 18, x + (is_long ? 100 : 80), y + 18, "true"
    }
  }'
}

# $1 is "short" or "long", and $2 is the turn in degrees.
test_closed_stories() {
  closed_stories "$1" | page_json "$2" > page.json

  awk 'BEGIN {
    for (id = 0; id < 10000; id++) {
      if (id % 10) printf "  body      %d\n", id
      else printf "%sArticle %d\n  headline  %d\n", (id ? "\n" : ""), id / 10 + 1, id
    }
  }' | expect_output
}

# The decisions make each row of ten stories one article.
test_every_block_decided() {
  closed_stories long | page_json 2 > page.json

  awk 'BEGIN {
    printf "{\"decisions\": ["
    for (id = 0; id < 10000; id++) {
      printf "%s{\"block\": \"%d\", ", (id ? "," : ""), id
      if (id % 100 == 90) print "\"starts\": true}"
      else printf "\"with\": \"%d\"}\n", id - id % 100 + 90
    }
    print "]}"
  }' > decisions.json

  awk 'BEGIN {
    for (first = 0; first < 10000; first += 100) {
      printf "%sArticle %d\n", (first ? "\n" : ""), first / 100 + 1
      for (id = first; id < first + 100; id += 10) printf "  headline  %d\n", id
      for (id = first; id < first + 100; id++) if (id % 10) printf "  body      %d\n", id
    }
  }' | expect_output --decisions decisions.json
}

# 100 columns of 100 blocks, with empty columns between them. Only every tenth has a headline, so
# the nine after it are loose, and join its story.
test_loose_text() {
  awk 'BEGIN {
    for (id = 0; id < 10000; id++) {
      print "block", id, (id % 1000 ? "body" : "headline"),
        int(id / 100) * 220, id % 100 * 20, 100, 16
    }
  }' | page_json 0 > page.json

  awk 'BEGIN {
    for (id = 0; id < 10000; id++) {
      if (id % 1000) printf "  body      %d\n", id
      else printf "%sArticle %d\n  headline  %d\n", (id ? "\n" : ""), id / 1000 + 1, id
    }
    print "\nTo review"
    for (id = 0; id < 10000; id += 100) {
      if (id % 1000) printf "  %d, in article %d: no headline claims it\n", id, int(id / 1000) + 1
    }
  }' | expect_output --join-loose
}

# 1,000 stories of two columns, each with a picture between plain dividers and a caption in two
# columns. The caption's right half starts a pixel higher.
test_framed_pictures() {
  awk 'function block(kind, x, y, width, height) {
    print "block", id++, kind, left + x, top + y, width, height
  }
  function frame(y) { print "divider", left, top + y, left + 220, top + y, "false" }
  BEGIN {
    for (story = 0; story < 1000; story++) {
      left = int(story / 50) * 240; top = story % 50 * 200
      block("headline", 0, 0, 220, 16)
      for (part = 0; part < 4; part++) {
        block("body", int(part / 2) * 120, 20 + part % 2 * 130, 100, 40)
      }
      frame(65)
      block("picture", 0, 70, 220, 48)
      block("caption", 0, 122, 100, 16)
      block("caption", 120, 121, 100, 16)
      frame(145)
    }
  }' | page_json 0 > page.json

  awk 'BEGIN {
    split("headline body body body body picture caption caption", kinds)
    for (id = 0; id < 8000; id++) {
      if (id % 8 == 0) printf "%sArticle %d\n", (id ? "\n" : ""), id / 8 + 1
      printf "  %-8s  %d\n", kinds[id % 8 + 1], id
    }
  }' | expect_output
}

for degrees in 0 2; do
  test_closed_stories short "$degrees"
  test_closed_stories long "$degrees"
done

test_every_block_decided
test_loose_text
test_framed_pictures
