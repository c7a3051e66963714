#!/bin/sh
# Reads a page that's far denser than any real one: 10 columns of 1,000 blocks each, in 1,000
# stories that each end at a boundary. The blocks are numbered in reading order, and listed by rows.
# It's read straight, and then two degrees crooked. Short boundaries each close one column, so the
# stories go down the page. Long ones join into lines across it, so the stories go by rows.
set -eu

# Prints the page, turned clockwise by $1 degrees. Its boundaries are long if $2 is 1.
page() {
  awk -v degrees="$1" -v is_long="$2" '
  function x_at(x, y) { return int(1000.5 + x * cos(angle) - y * sin(angle)) }
  function y_at(x, y) { return int(0.5 + x * sin(angle) + y * cos(angle)) }
  BEGIN {
    angle = degrees * atan2(0, -1) / 180
    printf "{\"blocks\": ["
    for (row = 0; row < 1000; row++) for (column = 0; column < 10; column++) {
      x = column * 110; y = row * 20; left = x_at(x, y + 16); top = y_at(x, y)
      id = is_long ? int(row / 10) * 100 + column * 10 + row % 10 : column * 1000 + row
      printf "%s{\"id\": \"%d\", \"kind\": \"%s\", \"x\": %d, \"y\": %d, \"width\": %d, \"height\": %d}\n",
        (row + column ? "," : ""), id, (row % 10 ? "body" : "headline"),
        left, top, x_at(x + 100, y) - left, y_at(x + 100, y + 16) - top
    }
    printf "], \"dividers\": ["
    for (row = 0; row < 100; row++) for (column = 0; column < 10; column++) {
      x = column * 110; y = row * 200 + 198; right = x + (is_long ? 100 : 80)
      printf "%s{\"x1\": %d, \"y1\": %d, \"x2\": %d, \"y2\": %d, \"story_boundary\": true}\n",
        (row + column ? "," : ""), x_at(x, y), y_at(x, y), x_at(right, y), y_at(right, y)
    }
    print "]}"
  }'
}

awk 'BEGIN {
  for (id = 0; id < 10000; id++) {
    if (id % 10) printf "  body      %d\n", id
    else printf "%sArticle %d\n  headline  %d\n", (id ? "\n" : ""), id / 10 + 1, id
  }
}' > expected

for degrees in 0 2; do
  for is_long in 0 1; do
    page "$degrees" "$is_long" > page.json
    "$PROGRAM" page.json > out
    cmp expected out
  done
done

# Every block is decided on the last of those pages, to make each row of ten stories one article.
awk 'BEGIN {
  printf "{\"decisions\": ["
  for (id = 0; id < 10000; id++) {
    printf "%s{\"block\": \"%d\", ", (id ? "," : ""), id
    if (id % 100 == 90) print "\"starts\": true}"
    else printf "\"with\": \"%d\"}\n", id - id % 100 + 90
  }
  print "]}"
}' > decisions.json

awk 'BEGIN {
  for (first = 0; first < 10000; first += 100) {
    printf "%sArticle %d\n", (first ? "\n" : ""), first / 100 + 1
    for (id = first; id < first + 100; id += 10) printf "  headline  %d\n", id
    for (id = first; id < first + 100; id++) if (id % 10) printf "  body      %d\n", id
  }
}' > expected

"$PROGRAM" page.json --decisions decisions.json > out
cmp expected out

# 100 columns of 100 blocks, with empty columns between them. Only every tenth has a headline, so
# the nine after it are loose, and join its story.
awk 'BEGIN {
  printf "{\"blocks\": ["
  for (id = 0; id < 10000; id++) {
    printf "%s{\"id\": \"%d\", \"kind\": \"%s\", \"x\": %d, \"y\": %d, \"width\": 100, \"height\": 16}\n",
      (id ? "," : ""), id, (id % 1000 ? "body" : "headline"), int(id / 100) * 220, id % 100 * 20
  }
  print "]}"
}' > page.json

awk 'BEGIN {
  for (id = 0; id < 10000; id++) {
    if (id % 1000) printf "  body      %d\n", id
    else printf "%sArticle %d\n  headline  %d\n", (id ? "\n" : ""), id / 1000 + 1, id
  }
  print "\nTo review"
  for (id = 0; id < 10000; id += 100) {
    if (id % 1000) printf "  %d, in article %d: no headline claims it\n", id, int(id / 1000) + 1
  }
}' > expected

"$PROGRAM" page.json --join-loose > out
cmp expected out

# 1,000 stories of two columns, each with a picture between plain rules and a caption in two columns.
# Its right half starts a pixel higher.
awk 'function block(part, kind, x, y, width, height) {
  printf "%s{\"id\": \"%d\", \"kind\": \"%s\", \"x\": %d, \"y\": %d, \"width\": %d, \"height\": %d}\n",
    (story + part ? "," : ""), story * 8 + part, kind, left + x, top + y, width, height
}
BEGIN {
  printf "{\"blocks\": ["
  for (story = 0; story < 1000; story++) {
    left = int(story / 50) * 240; top = story % 50 * 200
    block(0, "headline", 0, 0, 220, 16)
    for (part = 0; part < 4; part++) block(part + 1, "body", int(part / 2) * 120, 20 + part % 2 * 130, 100, 40)
    block(5, "picture", 0, 70, 220, 48)
    block(6, "caption", 0, 122, 100, 16)
    block(7, "caption", 120, 121, 100, 16)
  }
  printf "], \"dividers\": ["
  for (story = 0; story < 1000; story++) for (part = 0; part < 2; part++) {
    left = int(story / 50) * 240; y = story % 50 * 200 + 65 + part * 80
    printf "%s{\"x1\": %d, \"y1\": %d, \"x2\": %d, \"y2\": %d}\n", (story + part ? "," : ""), left, y, left + 220, y
  }
  print "]}"
}' > page.json

awk 'BEGIN {
  split("headline body body body body picture caption caption", kinds)
  for (id = 0; id < 8000; id++) {
    if (id % 8 == 0) printf "%sArticle %d\n", (id ? "\n" : ""), id / 8 + 1
    printf "  %-8s  %d\n", kinds[id % 8 + 1], id
  }
}' > expected

"$PROGRAM" page.json > out
cmp expected out
