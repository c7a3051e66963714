#!/bin/sh
# Reads a page that's far denser than any real one: 10 columns of 1,000 blocks each, in 1,000
# stories that each end at a boundary. The blocks are numbered in reading order, and listed by rows.
set -eu

awk 'BEGIN {
  printf "{\"blocks\": ["
  for (row = 0; row < 1000; row++) for (column = 0; column < 10; column++)
    printf "%s{\"id\": \"%d\", \"kind\": \"%s\", \"x\": %d, \"y\": %d, \"width\": 100, \"height\": 16}\n",
      (row + column ? "," : ""), column * 1000 + row, (row % 10 ? "body" : "headline"),
      column * 110, row * 20
  printf "], \"dividers\": ["
  for (row = 0; row < 100; row++) for (column = 0; column < 10; column++)
    printf "%s{\"x1\": %d, \"y1\": %d, \"x2\": %d, \"y2\": %d, \"story_boundary\": true}\n",
      (row + column ? "," : ""), column * 110, row * 200 + 198, column * 110 + 100, row * 200 + 198
  print "]}"
}' > page.json

awk 'BEGIN {
  for (id = 0; id < 10000; id++) {
    if (id % 10) printf "  body      %d\n", id
    else printf "%sArticle %d\n  headline  %d\n", (id ? "\n" : ""), id / 10 + 1, id
  }
}' > expected

"$PROGRAM" page.json > out
cmp expected out
