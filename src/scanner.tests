// Turns a straight page as a scanner would, without using any of the program's geometry.
import json
import random
import ./divider { Divider, Point }
import ./geometry { Span }
import ./page { Block, Page }

// How the scanner takes a rectangle's edges to whole pixels.
pub type Rounding = nearest | outward

fn whole(position: F64) -> Int { position.round().to_int() else panic("a position is finite") }

fn span_around(positions: [F64], rounding: Rounding) -> Span {
  sorted = positions.sorted_by(position => position)
  (low, high) = (sorted[0], sorted[sorted.size - 1])
  match rounding {
    :nearest => Span { start: whole(low), end: whole(high) }
    :outward => Span { start: whole(low.floor()), end: whole(high.ceil()) }
  }
}

fn turned(x: Int, y: Int, degrees: F64) -> (F64, F64) {
  (cos, sin) = (degrees.to_radians().cos(), degrees.to_radians().sin())
  margin = 20_000.0 * sin.abs()
  (margin + F64(x) * cos - F64(y) * sin, margin + F64(x) * sin + F64(y) * cos)
}

fn moved(divider: Divider, move: fn(Point) -> Point) -> Divider {
  (a, b) = divider.ends()
  Divider.between(move(a), move(b), divider.is_boundary) else panic("a divider has a length")
}

// Each block becomes the upright rectangle around its turned corners.
pub fn scanned(page: Page, degrees: F64, rounding: Rounding = :nearest) -> Page {
  blocks = page.blocks.map(block => {
    corners = [block.x.start, block.x.end].flat_map(x => {
      [block.y.start, block.y.end].map(y => turned(x, y, degrees))
    })

    Block {
      ..block,
      x: span_around(corners.map(corner => corner.0), rounding),
      y: span_around(corners.map(corner => corner.1), rounding),
    }
  })

  dividers = page.dividers.map(divider => moved(divider, end => {
    (x, y) = turned(end.x, end.y, degrees)
    Point { x: whole(x), y: whole(y) }
  }))

  Page(blocks, dividers)
}

// One of 71 evenly spaced angles, which include 0 and the limit each way.
pub fn any_angle(seed: Int, max_degrees: F64) -> F64 { max_degrees * F64(seed % 71 - 35) / 35.0 }

// Makes a sketch as large as a newspaper.
pub fn stretched(page: Page, across: Int, down: Int) -> Page {
  blocks = page.blocks.map(block => Block {
    ..block,
    x: Span { start: block.x.start * across, end: block.x.end * across },
    y: Span { start: block.y.start * down, end: block.y.end * down },
  })

  dividers = page.dividers.map(divider => {
    moved(divider, end => Point { x: end.x * across, y: end.y * down })
  })

  Page(blocks, dividers)
}

// Breaks each story boundary into as many as six pieces. Neighbors overlap, touch, or are up to a
// fifth of a piece apart, and the inner pieces are up to `max_error` pixels out of line.
pub fn broken(page: Page, edit rng: random.Rng, max_error: Int) -> Page {
  var dividers = page.dividers.filter(divider => not divider.is_boundary)
  for line in page.dividers.filter(divider => divider.is_boundary) {
    (count, length) = (2 + rng.below(5), line.extent.length())
    for at in 0..count {
      gap = if at == 0 { 0 } else { length / count * (rng.below(5) - 1) / 18 }
      error = if 0 < at < count - 1 { rng.below(max_error + 1) } else { 0 }
      start = point_on(line, length * at / count + gap, error)
      end = point_on(line, length * (at + 1) / count, error)
      dividers.push(Divider.between(start, end, true) else panic("a piece has a length"))
    }
  }

  rng.shuffle(edit dividers)
  Page(page.blocks, dividers)
}

fn point_on(straight: Divider, distance: Int, error: Int) -> Point {
  Point { x, y } = straight.ends().0
  match straight.direction {
    :horizontal => Point { x: x + distance, y: y + error }
    :vertical => Point { x: x + error, y: y + distance }
  }
}

// The command's input for this page.
pub fn as_json(page: Page) -> Text { json_of(page.blocks, page.dividers) }

// The same, but in the order that they're given.
pub fn json_of(given_blocks: [Block], given_dividers: [Divider]) -> Text {
  blocks = given_blocks.map(block => {
    json.object()
      .put("id", block.id)
      .put("kind", block.kind)
      .put("x", block.x.start)
      .put("y", block.y.start)
      .put("width", block.x.length())
      .put("height", block.y.length())
      .finish()
  })

  dividers = given_dividers.map(divider => {
    (a, b) = divider.ends()
    json.object()
      .put("x1", a.x)
      .put("y1", a.y)
      .put("x2", b.x)
      .put("y2", b.y)
      .put("story_boundary", divider.is_boundary)
      .finish()
  })

  "\{\"blocks\":[{blocks.join(",")}],\"dividers\":[{dividers.join(",")}]}"
}
