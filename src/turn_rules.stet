// Where straightening has to put things, for the claims in turn.stet. Errors are in pixels.
part of turn

// The page is the scan, either as it's given or with a turn undone.
pub spec fn is_straightened(page: Page, scan: Page) -> Bool {
  opaque

  page == scan or any turn: Turn { turn.makes(page, scan) }
}

spec fn middle_of(span: Span) -> F64 { F64(span.start + span.end) / 2.0 }

spec fn length_of(span: Span) -> F64 { F64(span.end - span.start) }

spec fn Interval.middle(self) -> F64 { (@start + @end) / 2.0 }

spec fn Interval.is_measured(self) -> Bool {
  @start.abs() <= 1e12 and @end.abs() <= 1e12 and @end - @start >= 0.99
}

// A place on the straightened page, before everything was moved in.
spec fn unmoved(position: F64) -> F64 { position - F64(2 * max_pixel) }

spec fn is_close(a: F64, b: F64, error: F64) -> Bool {
  opaque

  a.abs() <= 3e12 and b.abs() <= 3e12 and (a - b).abs() <= error
}

spec fn is_near(edge: Coordinate, position: F64, error: F64) -> Bool {
  (unmoved(F64(edge)) - position).abs() <= error
}

// The turn takes the first point to the second.
spec fn Turn.takes(self, x: F64, y: F64, to_x: F64, to_y: F64, error: F64) -> Bool {
  opaque

  adds_up(x, y, @cos, -@sin, to_x, error) and adds_up(y, x, @cos, @sin, to_y, error)
}

spec fn adds_up(a: F64, b: F64, cos: F64, sin: F64, total: F64, error: F64) -> Bool {
  opaque

  total.abs() <= 1e11 and (a * cos + b * sin - total).abs() <= error
}

// Turning the straight page, all by this one angle, gives the scan again.
spec fn Turn.makes(self, straight: Page, scan: Page) -> Bool {
  straight.slack == 2
    and (every block in straight.blocks {
      any scanned in scan.blocks { @makes_block(block, scanned) }
    })
    and straight.dividers.size == scan.dividers.size
    and every at, divider in straight.dividers { @makes_divider(divider, scan.dividers[at]) }
}

spec fn Turn.makes_block(self, straight: Block, scanned: Block) -> Bool {
  opaque

  straight.id == scanned.id
    and straight.kind == scanned.kind
    and @takes(
      unmoved(middle_of(straight.x)),
      unmoved(middle_of(straight.y)),
      middle_of(scanned.x),
      middle_of(scanned.y),
      6.0,
    )
    and @gives_size(length_of(straight.x), length_of(straight.y), scanned, 11.0)
}

spec fn Turn.makes_divider(self, straight: Divider, scanned: Divider) -> Bool {
  opaque

  ((a, b), (to_a, to_b)) = (straight.ends(), scanned.ends())
  (@makes_point(a, to_a) and @makes_point(b, to_b))
    or (@makes_point(b, to_a) and @makes_point(a, to_b))
}

spec fn Turn.makes_point(self, straight: Point, scanned: Point) -> Bool {
  opaque

  @takes(unmoved(F64(straight.x)), unmoved(F64(straight.y)), F64(scanned.x), F64(scanned.y), 2.0)
}

// Text of this size fills the scanned rectangle when it's turned, unless that's too thin for any
// to.
spec fn Turn.gives_size(self, width: F64, height: F64, scanned: Block, error: F64) -> Bool {
  opaque

  (across, down, sin) = (length_of(scanned.x), length_of(scanned.y), @sin.abs())
  if across * @cos - down * sin >= 2.0 and down * @cos - across * sin >= 2.0 {
    adds_up(width, height, @cos, sin, across, error)
      and adds_up(height, width, @cos, sin, down, error)
  }
}
