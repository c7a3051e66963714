import ./articles { assemble }
import ./sketches { ids, read_aloud, sketch }

// The order of a picture's captions, which are drawn as letters.
fn order_of(drawing: Str) -> Text {
  drawn = sketch("11111111\n{drawing}")
  captions = drawn.blocks[1..].map(block => Block { ..block, kind: :caption })
  page = Page(drawn.blocks[..1] + captions, [])
  ids(page, assemble(page).articles[0][1..])
}

test "each column of a caption is read to its foot, from the left" {
  expect order_of("aa cc ee\nbb dd ff") == "abcdef"
  expect order_of("   cc\naa cc\nbb dd") == "abcd"
  expect order_of("aa cc\nbb") == "abc"
  expect order_of("aa bb\n    c") == "abc"
}

test "a caption that spans the columns is read between those above and those below" {
  expect order_of("aa bb\nccccc\ndd ee") == "abcde"
  expect order_of("aaa bbb\n  ccc\nd     e") == "abcde"
}

test "only a caption that's above all the others, in a row of its own, comes first" {
  expect order_of("    a\nbb dd\ncc ee") == "abcde"
  expect order_of("    a\n    d\nbb ee\ncc ee") == "abcde"
}

test "the order doesn't change which half of a caption a boundary cuts off" {
  expect read_aloud("AAAAA\n11111\n  #++\n**#++") == "A1+ *"
}
