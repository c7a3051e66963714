import ./sketches { read_aloud }

const divided_stack = """
  AAAAAAA
  BBB ===
  CCCCCCC
  aaaaaaa
  """

test "a boundary keeps a subheading from a headline that's further up its stack" {
  expect read_aloud(divided_stack) == "AB Ca"
  expect read_aloud(divided_stack.replace("=", "-")) == "ABCa"
}
