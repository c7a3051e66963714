const block = `{"id":"a","kind":"body","x":1,"y":2,"width":30,"height":40}`

fn with_blocks(blocks: Str) -> Text { `{"blocks":[` + blocks + `]}` }

fn refusal(source: Str) -> Text {
  _ = parse(source) catch e { return e.message }
  "accepted"
}

test "reads a block" {
  expect parse(with_blocks(block)).blocks == [
    Block { id: "a", kind: :body, x: Span { start: 1, end: 31 }, y: Span { start: 2, end: 42 } },
  ]
}

fn refusal_after(from: Str, to: Str) -> Text { refusal(with_blocks(block.replace(from, to))) }

test "says what's wrong with a block, and where" {
  expect refusal_after("30", "0") == `"blocks[0].width": must be 1 to 2147483647`
  expect refusal_after(":1", ":-1") == `"blocks[0].x": must be 0 to 2147483647`
  expect refusal_after(":1", ":1.5").starts_with(`"blocks[0].x": `)
  expect refusal_after("body", "advert").starts_with(`"blocks[0].kind": `)
  expect refusal_after(`"a"`, `" "`) == `"blocks[0].id": can't be blank`
  expect refusal_after(`"a"`, `"a\nb"`) == `"blocks[0].id": can't have control characters`
}

expect refusal(with_blocks("{block},{block}")) == `two blocks have the id "a"`
expect refusal(`{"blocks":[],"divders":[]}`) == "line 1: the name at column 14 isn't allowed here"
