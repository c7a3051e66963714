const block = `{"id":"a","kind":"body","x":1,"y":2,"width":30,"height":40}`

fn with_blocks(blocks: Str) -> Text { `{"blocks":[` + blocks + `]}` }

fn refusal(source: Str) -> Text {
  _ = parse(source) catch e { return e.message }
  "accepted"
}

test "reads a block" {
  expect parse(with_blocks(block)).blocks == [
    Block { id: "a", kind: :body, x: Span { start: 1, end: 31 }, y: Span { start: 2, end: 42 } },
  ]
}

fn refusal_after(from: Str, to: Str) -> Text { refusal(with_blocks(block.replace(from, to))) }

test "says what's wrong with a block, and where" {
  expect refusal_after("30", "0") == `"blocks[0].width": must be 1 to 2147483647`
  expect refusal_after(":1", ":-1") == `"blocks[0].x": must be 0 to 2147483647`
  expect refusal_after(":1", ":1.5").starts_with(`"blocks[0].x": `)
  expect refusal_after("body", "advert").starts_with(`"blocks[0].kind": `)
  expect refusal_after(`"a"`, `" "`) == `"blocks[0].id": can't be blank`
  expect refusal_after(`"a"`, `"a\nb"`) == `"blocks[0].id": can't have control characters`
}

expect refusal(with_blocks("{block},{block}")) == `two blocks have the id "a"`

expect refusal(`{"blocks":[],"divders":[]}`)
  == "line 1: divders isn't allowed here. Did you mean dividers?"

test "a divider is a story boundary only if it's marked, and can't be a point" {
  source = `{"blocks":[],"dividers":[{"x1":5,"y1":9,"x2":5,"y2":0}]}`
  expect parse(source).dividers is [plain]
    and not plain.is_boundary
    and plain.direction == :vertical
    and plain.extent == Span { start: 0, end: 9 }
  expect parse(source.replace(":0", `:0,"story_boundary":true`)).dividers[0].is_boundary
  expect refusal(source.replace(":0", ":9")) == `"dividers[0]": both ends are the same point`
}
