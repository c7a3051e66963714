import ./sketches { sketch }

fn refusal_of(source: Str) -> Text {
  page = sketch("AA BB\naa bb\n11 cc")
  _ = Decisions.parse(source.bytes).relabeled(page) catch e { return e.message }
  "accepted"
}

fn answer_to(entries: Str) -> Text { refusal_of(`{"decisions":[` + entries + `]}`) }

test "says what's wrong with the JSON, and where" {
  expect refusal_of(each("", "[]", `{"decisions":[`, `{"decisions":null}`)) != "accepted"
  expect refusal_of(`{}`).contains("decisions")
  expect refusal_of(`{"decisions":[],"by":"me"}`).starts_with(`"by": `)
  expect answer_to(`{"block":"a","kind":"body","note":""}`).starts_with(`"decisions[0].note": `)
  expect answer_to(`{"block":"a","knd":"body"}`).contains("knd isn't allowed here")
  expect answer_to(`{"block":"a","kind":"advert"}`).starts_with(`"decisions[0].kind": `)
  expect answer_to(`{"block":"a","kind":"body","kind":"caption"}`).contains("kind")
  expect answer_to(`{"kind":"body"}`).contains("block")
}

test "each entry names a different block of the page" {
  expect answer_to(`{"block":"z","kind":"body"}`) == `"z" isn't on the page`
  expect answer_to(`{"block":"a","kind":"body"},{"block":"a","kind":"body"}`)
    == `"a" has more than one entry`
  expect answer_to(`{"block":"a","kind":"body"},{"block":"A","kind":"body"}`) == "accepted"
}

test "an entry has to decide something" {
  expect answer_to(`{"block":"a"}`) == `"a" needs "starts" or "kind"`
  expect answer_to(
    each(`{"block":"a","starts":false}`, `{"block":"a","starts":false,"kind":"body"}`)
  ) == `"a" has "starts": false, which can only be true`
  expect answer_to(`{"block":"a","starts":true,"kind":null}`) == `"decisions[0].kind": is null`
  expect answer_to(`{"block":"a","starts":true,"kind":"caption"}`) == "accepted"
}
