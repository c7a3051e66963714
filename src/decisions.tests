import ./sketches { sketch }

fn refusal_of(source: Str) -> Text {
  page = sketch("AA BB\naa bb\n11 cc")
  decisions = Decisions.parse(source.bytes) catch e { return e.message }
  _ = decisions.marked_on(decisions.relabeled(page)) catch e { return e.message }
  "accepted"
}

fn answer_to(entries: Str) -> Text { refusal_of(`{"decisions":[` + entries + `]}`) }

test "says what's wrong with the JSON, and where" {
  expect refusal_of(each("", "[]", `{"decisions":[`, `{"decisions":null}`)) != "accepted"
  expect refusal_of(`{}`).contains("decisions")
  expect refusal_of(`{"decisions":[],"by":"me"}`).starts_with(`"by": `)
  expect answer_to(`{"block":"a","kind":"body","note":""}`).starts_with(`"decisions[0].note": `)
  expect answer_to(`{"block":"a","knd":"body"}`).contains("knd isn't allowed here")
  expect answer_to(`{"block":"a","kind":"advert"}`).starts_with(`"decisions[0].kind": `)
  expect answer_to(`{"block":"a","kind":"body","kind":"caption"}`).contains("kind")
  expect answer_to(`{"kind":"body"}`).contains("block")
}

test "each entry names a different block of the page" {
  expect answer_to(`{"block":"z","kind":"body"}`) == `"z" isn't on the page`
  expect answer_to(`{"block":"a","kind":"body"},{"block":"a","kind":"body"}`)
    == `"a" has more than one entry`
  expect answer_to(`{"block":"a","kind":"body"},{"block":"A","kind":"body"}`) == "accepted"
}

test "an entry has to decide something" {
  expect answer_to(`{"block":"a"}`) == `"a" needs "with", "starts" or "kind"`
  expect answer_to(
    each(`{"block":"a","starts":false}`, `{"block":"a","starts":false,"kind":"body"}`)
  ) == `"a" has "starts": false, which can only be true`
  expect answer_to(`{"block":"a","starts":true,"kind":null}`) == `"decisions[0].kind": is null`
  expect answer_to(`{"block":"a","starts":true,"kind":"caption"}`) == "accepted"
}

expect answer_to(`{"block":"a","with":"A","starts":true}`) == `"a" has both "with" and "starts"`
expect answer_to(`{"block":"a","with":null,"kind":"body"}`) == `"decisions[0].with": is null`

test "a block goes with a headline, or with one that starts" {
  expect answer_to(`{"block":"a","with":"B"}`) == "accepted"
  expect answer_to(`{"block":"a","with":"1"},{"block":"1","starts":true}`) == "accepted"
  expect answer_to(`{"block":"a","with":"b"}`)
    == `"a" can't go with "b", which isn't a headline and doesn't have "starts"`
  expect answer_to(`{"block":"a","with":"z"}`) == `"a" can't go with "z", which isn't on the page`
}

test "the block that's named can't go with another, or with itself" {
  expect answer_to(`{"block":"a","with":"B"},{"block":"B","with":"A"}`)
    == `"a" can't go with "B", which has a "with" of its own`
  expect answer_to(`{"block":"A","with":"A"}`)
    == `"A" can't go with "A", which has a "with" of its own`
}

test "a headline only goes with a headline" {
  expect answer_to(`{"block":"A","with":"B"}`) == "accepted"
  expect answer_to(`{"block":"A","with":"b"},{"block":"b","starts":true}`)
    == `"A" can't go with "b", which isn't a headline too`
}

test "those rules go by the corrected kinds" {
  expect answer_to(`{"block":"A","with":"b"},{"block":"b","kind":"headline"}`) == "accepted"
  expect answer_to(`{"block":"A","with":"b","kind":"body"},{"block":"b","starts":true}`)
    == "accepted"
  expect answer_to(`{"block":"a","with":"B"},{"block":"B","kind":"body"}`)
    == `"a" can't go with "B", which isn't a headline and doesn't have "starts"`
  expect answer_to(`{"block":"a","with":"b","kind":"headline"},{"block":"b","starts":true}`)
    == `"a" can't go with "b", which isn't a headline too`
}
