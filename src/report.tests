import ./articles { assemble }
import ./sketches { sketch }

fn report_on(drawing: Str) -> Report {
  page = sketch(drawing)
  Report(page, assemble(page))
}

test "the text lists the articles, and then explains each flag" {
  drawing = """
    AAA BBB
     aaaaa
    CCC DDD
      bbbbb
    EEEEEEE
    ccc#ddd
    =======
    eee
    ===
    eee
    """
  expect report_on(drawing).as_text() == """
    Article 1
      headline  A
      body      a

    Article 2
      headline  B

    Article 3
      headline  C

    Article 4
      headline  D
      body      b

    Article 5
      headline  E
      body      c

    Article 6 (no headline)
      body      d

    Article 7 (no headline)
      body      e

    To review
      a, in article 1: equally good claims; it may belong to article 2 (B)
      b, in article 4: a weaker claim too; it may belong to article 3 (C)
      d, in article 6: a story boundary keeps it out of article 5 (E)
      e, in article 7: no headline claims it
      e, in article 7: a story boundary runs through it

    """
}

test "the JSON has the articles and the flags" {
  expect json.encode(report_on("AA BB\naaaaa\n=====\nbbbbb"))
    == [
      `{"articles":[{"number":1,"headline":"A","blocks":[{"id":"A","kind":"headline"},`,
      `{"id":"a","kind":"body"}]},`,
      `{"number":2,"headline":"B","blocks":[{"id":"B","kind":"headline"}]},`,
      `{"number":3,"headline":null,"blocks":[{"id":"b","kind":"body"}]}],`,
      `"review":[{"block":"a","article":1,"reason":"tie","candidates":[1,2]},`,
      `{"block":"b","article":3,"reason":"no_headline","candidates":[]}]}`,
    ].join("")
}
