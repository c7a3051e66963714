// Why the rules still hold once the rivals have been added.
part of articles

// No block moves, and none loses a claim or a tie.
spec fn Reading.only_adds_doubt_to(self, before: Reading) -> Bool {
  identical(@articles, before.articles)
    and identical(@groups, before.groups)
    and every block: Size {
      match before.placements.get(block) {
        none => not @placements.has(block)
        some(earlier) => @placements.get(block) is some(placed)
          and placed.was_loose == earlier.was_loose
          and placed.verdict.only_adds_doubt_to(earlier.verdict)
      }
    }
}

proof fn rivals_keep_the_rules(page: Page, unjoined: [Article]?, before: Reading, after: Reading) {
  require after.only_adds_doubt_to(before), is_rightly_gathered(page, before)
  require obeys_the_decisions(page, before), has_right_guesses(page, unjoined, before)
  claim is_rightly_gathered(page, after)
  claim obeys_the_decisions(page, after)
  claim has_right_guesses(page, unjoined, after)

  prove every block: Size { owner_of(after, block) == owner_of(before, block) }
  prove every block in 0..page.blocks.size {
    after.placements.get(block) is some(placed)
      and fits_the_page(page, after, block, placed.verdict)
      and is_rightly_guessed(page, unjoined, after, block, placed.verdict)
  } by {
    if before.placements.get(block) is some(earlier) and after.placements.get(block) is some(now) {
      fits_with_rivals(page, unjoined, before, after, block, earlier.verdict, now.verdict)
    }
  }
}

proof fn fits_with_rivals(
  page: Page,
  unjoined: [Article]?,
  before: Reading,
  after: Reading,
  block: Size,
  earlier: Verdict,
  verdict: Verdict,
) {
  require identical(after.articles, before.articles), identical(after.groups, before.groups)
  require every other: Size { owner_of(after, other) == owner_of(before, other) }
  require verdict.only_adds_doubt_to(earlier), fits_the_page(page, before, block, earlier)
  require is_rightly_guessed(page, unjoined, before, block, earlier)
  claim fits_the_page(page, after, block, verdict)
  claim is_rightly_guessed(page, unjoined, after, block, verdict)
}
