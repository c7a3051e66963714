// Weighs the articles' claims on a block, and decides whether a person should check the outcome.
import ./links { Basis, Strength }

pub data Claim { article: Size, strength: Strength }

pub type Doubt =
  | tie    // The best claims are equally good.
  | rival  // One claim is the best, but another article has a claim too.

pub type Verdict {
  pub readonly claims: List<Claim>,
  pub readonly owner: Size,
  pub readonly claimants: List<Size>,
  pub readonly doubt: Doubt?,
}
  // The block goes to an article with a best claim.
  claim @claims.is_empty()
    or any best in @claims { is_best(best, @claims) and best.article == @owner }
  // Equally good claims from two articles are flagged as a tie, and nothing else is.
  claim (@doubt == :tie) == any a in @claims {
    any b in @claims {
      a.article != b.article and is_best(a, @claims) and is_best(b, @claims)
    }
  }
  // No article loses a block that it had any claim on without a flag, and no other block gets one.
  claim (@doubt is not none) == any lost in @claims { lost.article != @owner }
  claim every made in @claims { @claimants.has(made.article) }
  claim every article in @claimants {
    any made in @claims { made.article == article }
  }

pub spec fn is_best(candidate: Claim, claims: [Claim]) -> Bool {
  every other in claims { other.strength <= candidate.strength }
}

// A block that no article claims goes to `unclaimed`. A tie goes to the article that's read
// first.
pub fn Verdict.new(take claims: List<Claim>, unclaimed: Size) -> Verdict {
  claim result.claims == old claims
  claim if result.claims.is_empty() { result.owner == unclaimed }

  best = claims.max_by(each => (each.strength, -each.article))
    else return Verdict { claims, owner: unclaimed, claimants: [], doubt: none }
  losers = claims.filter(each => each.article != best.article)
  doubt: Doubt? = if losers.is_empty() {
    none
  } else if losers.any(each => each.strength == best.strength) {
    :tie
  } else {
    :rival
  }

  Verdict { claims, owner: best.article, claimants: articles_of(claims), doubt }
}

// The claims on a block that follows on from this one. Its owner is no more certain than this
// block's, so every claimant passes its claim down.
pub fn Verdict.passed_on(self, strength: Strength) -> List<Claim> {
  claim result.has(Claim { article: @owner, strength })
  claim every made in result {
    made.strength == strength or made.strength.rank == Int(Basis.inherited)
  }

  claim if @doubt is none {
    every made in result { made.article == @owner }
  }

  best = @claims.max_by(each => each.strength) else return [Claim { article: @owner, strength }]
  tied = Set.of(@claims.filter(each => each.strength == best.strength).map(each => each.article))
  weakest = Strength { rank: Int(Basis.inherited) }
  @claimants.map(article => {
    Claim { article, strength: if tied.has(article) { strength } else { weakest } }
  })
}

// Gives each of these articles a claim that loses. A block that nothing claims is flagged already,
// and stays as it is.
pub fn Verdict.add_rivals(edit self, articles: [Size]) {
  claim @only_adds_doubt_to(old self)
  claim @claims.is_empty() or every article in articles { @claimants.has(article) }

  best = @claims.max_by(each => each.strength) else return
  losing = Strength { rank: best.strength.rank - 1 }
  @claims += articles.map(article => Claim { article, strength: losing })
  @claimants = articles_of(@claims)
  if @doubt is none and articles.any(article => article != @owner) { @doubt = :rival }
}

// The block stays where it is, and loses no claim or tie.
pub spec fn Verdict.only_adds_doubt_to(self, before: Verdict) -> Bool {
  @owner == before.owner
    and @claims.is_empty() == before.claims.is_empty()
    and (@doubt == :tie) == (before.doubt == :tie)
    and every made in before.claims { @claims.has(made) }
}

pub fn articles_of(claims: [Claim]) -> List<Size> {
  claim every made in claims { result.has(made.article) }
  claim every article in result {
    any made in claims { made.article == article }
  }

  Set.of(claims.map(each => each.article)).keys().sorted()
}
