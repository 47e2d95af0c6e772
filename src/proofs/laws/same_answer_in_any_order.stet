// Shows that meaning.stet leaves only one answer, which can't depend on the order of the table.
import /src/findings { Finding }
import /src/meaning {
  Question, Role, has_identity, is_ascending, is_sorted_by_name, is_valid_table, unexplained_before,
}
import /src/patterns { SharedToken }
import /src/ranking { Imitation, Ranking }
import /src/rules { Identity, Rule }

// The lists differ at most in their order, and in how often an item is repeated.
pub spec fn have_same_items<T: Exact>(a: [T], b: [T]) -> Bool {
  (every x in a {
    any y in b { identical(x, y) }
  })
    and every y in b {
      any x in a { identical(x, y) }
    }
}

pub proof fn validity_ignores_order(
  rules_a: [Rule],
  a: [Imitation],
  rules_b: [Rule],
  b: [Imitation],
) {
  require have_same_items(rules_a, rules_b), have_same_items(a, b)
  claim is_valid_table(rules_a, a) == is_valid_table(rules_b, b)
}

pub proof fn answer_ignores_order(
  a: Question,
  imitations_a: [Imitation],
  finding_a: Finding,
  b: Question,
  imitations_b: [Imitation],
  finding_b: Finding,
) {
  require are_alike(a, b), have_same_items(imitations_a, imitations_b)
  require a.has_answer(imitations_a, finding_a), b.has_answer(imitations_b, finding_b)
  claim identical(finding_a, finding_b)

  prove every ranking: Ranking {
    ranking.honors(a.kind, imitations_a) == ranking.honors(a.kind, imitations_b)
  }

  prove every name: Text { a.matches(name) == b.matches(name) }
  prove every winner: Text {
    every loser: Text {
      a.sets_aside(imitations_a, winner, loser) == b.sets_aside(imitations_b, winner, loser)
    }
  }

  identities_agree(a, finding_a.best, b, finding_b.best)
  identities_agree(
    a,
    finding_a.set_aside.map(entry => entry.identity),
    b,
    finding_b.set_aside.map(entry => entry.identity),
  )
  prove every at, entry in finding_a.set_aside { identical(entry, finding_b.set_aside[at]) } by {
    names_agree(entry.imitated_by, finding_b.set_aside[at].imitated_by)
  }
}

pub proof fn unexplained_ignores_order(
  rules_a: [Rule],
  a: [Text],
  rules_b: [Rule],
  b: [Text],
  tokens: [SharedToken],
  end: Int,
) {
  require have_same_items(rules_a, rules_b), have_same_items(a, b)
  claim identical(
    unexplained_before(rules_a, a, tokens, end),
    unexplained_before(rules_b, b, tokens, end),
  )

  if end > 0 {
    unexplained_ignores_order(rules_a, a, rules_b, b, tokens, end - 1)
  }
}

spec fn are_alike(a: Question, b: Question) -> Bool {
  have_same_items(a.rules, b.rules) and a.kind == b.kind and identical(a.tokens, b.tokens)
}

proof fn identities_agree(a: Question, xs: [Identity], b: Question, ys: [Identity]) {
  require are_alike(a, b), is_sorted_by_name(xs), is_sorted_by_name(ys)
  require every x in xs { a.yields(x) }, every y in ys { b.yields(y) }
  require every name: Text { has_identity(xs, name) == has_identity(ys, name) }
  claim identical(xs, ys)

  prove every x in xs {
    every y in ys {
      if x.name == y.name { identical(x, y) }
    }
  } by {
    same_tokens_are_used(a, b, x.name, :evidence, a.tokens.size)
  }

  prove every x in xs { has_identity(ys, x.name) }
  prove every y in ys { has_identity(xs, y.name) }
}

pub proof fn names_agree(xs: [Text], ys: [Text]) {
  require is_ascending(xs), is_ascending(ys), every name: Text { xs.has(name) == ys.has(name) }
  claim identical(xs, ys)
}

proof fn same_tokens_are_used(a: Question, b: Question, name: Str, role: Role, end: Int) {
  require are_alike(a, b)
  claim identical(a.used_by(name, role, end), b.used_by(name, role, end))

  if end > 0 { same_tokens_are_used(a, b, name, role, end - 1) }
}
