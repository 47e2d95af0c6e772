// Shows that a log's string and the string with spaces have answers that differ only in their
// tokens' text.
import /src/findings { Finding }
import /src/logs { has_spaces_for_plus_signs }
import /src/meaning {
  Question, Role, counts_as_product, covers, has_identity, is_highest, is_sorted_by_name,
  reads_version, relies_on, rule_matches, tokens_read, unexplained_before,
}
import /src/patterns { SharedToken }
import /src/ranking { Imitation }
import /src/rules { Identity, Rule }
import /src/syntax { Token }
import /src/version { Version }
import ./same_answer_in_any_order { names_agree }

// The tokens differ at most in their text.
pub spec fn read_alike(a: [SharedToken], b: [SharedToken]) -> Bool {
  a.size == b.size and every at, token in a {
    identical(Token { ..token, text: b[at].text }, b[at])
      and counts_as_product(token) == counts_as_product(b[at])
  }
}

pub spec fn identities_read_alike(a: [Identity], b: [Identity]) -> Bool {
  a.size == b.size and every at, identity in a {
    identity.name == b[at].name
      and identical(identity.version, b[at].version)
      and read_alike(identity.evidence, b[at].evidence)
  }
}

pub spec fn findings_read_alike(a: Finding, b: Finding) -> Bool {
  identities_read_alike(a.best, b.best)
    and identities_read_alike(
      a.set_aside.map(entry => entry.identity),
      b.set_aside.map(entry => entry.identity),
    )
    and every at, entry in a.set_aside { identical(entry.imitated_by, b.set_aside[at].imitated_by) }
}

pub proof fn tokens_read_alike(logged: Str, spaced: Str) {
  require has_spaces_for_plus_signs(spaced.bytes, logged.bytes)
  claim read_alike(tokens_read(logged, true), tokens_read(spaced, false))
}

proof fn rules_ignore_text(a: [SharedToken], b: [SharedToken]) {
  require read_alike(a, b)
  claim every rule: Rule { rule_matches(rule, a) == rule_matches(rule, b) }
  claim every rule: Rule {
    every at in 0..a.size { relies_on(rule, a, at) == relies_on(rule, b, at) }
  }

  claim every rule: Rule {
    every at in 0..a.size { reads_version(rule, a, at) == reads_version(rule, b, at) }
  }

  claim every pattern: Text {
    every at in 0..a.size { covers(pattern, a, at) == covers(pattern, b, at) }
  }
}

pub proof fn answer_ignores_text(
  a: Question,
  finding_a: Finding,
  b: Question,
  finding_b: Finding,
  imitations: [Imitation],
) {
  require differ_in_text(a, b)
  require a.has_answer(imitations, finding_a), b.has_answer(imitations, finding_b)
  claim findings_read_alike(finding_a, finding_b)

  rules_ignore_text(a.tokens, b.tokens)
  prove every winner: Text {
    every loser: Text {
      a.sets_aside(imitations, winner, loser) == b.sets_aside(imitations, winner, loser)
    }
  }

  identities_ignore_text(a, finding_a.best, b, finding_b.best)
  identities_ignore_text(
    a,
    finding_a.set_aside.map(entry => entry.identity),
    b,
    finding_b.set_aside.map(entry => entry.identity),
  )
  prove every at, entry in finding_a.set_aside {
    identical(entry.imitated_by, finding_b.set_aside[at].imitated_by)
  } by {
    names_agree(entry.imitated_by, finding_b.set_aside[at].imitated_by)
  }
}

pub proof fn unexplained_ignores_text(
  rules: [Rule],
  harmless: [Text],
  a: [SharedToken],
  b: [SharedToken],
  end: Int,
) {
  require read_alike(a, b)
  claim read_alike(
    unexplained_before(rules, harmless, a, end),
    unexplained_before(rules, harmless, b, end),
  )

  rules_ignore_text(a, b)
  if end > 0 { unexplained_ignores_text(rules, harmless, a, b, end - 1) }
}

spec fn differ_in_text(a: Question, b: Question) -> Bool {
  identical(a.rules, b.rules) and a.kind == b.kind and read_alike(a.tokens, b.tokens)
}

proof fn identities_ignore_text(a: Question, xs: [Identity], b: Question, ys: [Identity]) {
  require differ_in_text(a, b), is_sorted_by_name(xs), is_sorted_by_name(ys)
  require every x in xs { a.yields(x) }, every y in ys { b.yields(y) }
  require every name: Text { has_identity(xs, name) == has_identity(ys, name) }
  claim identities_read_alike(xs, ys)

  names_agree(xs.map(x => x.name), ys.map(y => y.name))
  prove every at, x in xs { read_alike(x.evidence, ys[at].evidence) } by {
    used_ignores_text(a, b, x.name, :evidence, a.tokens.size)
  }

  prove every at, x in xs { identical(x.version, ys[at].version) } by {
    highest_ignores_text(
      x.version,
      a.used_by(x.name, :version, a.tokens.size),
      ys[at].version,
      b.used_by(x.name, :version, a.tokens.size),
    )
  }
}

proof fn used_ignores_text(a: Question, b: Question, name: Str, role: Role, end: Int) {
  require differ_in_text(a, b)
  claim read_alike(a.used_by(name, role, end), b.used_by(name, role, end))

  rules_ignore_text(a.tokens, b.tokens)
  if end > 0 { used_ignores_text(a, b, name, role, end - 1) }
}

proof fn highest_ignores_text(x: Version?, a: [SharedToken], y: Version?, b: [SharedToken]) {
  require read_alike(a, b), is_highest(x, a), is_highest(y, b)
  claim identical(x, y)
}
