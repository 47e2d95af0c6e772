// The terms and lemmas that show that rules.stet does what meaning.stet says.
part of rules

// Each matcher comes from a rule of this kind, and is filed under its token's first name.
spec fn holds_only(matchers: Map<Text, List<Matcher>>, kind: Kind, rules: [Rule]) -> Bool {
  every first_name, candidates in matchers {
    every matcher in candidates {
      matcher.token.first_name() is some(name)
        and name == first_name
        and matcher.comes_from(kind, rules)
    }
  }
}

spec fn Matcher.comes_from(self, kind: Kind, rules: [Rule]) -> Bool {
  @rule.kind == kind and any rule in rules { identical(rule, @rule) }
}

spec fn holds(matchers: Map<Text, List<Matcher>>, starred: [Matcher], rule: Rule) -> Bool {
  (any matcher in starred { identical(matcher.rule, rule) }) or any _, candidates in matchers {
    any matcher in candidates { identical(matcher.rule, rule) }
  }
}

// This is why a string only has to try the rules that are filed under its own names.
proof fn only_indexed_rules_match(matcher: Matcher, index: TokenIndex) {
  claim if rule_matches(matcher.rule, index.tokens) and matcher.token.first_name() is some(name) {
    index.positions.has(name)
  }
}

spec fn is_inside(occurrences: [Occurrence], at: Int) -> Bool {
  any found in occurrences { found.first <= at <= found.last }
}

spec fn ends_at(occurrences: [Occurrence], at: Int) -> Bool {
  any found in occurrences { found.last == at }
}

spec fn Support.of(self, role: Role) -> Set<Size> {
  match role {
    :evidence => @evidence
    :version => @versions
  }
}

spec fn Support.is_within(self, tokens: [SharedToken]) -> Bool {
  (every at in @evidence { at < tokens.size }) and every at in @versions { at < tokens.size }
}

// It holds just what those of the rules that match use.
spec fn Support.is_pooled_from(self, matchers: [read Matcher], tokens: [SharedToken]) -> Bool {
  every role: Role {
    every at: Size {
      @of(role).has(at) == any matcher in matchers {
        rule_matches(matcher.rule, tokens) and uses_token(matcher.rule, tokens, role, at)
      }
    }
  }
}

// Each matcher comes from a rule of this kind, and is listed under its identity's name.
spec fn are_grouped(candidates: Map<Text, List<read Matcher>>, kind: Kind, rules: [Rule]) -> Bool {
  every name, matchers in candidates {
    every matcher in matchers {
      matcher.rule.name == name and matcher.comes_from(kind, rules)
    }
  }
}

// If the rule matches, it's among its identity's candidates.
spec fn includes(
  candidates: Map<Text, List<read Matcher>>,
  rule: Rule,
  tokens: [SharedToken],
) -> Bool {
  if rule_matches(rule, tokens) {
    candidates.get(rule.name) is some(matchers)
      and any matcher in matchers { identical(matcher.rule, rule) }
  }
}

// The tokens at those of the positions that are before `end`.
spec fn picked(positions: Set<Size>, tokens: [SharedToken], end: Int) -> [SharedToken] {
  if not 0 < end <= min(tokens.size, Size.max_items()) { return [] }
  earlier = picked(positions, tokens, end - 1)
  if positions.has(end - 1) { earlier + [tokens[end - 1]] } else { earlier }
}

proof fn picked_in_order(
  positions: Set<Size>,
  tokens: [SharedToken],
  end: Int,
  in_order: [Size],
  found: [SharedToken],
) {
  require 0 <= end <= tokens.size <= Size.max_items(), found.size == in_order.size
  require every j in 0..in_order.size {
    every i in 0..j { in_order[i] < in_order[j] }
  }

  require every i, at in in_order {
    at < end and positions.has(at) and identical(found[i], tokens[at])
  }

  require every at in 0..end {
    if positions.has(at) { in_order.has(at) }
  }

  claim identical(found, picked(positions, tokens, end))
  decreases end

  if end == 0 { return }
  rest = if positions.has(end - 1) { found.size - 1 } else { found.size }
  picked_in_order(positions, tokens, end - 1, in_order[..rest], found[..rest])
}

proof fn picked_is_used(positions: Set<Size>, question: Question, name: Str, role: Role, end: Int) {
  require 0 <= end <= question.tokens.size <= Size.max_items()
  require every at in 0..end { positions.has(at) == question.supports(name, role, at) }
  claim identical(picked(positions, question.tokens, end), question.used_by(name, role, end))

  if end > 0 { picked_is_used(positions, question, name, role, end - 1) }
}
