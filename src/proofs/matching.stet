// The terms and lemmas that show that matching.stet does what meaning.stet says.
part of matching

pub spec fn RuleSet.question(self, tokens: [SharedToken]) -> Question {
  Question { rules: @rules, kind: @kind, tokens }
}

// Each one comes from a rule of this kind, and is filed under its token's first name.
spec fn holds_only(by_first_name: Map<Text, List<CheckedRule>>, kind: Kind, rules: [Rule]) -> Bool {
  every first_name, filed in by_first_name {
    every checked in filed {
      checked.token.first_name() is some(name)
        and name == first_name
        and comes_from(checked, kind, rules)
    }
  }
}

spec fn comes_from(checked: CheckedRule, kind: Kind, rules: [Rule]) -> Bool {
  checked.rule.kind == kind and any rule in rules { identical(rule, checked.rule) }
}

spec fn holds(
  by_first_name: Map<Text, List<CheckedRule>>,
  starred: [CheckedRule],
  rule: Rule,
) -> Bool {
  (any checked in starred { identical(checked.rule, rule) }) or any _, filed in by_first_name {
    any checked in filed { identical(checked.rule, rule) }
  }
}

// This is why a string only has to try the rules that are filed under its own names.
proof fn only_indexed_rules_match(checked: CheckedRule, index: TokenIndex) {
  claim if rule_matches(checked.rule, index.tokens) and checked.token.first_name() is some(name) {
    index.positions.has(name)
  }
}

spec fn is_inside(occurrences: [Occurrence], at: Int) -> Bool {
  any found in occurrences { found.first <= at <= found.last }
}

spec fn ends_at(occurrences: [Occurrence], at: Int) -> Bool {
  any found in occurrences { found.last == at }
}

spec fn Support.of(self, role: Role) -> BitSet {
  match role {
    :evidence => @evidence
    :version => @versions
  }
}

spec fn Support.is_within(self, tokens: [SharedToken]) -> Bool {
  is_below(@evidence, tokens.size) and is_below(@versions, tokens.size)
}

spec fn is_below(positions: BitSet, end: Int) -> Bool {
  every at: Size {
    if positions.has(at) { at < end }
  }
}

spec fn has_use(supports: Supports, name: Str, role: Role, at: Size) -> Bool {
  supports.get(name) is some(support) and support.of(role).has(at)
}

// It holds just what it held before, and what those of the rules that match use.
spec fn is_pooled(
  supports: Supports,
  before: Supports,
  candidates: [CheckedRule],
  tokens: [SharedToken],
) -> Bool {
  (every name: Text {
    supports.has(name)
      == (before.has(name) or any checked in candidates {
        checked.rule.name == name and rule_matches(checked.rule, tokens)
      })
  })
    and every name: Text {
      every role: Role {
        every at: Size {
          has_use(supports, name, role, at)
            == (has_use(before, name, role, at) or any checked in candidates {
              checked.rule.name == name
                and rule_matches(checked.rule, tokens)
                and uses_token(checked.rule, tokens, role, at)
            })
        }
      }
    }
}

// Each identity matches, and each of its positions is used by one of its matching rules.
spec fn has_nothing_extra(supports: Supports, question: Question) -> Bool {
  every name: Text {
    (if supports.has(name) { question.matches(name) }) and every role: Role {
      every at: Size {
        if has_use(supports, name, role, at) { question.supports(name, role, at) }
      }
    }
  }
}

// If the rule matches, its identity's support has all that it uses.
spec fn includes(supports: Supports, rule: Rule, tokens: [SharedToken]) -> Bool {
  if rule_matches(rule, tokens) {
    supports.has(rule.name) and every role: Role {
      every at: Size {
        if uses_token(rule, tokens, role, at) { has_use(supports, rule.name, role, at) }
      }
    }
  }
}

// The tokens at those of the positions that are before `end`.
spec fn picked(positions: BitSet, tokens: [SharedToken], end: Int) -> [SharedToken] {
  if not 0 < end <= min(tokens.size, Size.max_items()) { return [] }
  earlier = picked(positions, tokens, end - 1)
  if positions.has(end - 1) { earlier + [tokens[end - 1]] } else { earlier }
}

proof fn picked_in_order(
  positions: BitSet,
  tokens: [SharedToken],
  end: Int,
  in_order: [Size],
  found: [SharedToken],
) {
  require 0 <= end <= tokens.size <= Size.max_items(), found.size == in_order.size
  require every j in 0..in_order.size {
    every i in 0..j { in_order[i] < in_order[j] }
  }

  require every i, at in in_order {
    at < end and positions.has(at) and identical(found[i], tokens[at])
  }

  require every at in 0..end {
    if positions.has(at) { in_order.has(at) }
  }

  claim identical(found, picked(positions, tokens, end))
  decreases end

  if end == 0 { return }
  rest = if positions.has(end - 1) { found.size - 1 } else { found.size }
  picked_in_order(positions, tokens, end - 1, in_order[..rest], found[..rest])
}

proof fn picked_is_used(positions: BitSet, question: Question, name: Str, role: Role, end: Int) {
  require 0 <= end <= question.tokens.size <= Size.max_items()
  require every at in 0..end { positions.has(at) == question.supports(name, role, at) }
  claim identical(picked(positions, question.tokens, end), question.used_by(name, role, end))

  if end > 0 { picked_is_used(positions, question, name, role, end - 1) }
}
