// The terms and lemmas that show that unexplained.stet does what meaning.stet says. The code knows
// a token by its offset, and meaning.stet by its position among the tokens.
part of unexplained

spec fn Explained.has_room_for(self, tokens: [SharedToken]) -> Bool {
  every token in tokens { token.start < @marks.size }
}

pub spec fn has_token_at(tokens: [SharedToken], offset: Int) -> Bool {
  any token in tokens { token.start == offset }
}

pub spec fn has_evidence_at(finding: Finding, offset: Int) -> Bool {
  any identity in matches_in(finding) { has_token_at(identity.evidence, offset) }
}

pub spec fn offsets_rise(tokens: [SharedToken]) -> Bool {
  every j in 0..tokens.size {
    every i in 0..j { tokens[i].start < tokens[j].start }
  }
}

pub spec fn sources_of(patterns: [Pattern]) -> [Text] { patterns.map(pattern => pattern.source) }

// The findings' evidence is just the tokens that the matching rules rely on.
pub spec fn shows_all_evidence(
  client: Finding,
  engine: Finding,
  platform: Finding,
  rules: [Rule],
  tokens: [SharedToken],
) -> Bool {
  every at, token in tokens {
    is_evidence(rules, tokens, at)
      == (has_evidence_at(client, token.start)
        or has_evidence_at(engine, token.start)
        or has_evidence_at(platform, token.start))
  }
}

pub proof fn evidence_is_all_shown(
  rules: [Rule],
  imitations: [Imitation],
  text: Str,
  plus_is_space: Bool,
  client: Finding,
  engine: Finding,
  platform: Finding,
) {
  spec tokens = tokens_read(text, plus_is_space)

  require ask(rules, :client, text, plus_is_space).has_answer(imitations, client)
  require ask(rules, :engine, text, plus_is_space).has_answer(imitations, engine)
  require ask(rules, :platform, text, plus_is_space).has_answer(imitations, platform)

  claim offsets_rise(tokens) and shows_all_evidence(client, engine, platform, rules, tokens)

  parsed_offsets_rise(text, plus_is_space)
  evidence_is_relied_on(ask(rules, :client, text, plus_is_space), imitations, client)
  evidence_is_relied_on(ask(rules, :engine, text, plus_is_space), imitations, engine)
  evidence_is_relied_on(ask(rules, :platform, text, plus_is_space), imitations, platform)
}

proof fn parsed_offsets_rise(text: Str, plus_is_space: Bool) {
  claim offsets_rise(tokens_read(text, plus_is_space))
}

// A finding's evidence is just the tokens that the matching rules of its kind rely on.
proof fn evidence_is_relied_on(question: Question, imitations: [Imitation], finding: Finding) {
  spec tokens = question.tokens

  require offsets_rise(tokens), question.has_answer(imitations, finding)

  claim every at, token in tokens {
    has_evidence_at(finding, token.start) == any rule in question.rules {
      rule.kind == question.kind and rule_matches(rule, tokens) and relies_on(rule, tokens, at)
    }
  }

  prove every identity in matches_in(finding) {
    every at, token in tokens {
      has_token_at(identity.evidence, token.start)
        == question.supports(identity.name, :evidence, at)
    }
  } by {
    used_is_supported(question, identity.name, at, tokens.size)
  }

  prove every rule in question.rules {
    if rule.kind == question.kind and rule_matches(rule, tokens) {
      has_identity(matches_in(finding), rule.name)
    }
  } by {
    prove if rule.kind == question.kind and rule_matches(rule, tokens) {
      question.matches(rule.name)
    }
  }
}

proof fn used_is_supported(question: Question, name: Str, at: Int, end: Int) {
  require offsets_rise(question.tokens),
    0 <= at < question.tokens.size,
    0 <= end <= question.tokens.size
  claim has_token_at(question.used_by(name, :evidence, end), question.tokens[at].start)
    == (at < end and question.supports(name, :evidence, at))

  if end > 0 { used_is_supported(question, name, at, end - 1) }
}

spec fn Explained.leaves(self, token: Token) -> Bool {
  counts_as_product(token) and token.start < @marks.size and not @marks[token.start]
}

proof fn leftovers_are_unexplained(
  explained: Explained,
  rules: [Rule],
  harmless: [Text],
  tokens: [SharedToken],
  end: Int,
) {
  require 0 <= end <= tokens.size
  require every at, token in tokens {
    explained.leaves(token) == is_unexplained(rules, harmless, tokens, at)
  }

  claim identical(
    tokens[..end].filter(token => explained.leaves(token)),
    unexplained_before(rules, harmless, tokens, end),
  )

  if end > 0 {
    leftovers_are_unexplained(explained, rules, harmless, tokens, end - 1)
  }
}

pub proof fn listed_is_unexplained(
  rules: [Rule],
  harmless: [Text],
  tokens: [SharedToken],
  at: Int,
  end: Int,
) {
  require offsets_rise(tokens), 0 <= at < tokens.size, 0 <= end <= tokens.size
  claim has_token_at(unexplained_before(rules, harmless, tokens, end), tokens[at].start)
    == (at < end and is_unexplained(rules, harmless, tokens, at))

  if end > 0 { listed_is_unexplained(rules, harmless, tokens, at, end - 1) }
}
