// The package's laws, about tables and then about versions. This file is only here for its proofs.
// The lemmas that only these laws need are in src/proofs/laws.
import ./src/findings { matches_in }
import ./src/logs { has_spaces_for_plus_signs }
import ./src/meaning {
  Question, are_valid_patterns, ask, counts_as_product, has_identity, is_harmless, is_hit,
  is_unexplained, is_valid_table, name_fits, occurs, tokens_of, tokens_read, unexplained_before,
  unexplained_in, written_version,
}
import ./src/proofs/laws/own_token_matches { a_name_fits_itself }
import ./src/proofs/laws/same_answer_from_a_log {
  answer_ignores_text, findings_read_alike, read_alike, tokens_read_alike, unexplained_ignores_text,
}
import ./src/proofs/laws/same_answer_in_any_order {
  answer_ignores_order, have_same_items, unexplained_ignores_order, validity_ignores_order,
}
import ./src/ranking { Imitation, is_imitated }
import ./src/rules { Kind, Rule }
import ./src/tables { Report, Table }
import ./src/unexplained {
  evidence_is_all_shown, has_evidence_at, has_token_at, listed_is_unexplained,
}
import ./src/version {
  Version, earlier_suffix_is_listed, first_word, has_suffix, is_listed, is_number_at, prefix_size,
  smaller_number_precedes, value,
}

// The whole answer follows from the caller's own table and string. It's none if the table is
// refused.
pub fn the_answer_is_exact(
  rules: [Rule],
  imitations: [Imitation],
  harmless: [Text],
  text: Str,
  plus_is_space: Bool,
) -> Report? {
  claim (result is not none) == (is_valid_table(rules, imitations) and are_valid_patterns(harmless))
  claim if result is some(report) {
    every kind: Kind {
      ask(rules, kind, text, plus_is_space).has_answer(imitations, report.of(kind))
    }
  }

  claim if result is some(report) {
    identical(report.unexplained, unexplained_in(rules, harmless, text, plus_is_space))
  }

  known = (Table(rules, imitations).with_harmless(harmless)) catch _ { return none }
  known.identify(text, plus_is_space)
}

// Each match is either named or set aside, and if anything matched, something is named.
pub fn no_match_is_lost_or_made_up(
  rules: [Rule],
  imitations: [Imitation],
  text: Str,
  plus_is_space: Bool,
  kind: Kind,
) -> Report {
  spec question = ask(rules, kind, text, plus_is_space)

  claim succeeds == is_valid_table(rules, imitations)
  claim if succeeds {
    every name: Text {
      has_identity(matches_in(result.of(kind)), name) == question.matches(name)
    }
  }

  claim if succeeds {
    every name: Text {
      if question.matches(name) { result.of(kind).best.size > 0 }
    }
  }

  Table(rules, imitations).identify(text, plus_is_space)
}

// Wherever a table lists an imitation, the original is never named while its imitator matches.
pub fn an_imitator_always_wins(
  rules: [Rule],
  imitations: [Imitation],
  text: Str,
  plus_is_space: Bool,
) -> Report {
  claim succeeds == is_valid_table(rules, imitations)
  claim if succeeds {
    every imitation in imitations {
      if has_identity(matches_in(result.of(imitation.kind)), imitation.name) {
        not has_identity(result.of(imitation.kind).best, imitation.imitates)
      }
    }
  }

  claim if succeeds {
    every imitation in imitations {
      if ask(rules, imitation.kind, text, plus_is_space).matches(imitation.name) {
        not has_identity(result.of(imitation.kind).best, imitation.imitates)
      }
    }
  }

  report = Table(rules, imitations).identify(text, plus_is_space)

  // Without this step, the prover needs a long search.
  prove every imitation in imitations {
    question = ask(rules, imitation.kind, text, plus_is_space)
    if has_identity(matches_in(report.of(imitation.kind)), imitation.name) {
      question.sets_aside(imitations, imitation.name, imitation.imitates)
    }
  }

  report
}

// A match that nothing is said to imitate is always named, whatever else matches. This doesn't
// rely on how meaning.stet defines a chain of imitations.
pub fn an_unranked_match_is_named(
  rules: [Rule],
  imitations: [Imitation],
  text: Str,
  plus_is_space: Bool,
  kind: Kind,
) -> Report {
  claim succeeds == is_valid_table(rules, imitations)
  claim if succeeds {
    every name: Text {
      if ask(rules, kind, text, plus_is_space).matches(name)
          and not is_imitated(imitations, kind, name) {
        has_identity(result.of(kind).best, name)
      }
    }
  }

  Table(rules, imitations).identify(text, plus_is_space)
}

// A token that ends in a version matches no other version, so a rule that missed its own token
// would be useless. No table that's accepted has one, though a rule may need its `also` as well.
pub fn a_rule_matches_its_own_token(rules: [Rule], imitations: [Imitation], rule: Rule) -> Report {
  claim succeeds == is_valid_table(rules, imitations)
  claim if succeeds
      and rules.has(rule)
      and rule.also.is_empty()
      and written_version(rule) is not none {
    has_identity(matches_in(result.of(rule.kind)), rule.name)
  } by {
    prove every word in tokens_of(rule.token) {
      name_fits(word.name.bytes.lower_ascii(), word.name.bytes.lower_ascii())
    } by {
      a_name_fits_itself(word.name.bytes.lower_ascii())
    }

    prove is_hit(rule, tokens_of(rule.token), 0)
    prove ask(rules, rule.kind, rule.token, false).matches(rule.name)
  }

  Table(rules, imitations).identify(rule.token)
}

// A product is listed exactly when it isn't harmless, and the report doesn't show it as evidence.
pub fn no_product_goes_unnoticed(
  rules: [Rule],
  imitations: [Imitation],
  harmless: [Text],
  text: Str,
  plus_is_space: Bool,
) -> Report {
  spec tokens = tokens_read(text, plus_is_space)

  claim succeeds == (is_valid_table(rules, imitations) and are_valid_patterns(harmless))
  claim if succeeds {
    every at, token in tokens {
      has_token_at(result.unexplained, token.start)
        == (counts_as_product(token)
          and not is_harmless(harmless, tokens, at)
          and not has_evidence_at(result.client, token.start)
          and not has_evidence_at(result.engine, token.start)
          and not has_evidence_at(result.platform, token.start))
    }
  }

  report = Table(rules, imitations).with_harmless(harmless).identify(text, plus_is_space)
  proof evidence_is_all_shown(
    rules,
    imitations,
    text,
    plus_is_space,
    report.of(:client),
    report.of(:engine),
    report.of(:platform),
  )
  prove every at, token in tokens {
    has_token_at(report.unexplained, token.start) == is_unexplained(rules, harmless, tokens, at)
  } by {
    listed_is_unexplained(rules, harmless, tokens, at, tokens.size)
  }

  report
}

// An identity is only in the answer if the string has none of the exceptions of one of its rules.
pub fn an_exception_always_stops_its_rule(
  rules: [Rule],
  imitations: [Imitation],
  text: Str,
  plus_is_space: Bool,
  kind: Kind,
) -> Report {
  claim succeeds == is_valid_table(rules, imitations)
  claim if succeeds {
    every identity in matches_in(result.of(kind)) {
      any rule in rules {
        rule.kind == kind and rule.name == identity.name and every exception in rule.exceptions {
          not occurs(exception, tokens_read(text, plus_is_space))
        }
      }
    }
  }

  Table(rules, imitations).identify(text, plus_is_space)
}

// So the laws above that have no harmless tokens hold with any.
pub fn harmless_tokens_change_no_finding(
  rules: [Rule],
  imitations: [Imitation],
  harmless: [Text],
  text: Str,
  plus_is_space: Bool,
) -> (Report, Report) {
  claim succeeds == (is_valid_table(rules, imitations) and are_valid_patterns(harmless))
  claim if succeeds {
    every kind: Kind { identical(result.0.of(kind), result.1.of(kind)) }
  }

  plain = Table(rules, imitations).identify(text, plus_is_space)
  quieter = Table(rules, imitations).with_harmless(harmless).identify(text, plus_is_space)
  prove every kind: Kind { identical(plain.of(kind), quieter.of(kind)) } by {
    answer_ignores_order(
      ask(rules, kind, text, plus_is_space),
      imitations,
      plain.of(kind),
      ask(rules, kind, text, plus_is_space),
      imitations,
      quieter.of(kind),
    )
  }

  (plain, quieter)
}

// A log's string gets the answer of the string with spaces. Only a token's text may differ.
pub fn a_log_is_read_as_if_it_had_spaces(
  rules: [Rule],
  imitations: [Imitation],
  harmless: [Text],
  logged: Str,
  spaced: Str,
) -> (Report, Report) {
  proved require has_spaces_for_plus_signs(spaced.bytes, logged.bytes)

  claim succeeds == (is_valid_table(rules, imitations) and are_valid_patterns(harmless))
  claim if succeeds {
    every kind: Kind { findings_read_alike(result.0.of(kind), result.1.of(kind)) }
  }

  claim if succeeds { read_alike(result.0.unexplained, result.1.unexplained) }

  known = Table(rules, imitations).with_harmless(harmless)
  from_log = known.identify(logged, plus_is_space: true)
  ordinary = known.identify(spaced)
  proof tokens_read_alike(logged, spaced)
  prove every kind: Kind { findings_read_alike(from_log.of(kind), ordinary.of(kind)) } by {
    answer_ignores_text(
      ask(rules, kind, logged, true),
      from_log.of(kind),
      ask(rules, kind, spaced, false),
      ordinary.of(kind),
      imitations,
    )
  }

  spec tokens = tokens_read(logged, true)
  proof unexplained_ignores_text(rules, harmless, tokens, tokens_read(spaced, false), tokens.size)
  (from_log, ordinary)
}

// A caller that doesn't ask is answered from the tokens of the string as it stands, and `parse`
// never ends one of those at a "+".
pub fn a_plus_sign_is_ordinary_unless_asked(
  rules: [Rule],
  imitations: [Imitation],
  harmless: [Text],
  text: Str,
) -> Report {
  spec tokens = tokens_of(text)

  claim succeeds == (is_valid_table(rules, imitations) and are_valid_patterns(harmless))
  claim if succeeds {
    every kind: Kind {
      Question { rules, kind, tokens }.has_answer(imitations, result.of(kind))
    }
  }

  claim if succeeds {
    identical(result.unexplained, unexplained_before(rules, harmless, tokens, tokens.size))
  }

  Table(rules, imitations).with_harmless(harmless).identify(text)
}

// Two tables that list the same things are both refused, or give the very same report.
pub fn order_never_matters(
  rules: [Rule],
  imitations: [Imitation],
  harmless: [Text],
  reordered_rules: [Rule],
  reordered_imitations: [Imitation],
  reordered_harmless: [Text],
  text: Str,
  plus_is_space: Bool,
) -> (Report?, Report?) {
  spec is_reordered = have_same_items(rules, reordered_rules)
    and have_same_items(imitations, reordered_imitations)
    and have_same_items(harmless, reordered_harmless)

  claim (result.0 is not none)
    == (is_valid_table(rules, imitations) and are_valid_patterns(harmless))
  claim if is_reordered { identical(result.0, result.1) } by {
    // Either both tables are accepted, or neither is.
    validity_ignores_order(rules, imitations, reordered_rules, reordered_imitations)
    if result.0 is some(a) and result.1 is some(b) {
      if is_reordered {
        unexplained_ignores_order(
          rules,
          harmless,
          reordered_rules,
          reordered_harmless,
          tokens_read(text, plus_is_space),
          tokens_read(text, plus_is_space).size,
        )
      }

      prove every kind: Kind { identical(a.of(kind), b.of(kind)) } by {
        answer_ignores_order(
          ask(rules, kind, text, plus_is_space),
          imitations,
          a.of(kind),
          ask(reordered_rules, kind, text, plus_is_space),
          reordered_imitations,
          b.of(kind),
        )
      }
    }
  }

  (
    the_answer_is_exact(rules, imitations, harmless, text, plus_is_space),
    the_answer_is_exact(
      reordered_rules, reordered_imitations, reordered_harmless, text, plus_is_space,
    ),
  )
}

// If two versions are written alike up to a number, the smaller number comes first, however long
// the numbers are and whatever follows them.
pub proof fn numbers_compare_by_value(a: Text, b: Text, start: Int, a_end: Int, b_end: Int) {
  require is_number_at(a.bytes, start, a_end), is_number_at(b.bytes, start, b_end)
  require a.bytes[..start] == b.bytes[..start]
  require value(a.bytes[start..a_end]) < value(b.bytes[start..b_end])
  claim Version(a).is_before(Version(b))

  smaller_number_precedes(a.bytes, a_end, b.bytes, b_end, start, prefix_size(a.bytes), [])
}

// A suffix only makes a version earlier if its first word is one that README.md lists. Otherwise a
// caller who turns away old clients would turn away current ones too.
pub proof fn only_a_listed_suffix_is_earlier(base: Text, whole: Text) {
  require has_suffix(whole.bytes, base.bytes)
  claim if Version(whole).is_before(Version(base)) { is_listed(first_word(whole.bytes, base.size)) }

  earlier_suffix_is_listed(whole.bytes, base.bytes, prefix_size(base.bytes), [])
}

// Versions fall into one order, so a range or a highest version always means something.
pub proof fn order_is_total(a: Version, b: Version, c: Version) {
  claim (a == b) == (not a.is_before(b) and not b.is_before(a))
  claim not (a.is_before(b) and b.is_before(a))
  claim if a.is_before(c) { a.is_before(b) or b.is_before(c) }
  claim a.is_at_least(b) == (a == b or b.is_before(a))
}
