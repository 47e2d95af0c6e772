// Checks a rule for mistakes, and parses it for matching.stet.
import ./meaning {
  has_digit_or_letter, is_in_range, is_valid_pattern, is_valid_rule, occurs, tokens_of, version_of,
}
import ./patterns { Pattern, TokenIndex }
import ./rules { Flaw, Rule }
import ./syntax
import ./version { Version, is_all_punctuation }

// A rule that has no mistake, with its tokens and versions parsed.
pub type CheckedRule {
  pub readonly name: Text,
  pub readonly token: Pattern,
  pub readonly also: List<Pattern>,
  exceptions: List<Pattern>,
  at_least: Version?,
  below: Version?,
  pub readonly version: ParsedSource,
  pub readonly rule: ProofOnly<Rule>,
}
  claim @name == @rule.name and @token.source == @rule.token
  claim @also.size == @rule.also.size
    and every at, pattern in @also { pattern.source == @rule.also[at] }
  claim @exceptions.size == @rule.exceptions.size
    and every at, pattern in @exceptions { pattern.source == @rule.exceptions[at] }
  claim identical(@at_least, version_of(@rule.at_least))
  claim identical(@below, version_of(@rule.below))
  claim (@at_least is none) == (@rule.at_least is none)
    and (@below is none) == (@rule.below is none)
  claim match @version {
    :own => @rule.version is :own
    :from(pattern) => @rule.version is :from(text) and text == pattern.source
    :unknown => @rule.version is :unknown
  }

pub type ParsedSource = own | from(Pattern) | unknown

pub fn CheckedRule.new(rule: Rule) -> CheckedRule fails Flaw {
  claim succeeds == is_valid_rule(rule)
  claim if succeeds { identical(result.rule, rule) }

  if rule.name.is_blank() { fail :blank_name }

  at_least = rule.at_least.map(text => parse_bound(text))
  below = rule.below.map(text => parse_bound(text))
  if at_least is some(low) and below is some(high) and low.is_at_least(high) { fail :empty_range }

  checked = CheckedRule {
    name: rule.name,
    token: parse_pattern(rule.token),
    also: rule.also.map(text => parse_pattern(text)),
    exceptions: rule.exceptions.map(text => parse_pattern(text, if_blank: :blank_exception)),
    at_least,
    below,
    version: match rule.version {
      :own => :own
      :from(text) => :from(parse_pattern(text))
      :unknown => :unknown
    },
    rule: proof_only(rule),
  }

  written = checked.token.last_version()
  if written is not none and not checked.allows(written) { fail :token_out_of_range }
  if checked.excepts(rule.token) or rule.also.any(text => checked.excepts(text)) {
    fail :excepts_itself
  }

  checked
}

// Any text is a version, so a setting that was left blank would otherwise be read as 0.
fn parse_bound(text: Str) -> Version {
  claim succeeds == has_digit_or_letter(text)

  if is_all_punctuation(text) { fail Flaw.blank_bound }
  Version(text)
}

fn parse_pattern(text: Str, if_blank: Flaw = :blank_token) -> Pattern {
  claim succeeds == is_valid_pattern(text)
  claim if succeeds { result.source == text }

  Pattern.parse(text) catch flaw {
    match flaw {
      :blank => fail if_blank
      :only_stars => fail Flaw.only_stars
      :misplaced_star => fail Flaw.misplaced_star
    }
  }
}

// Whether one of the rule's exceptions occurs in a token, if that's read as a string.
fn CheckedRule.excepts(self, text: Str) -> Bool {
  claim result == any exception in @rule.exceptions { occurs(exception, tokens_of(text)) }

  not @exceptions.is_empty() and @has_exception_in(TokenIndex(syntax.parse(text).tokens))
}

pub fn CheckedRule.has_exception_in(self, index: TokenIndex) -> Bool {
  claim result == any exception in @rule.exceptions { occurs(exception, index.tokens) }

  @exceptions.any(pattern => pattern.occurs_in(index))
}

// A token with no version is outside every range.
pub fn CheckedRule.allows(self, found: Version?) -> Bool {
  claim result == is_in_range(@rule, found)

  version = found else return @at_least is none and @below is none
  if @at_least is some(low) and version.is_before(low) { return false }
  if @below is some(high) and version.is_at_least(high) { return false }
  true
}
