// Compares the package with a slow, plain model, which works on generated values and never parses.
import clientid { BadRule, CircularImitation, Identity, Imitation, Kind, Rule, Table }
import random

// With so few names and numbers, rules and strings often overlap.
table Word | text: Str {
  x        | "x"
  y        | "y"
  z        | "z"
  xyz      | "xyz"
  x_first  | "x*"
  y_inside | "*y*"
  z_last   | "*z"
}

type Number = Int where 8 <= it <= 11

// These are in the order of their bytes, which isn't that of their letters.
table Name | text: Str {
  a        | "Edge"
  b        | "Opera"
  c        | "curl"
  d        | "edge"
}

table Gap   | text: Str {
  space     | " "
  semicolon | "; "
  open      | " ("
  close     | ") "
}

// The same token is "x/9" or, in the other spelling, "X 09.0".
data ModelToken { gap: Gap, word: Word, version: Number?, is_respelled: Bool }

type RuleIndex = Int where 0 <= it < 8
type Phrase = List<ModelToken> where 1 <= it.size <= 3
type Phrases = List<Phrase> where it.size <= 3
type ModelSource = own | from(Phrase) | unknown

data ModelRule {
  name: Name,
  token: Phrase,
  also: Phrases,
  at_least: Number?,
  below: Number?,
  source: ModelSource,
  exceptions: Phrases,
}

// A random string seldom has a long phrase, so it also gets copies of the rules' phrases. Each of
// their words keeps its version, or has it replaced by the one here. If the rule has an exception
// at that index, it's copied too.
data Echo { rule: RuleIndex, versions: [Number?; 3], exception: RuleIndex }
data Link { name: Name, imitates: Name }

// The evidence is a list of offsets in the string.
data Match { name: Text, version: Text?, evidence: List<Int>, imitated_by: List<Text> }

test "the answer is the model's, in any order of the table" (
  kind: Kind,
  model_rules: [ModelRule; 8],
  links: [Link?; 4],
  random_tokens: List<ModelToken>,
  echoes: [Echo?; 4],
  harmless: Phrases,
  seed: u32,
) {
  // A useless rule is refused, so only the model gets those. They have to match nothing.
  var rules = List<Rule>()
  for rule in model_rules {
    if rule.can_match() {
      rules.push(rule.real(kind))
    } else {
      expect Table([rule.real(kind)], []) fails BadRule { .. }
    }
  }

  for name in Name.all { rules.push(Rule { kind, name: name.text, token: "absent" }) }

  listed = links.filter_map(link => link)
  var imitations =
    listed.map(link => Imitation { kind, name: link.name.text, imitates: link.imitates.text })
  if Name.all.any(name => leads_to(listed, name, name)) {
    expect Table(rules, imitations) fails CircularImitation { .. }
    return
  }

  tokens =
    random_tokens + echoes.filter_map(echo => echo).flat_map(echo => echo.tokens(model_rules))
  text = spell(tokens)
  var harmless_tokens = harmless.map(phrase => spell(phrase))
  known = Table(rules, imitations).with_harmless(harmless_tokens)
  report = known.identify(text)
  expected = model_matches(model_rules, listed, tokens)

  // The answer is the same from a log, whichever of the spaces are written as "+".
  var rng = random.new(seed), logged = ""
  for c in text.chars {
    logged.push_char(if c == ' ' and rng.below(4) > 0 { '+' } else { c })
  }

  for answer in [report, known.identify(logged, plus_is_space: true)] {
    expect answer.of(kind).best.map(identity => as_match(identity, []))
      == expected.filter(found => found.imitated_by.is_empty())
    expect answer.of(kind).set_aside.map(entry => as_match(entry.identity, entry.imitated_by))
      == expected.filter(found => not found.imitated_by.is_empty())
    expect Kind.all.all(other => other == kind or answer.of(other).best.is_empty())
    expect answer.unexplained.map(token => Int(token.start))
      == model_unexplained(expected, harmless, tokens)
  }

  rng.shuffle(edit rules)
  rng.shuffle(edit imitations)
  rng.shuffle(edit harmless_tokens)
  expect Table(rules, imitations).with_harmless(harmless_tokens).identify(text) == report

  plain = Table(rules, imitations).identify(text)
  expect Kind.all.all(other => plain.of(other) == report.of(other))
  expect plain.unexplained.map(token => Int(token.start)) == model_unexplained(expected, [], tokens)
}

test "a rule of two words matches as in the model, wherever the versions are" {
  versions: List<Number?> = [none, 9, 10]
  var phrases = List<Phrase>()
  for first in versions {
    for second in versions {
      for gap in [Gap.space, :semicolon] {
        phrases.push([
          ModelToken { gap: :space, word: :x, version: first, is_respelled: false },
          ModelToken { gap, word: :y, version: second, is_respelled: true },
        ])
      }
    }
  }

  ranges: List<(Number?, Number?)> = [(none, none), (10, none), (none, 10), (9, 10)]
  for token in phrases {
    for (at_least, below) in ranges {
      for source in [ModelSource.own, :from(phrases[0])] {
        rule = ModelRule { name: :a, token, also: [], at_least, below, source, exceptions: [] }
        if not rule.can_match() {
          expect Table([rule.real(:client)], []) fails BadRule { .. }
          continue
        }

        known = Table([rule.real(:client)], [])
        for tokens in phrases {
          expect known.identify(spell(tokens)).client.best.map(identity => as_match(identity, []))
            == model_matches([rule], [], tokens)
        }
      }
    }
  }
}

fn model_matches(rules: [ModelRule], links: [Link], tokens: [ModelToken]) -> List<Match> {
  matching = rules.filter(rule => rule.matches(tokens))
  names = Name.all.filter(name => matching.any(rule => rule.name == name))
  names.map(name => {
    own_rules = matching.filter(rule => rule.name == name)
    used = own_rules.flat_map(rule => rule.evidence(tokens))
    sources = own_rules.flat_map(rule => rule.sources(tokens))

    var evidence = List<Int>(), highest = 0, version: Text? = none
    for at, token in tokens {
      if used.any(span => span.first <= at <= span.last) { evidence.push(offset_of(tokens, at)) }

      if token.version is some(number)
          and number > highest
          and sources.any(span => span.last == at) {
        highest = number
        version = token.spell_version()
      }
    }

    imitated_by = names.filter(other => leads_to(links, other, name)).map(other => "{other.text}")
    Match { name: name.text, version, evidence, imitated_by }
  })
}

// The offsets of the products that are neither evidence nor harmless.
fn model_unexplained(matches: [Match], harmless: [Phrase], tokens: [ModelToken]) -> List<Int> {
  harmless_spans = harmless.flat_map(phrase => find(phrase, tokens))
  var offsets = List<Int>(), depth = 0
  for at, token in tokens {
    if token.gap == :open { depth += 1 }
    if token.gap == :close and depth > 0 { depth -= 1 }

    offset = offset_of(tokens, at)
    is_product = depth == 0 or token.version is not none and not token.is_respelled
    is_evidence = matches.any(found => found.evidence.has(offset))
    is_harmless = harmless_spans.any(span => span.first <= at <= span.last)
    if is_product and not is_evidence and not is_harmless { offsets.push(offset) }
  }

  offsets
}

fn leads_to(links: [Link], from: Name, to: Name) -> Bool {
  var reached = Set<Name>()
  for _ in links {
    for link in links {
      if link.name == from or reached.has(link.name) { reached.add(link.imitates) }
    }
  }

  reached.has(to)
}

data Span { first: Int, last: Int }

fn find(phrase: [ModelToken], tokens: [ModelToken]) -> List<Span> {
  var spans = List<Span>()
  for first in 0..tokens.size - phrase.size + 1 {
    var fits = true
    for at, wanted in phrase {
      found = tokens[first + at]
      if not name_fits(wanted.word.text, found.word.text) { fits = false }
      if wanted.version is some(number) and found.version != number { fits = false }
      if at > 0 and (found.gap == :space) != (wanted.gap == :space) { fits = false }
    }

    if fits { spans.push(Span { first, last: first + phrase.size - 1 }) }
  }

  spans
}

fn name_fits(wanted: Str, name: Str) -> Bool {
  if wanted.is_empty() { return name.is_empty() }
  if wanted[0] == '*' {
    for skipped in 0..=name.size {
      if name_fits(wanted[1..], name[skipped..]) { return true }
    }
  }

  name.get(0) == wanted[0] and name_fits(wanted[1..], name[1..])
}

// Whether no exception is in a token that it needs, and some version suits its token and its range.
fn ModelRule.can_match(self) -> Bool {
  if @is_stopped_by(@token) or @also.any(phrase => @is_stopped_by(phrase)) { return false }

  written = @token[@token.size - 1].version
  for number in 0..99 {
    if (written else number) == number and (@at_least else 0) <= number < (@below else 99) {
      return true
    }
  }

  false
}

fn ModelRule.matches(self, tokens: [ModelToken]) -> Bool {
  @hits(tokens).size > 0
    and @also.all(phrase => find(phrase, tokens).size > 0)
    and not @is_stopped_by(tokens)
}

fn ModelRule.is_stopped_by(self, tokens: [ModelToken]) -> Bool {
  @exceptions.any(phrase => find(phrase, tokens).size > 0)
}

fn ModelRule.hits(self, tokens: [ModelToken]) -> List<Span> {
  find(@token, tokens).filter(span => match tokens[span.last].version {
    some(number) => (@at_least else 0) <= number < (@below else 99)
    none => @at_least is none and @below is none
  })
}

fn ModelRule.evidence(self, tokens: [ModelToken]) -> List<Span> {
  @hits(tokens) + @also.flat_map(phrase => find(phrase, tokens)) + @sources(tokens)
}

fn ModelRule.sources(self, tokens: [ModelToken]) -> List<Span> {
  match @source {
    :own => @hits(tokens)
    :from(phrase) => find(phrase, tokens)
    :unknown => []
  }
}

// The rest converts between the model's values and the package's.

fn Echo.tokens(self, rules: [ModelRule]) -> List<ModelToken> {
  rule = rules[@rule]
  var tokens = rule.also.flat_map(phrase => copy phrase[..])
  if rule.source is :from(phrase) { tokens.extend(phrase) }
  if rule.exceptions.get(@exception) is some(phrase) { tokens.extend(phrase) }
  for at, token in rule.token {
    tokens.push(ModelToken { ..token, version: @versions[at] else token.version })
  }

  tokens
}

fn spell(tokens: [ModelToken]) -> Text {
  var text = ""
  for token in tokens {
    text.add(token.gap.text)
    text.add(if token.is_respelled { token.word.text.upper_ascii() } else { token.word.text })
    if token.spell_version() is some(version) {
      text.add(if token.is_respelled { " {version}" } else { "/{version}" })
    }
  }

  text
}

fn offset_of(tokens: [ModelToken], at: Int) -> Int {
  spell(tokens[..at]).size + tokens[at].gap.text.size
}

fn ModelToken.spell_version(self) -> Text? {
  @version.map(number => if @is_respelled { "0{number}.0" } else { "{number}" })
}

fn ModelRule.real(self, kind: Kind) -> Rule {
  Rule {
    kind,
    name: @name.text,
    token: spell(@token),
    also: @also.map(phrase => spell(phrase)),
    at_least: @at_least.map(number => "{number}"),
    below: @below.map(number => "{number}"),
    version: match @source {
      :own => :own
      :from(phrase) => :from(spell(phrase))
      :unknown => :unknown
    },
    exceptions: @exceptions.map(phrase => spell(phrase)),
  }
}

fn as_match(identity: Identity, imitated_by: [Text]) -> Match {
  Match {
    name: identity.name,
    version: identity.version.map(version => "{version}"),
    evidence: identity.evidence.map(token => Int(token.start)),
    imitated_by,
  }
}
