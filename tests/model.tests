// Compares the package with a slow, plain model, which works on generated values and never parses.
import clientid { CircularImitation, Identity, Imitation, Kind, Rule, Table }
import random

// With so few names and numbers, rules and strings often overlap.
type Name = a | b | c | d
type Word = x | y | z
type Number = Int where 8 <= it <= 11

table Gap   | text: Str {
  space     | " "
  semicolon | "; "
  open      | " ("
  close     | ") "
}

data ModelToken { gap: Gap, word: Word, version: Number? }
type ModelSource = own | from(Word) | unknown

data ModelRule {
  name: Name,
  word: Word,
  also: Word?,
  at_least: Number?,
  below: Number?,
  source: ModelSource,
}

data Link { name: Name, imitates: Name }

// The evidence is a list of offsets in the string.
data Match { name: Text, version: Int?, evidence: List<Int>, imitated_by: List<Text> }

test "the answer is the model's, in any order of the table" (
  kind: Kind,
  model_rules: [ModelRule; 8],
  links: [Link?; 4],
  tokens: List<ModelToken>,
  seed: u32,
) {
  // A rule with an empty range is refused, so only the model gets those. They match nothing.
  var rules = model_rules
    .filter(rule => (rule.at_least else 0) < (rule.below else 99))
    .map(rule => rule.real(kind))
  for name in Name.all { rules.push(Rule { kind, name: name.name, token: "absent" }) }

  listed = links.filter_map(link => link)
  var imitations =
    listed.map(link => Imitation { kind, name: link.name.name, imitates: link.imitates.name })
  if Name.all.any(name => leads_to(listed, name, name)) {
    expect Table(rules, imitations) fails CircularImitation { .. }
    return
  }

  text = spell(tokens)
  report = Table(rules, imitations).identify(text)
  expected = model_matches(model_rules, listed, tokens)
  expect report.of(kind).best.map(identity => as_match(identity, []))
    == expected.filter(found => found.imitated_by.is_empty())
  expect report.of(kind).set_aside.map(entry => as_match(entry.identity, entry.imitated_by))
    == expected.filter(found => not found.imitated_by.is_empty())
  expect Kind.all.all(other => other == kind or report.of(other).best.is_empty())

  var rng = random.new(seed)
  rng.shuffle(edit rules)
  rng.shuffle(edit imitations)
  expect Table(rules, imitations).identify(text) == report
}

fn model_matches(rules: [ModelRule], links: [Link], tokens: [ModelToken]) -> List<Match> {
  matching = rules.filter(rule => rule.matches(tokens))
  names = Name.all.filter(name => matching.any(rule => rule.name == name))
  names.map(name => {
    own_rules = matching.filter(rule => rule.name == name)
    var evidence = List<Int>(), versions = List<Int>()
    for at, token in tokens {
      if own_rules.any(rule => rule.relies_on(token)) {
        evidence.push(spell(tokens[..at]).size + token.gap.text.size)
      }

      if token.version is some(number) and own_rules.any(rule => rule.reads_version(token)) {
        versions.push(number)
      }
    }

    imitated_by = names.filter(other => leads_to(links, other, name)).map(other => "{other}")
    Match { name: name.name, version: versions.max(), evidence, imitated_by }
  })
}

fn leads_to(links: [Link], from: Name, to: Name) -> Bool {
  var reached = Set<Name>()
  for _ in links {
    for link in links {
      if link.name == from or reached.has(link.name) { reached.add(link.imitates) }
    }
  }

  reached.has(to)
}

fn ModelRule.matches(self, tokens: [ModelToken]) -> Bool {
  tokens.any(token => @accepts(token))
    and (@also is none or tokens.any(token => token.word == @also))
}

fn ModelRule.accepts(self, token: ModelToken) -> Bool {
  if @at_least is some(low) and not (token.version is some(number) and number >= low) {
    return false
  }

  if @below is some(high) and not (token.version is some(number) and number < high) { return false }
  token.word == @word
}

fn ModelRule.relies_on(self, token: ModelToken) -> Bool {
  @accepts(token) or token.word == @also or @reads_version(token)
}

fn ModelRule.reads_version(self, token: ModelToken) -> Bool {
  match @source {
    :own => @accepts(token)
    :from(word) => token.word == word
    :unknown => false
  }
}

// The rest converts between the model's values and the package's.

fn spell(tokens: [ModelToken]) -> Text {
  var text = ""
  for token in tokens {
    text.add("{token.gap.text}{token.word}")
    if token.version is some(number) { text.add("/{number}") }
  }

  text
}

fn ModelRule.real(self, kind: Kind) -> Rule {
  Rule {
    kind,
    name: @name.name,
    token: @word.name,
    also: if @also is some(word) { [word.name] } else { [] },
    at_least: @at_least.map(number => "{number}"),
    below: @below.map(number => "{number}"),
    version: match @source {
      :own => :own
      :from(word) => :from(word.name)
      :unknown => :unknown
    },
  }
}

fn as_match(identity: Identity, imitated_by: [Text]) -> Match {
  Match {
    name: identity.name,
    version: identity.version.map(version => "{version}".to_int() else panic("it's a number")),
    evidence: identity.evidence.map(token => Int(token.start)),
    imitated_by,
  }
}
