// Finds the products that the table doesn't account for.
import ./findings { Finding }
import ./patterns { Pattern, SharedToken, TokenIndex }
import ./rules { Identity }
import ./syntax { Token }

// For each offset in a string, whether a token that's accounted for begins there. A Set would take
// a third longer on a string that's all evidence.
pub type Explained { marks: List<Bool> }

pub fn Explained.new(text: Str) -> Explained { Explained { marks: List.filled(text.size, false) } }

// A match explains its evidence, whether it's named or set aside.
pub fn Explained.add_matches(edit self, finding: Finding) {
  for identity in finding.best { @add_evidence(identity) }
  for entry in finding.set_aside { @add_evidence(entry.identity) }
}

fn Explained.add_evidence(edit self, identity: Identity) {
  for token in identity.evidence { @marks[token.start] = true }
}

pub fn Explained.add_harmless(edit self, pattern: Pattern, index: TokenIndex) {
  if not pattern.could_occur(index) { return }
  for found in pattern.find_all(index) {
    for at in found.first..=found.last { @marks[index.tokens[at].start] = true }
  }
}

pub fn Explained.other_products(self, tokens: [SharedToken]) -> List<SharedToken> {
  tokens.filter(token => is_product(token) and not @marks[token.start])
}

// Most words in a comment describe a device, so one only counts if it's written like "Zed/1".
fn is_product(token: Token) -> Bool {
  token.comment is none or token.text.get(token.name.size) == '/'
}
