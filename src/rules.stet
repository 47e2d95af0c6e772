// The caller's rules, the identities that they indicate, and the mistakes that they may have.
import ./patterns { SharedToken }
import ./version { Version }

pub type Kind = client | engine | platform

// Says that a token indicates an identity. An identity matches if any of its rules does.
pub data Rule {
  kind: Kind,
  name: Text,
  token: Text,  // As it's written in a string, such as "Edg", "Mac OS X", "Trident/7.0" or "*bot".
  also: List<Text> = [],  // Other tokens that all have to be there.
  at_least: Text? = none,  // The lowest version that `token` may have.
  below: Text? = none,  // The first version that's too high.
  version: VersionSource = :own,
  exceptions: List<Text> = [],  // Tokens that stop this rule from matching, wherever they are.
}

// Where the identity's version is read.
pub type VersionSource =
  | own         // From the rule's token.
  | from(Text)  // From another token, which needn't be there.
  | unknown     // Nowhere, since the token's version isn't the identity's.

// A client, an engine or a platform that a string matched.
pub data Identity {
  name: Text,
  version: Version?,            // The highest that its rules found.
  evidence: List<SharedToken>,  // All the tokens that its rules used, in the string's order.
}

// Each of these is a mistake that would otherwise leave a rule silently useless.
pub table Flaw       | description: Str {
  blank_name         | "has a blank name"
  blank_token        | "has a blank token"
  empty_range        | "allows no version"
  blank_bound        | "has an at_least or a below with no digit and no letter"
  token_out_of_range | "has a token whose version is outside the rule's range"
  only_stars         | "has a token with a name that's only stars"
  misplaced_star     | "has a token with a star that isn't the first or the last character of a name"
  blank_exception    | "has a blank exception"
  excepts_itself     | "could never match, since an exception occurs in a token that it needs"
}

pub data BadRule { rule: Rule, flaw: Flaw }

BadRule is Shown {
  fn text(self) -> Text {
    "a rule for the {@rule.kind} \"{@rule.name}\" {@flaw.description}"
  }
}
