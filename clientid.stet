// Parses user-agent strings, and uses the caller's table to tell the real client from the ones that
// it claims to resemble.

pub module

// The strings come from strangers, so none of them may crash or hang the caller.
must not panic
must terminate

import ./src/findings
import ./src/patterns
import ./src/ranking
import ./src/rules
import ./src/syntax
import ./src/tables
import ./src/version

// Splits a string into products and comments. It accepts any string.
pub fn parse(text: Str) -> UserAgent {
  claim identical(result.tokens, syntax.parse(text).tokens)

  syntax.parse(text)
}

pub type UserAgent = syntax.UserAgent
pub type Token = syntax.Token
pub type Comment = syntax.Comment
pub type Version = version.Version

// What the caller supplies, as in `Table(rules, imitations).with_harmless(tokens).identify(text)`.
pub type Table = tables.Table
pub type Rule = rules.Rule
pub type Kind = rules.Kind
pub type VersionSource = rules.VersionSource
pub type Imitation = ranking.Imitation

// The answer.
pub type Report = tables.Report
pub type Finding = findings.Finding
pub type Identity = rules.Identity
pub type SetAside = findings.SetAside

// Why a table may be refused.
pub type BadRule = rules.BadRule
pub type Flaw = rules.Flaw
pub type BadHarmlessToken = tables.BadHarmlessToken
pub type TokenFlaw = patterns.TokenFlaw
pub type UnknownName = tables.UnknownName
pub type CircularImitation = ranking.CircularImitation
