// Parses user-agent strings, and uses the caller's table to tell the real client from the ones that
// it claims to resemble.

pub module

// The strings come from strangers, so none of them may crash or hang the caller.
must only panic explicitly
must terminate

import ./src/findings
import ./src/ranking
import ./src/rules
import ./src/syntax
import ./src/version

pub type Version = version.Version
pub type UserAgent = syntax.UserAgent
pub type Token = syntax.Token
pub type Comment = syntax.Comment
pub type Kind = rules.Kind
pub type Rule = rules.Rule
pub type VersionSource = rules.VersionSource
pub type Identity = rules.Identity
pub type BadRule = rules.BadRule
pub type Flaw = rules.Flaw
pub type Imitation = ranking.Imitation
pub type CircularImitation = ranking.CircularImitation
pub type Finding = findings.Finding
pub type SetAside = findings.SetAside

// Splits a string into products and comments. It accepts any string.
pub fn parse(text: Str) -> UserAgent { syntax.parse(text) }
