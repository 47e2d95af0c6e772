// Helpers that several files of tests share.
import clientid { Finding, Imitation, Rule }

pub fn client(name: Str, token: Str) -> Rule { Rule { kind: :client, name, token } }

pub fn link(name: Str, imitates: Str) -> Imitation { Imitation { kind: :client, name, imitates } }

// The identities that are named, each with its version if it has one, as in "Edge 120.1".
pub fn named(finding: Finding) -> List<Text> {
  finding.best.map(identity => {
    if identity.version is some(version) { "{identity.name} {version}" } else { identity.name }
  })
}
