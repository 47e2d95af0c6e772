// README.md's limit on memory. This isn't a .tests file, since test/short_strings.stet uses it too.
import clientid { Finding }

// The whole limit, for a string that got this finding and matched nothing of another kind.
pub fn memory_allowed(text: Str, finding: Finding) -> Int {
  identities = finding.best + finding.set_aside.map(entry => entry.identity)
  names = identities.map(identity => identity.name)
    + finding.set_aside.flat_map(entry => entry.imitated_by)
  memory_without_names(text, identities.size) + names.sum(name => 400 + name.size)
}

// This is stricter than README.md, since it allows nothing for the names in the answer.
pub fn memory_without_names(text: Str, matches: Int) -> Int {
  4096 + memory_for_size_alone(text, matches)
}

// This is stricter still, since it leaves out the 4 KB too.
pub fn memory_for_size_alone(text: Str, matches: Int) -> Int { text.size * (250 + 10 * matches) }
