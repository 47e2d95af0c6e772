// Laws about building a table and then using it. This file is only here for its proofs.
import ./src/ranking { Imitation, is_named }
import ./src/rules { Rule }
import ./src/tables { Report, Table, matches_in }

// Wherever a table lists an imitation, the original is never named while its imitator matches.
pub fn an_imitator_always_wins(rules: [Rule], imitations: [Imitation], text: Str) -> Report {
  claim if succeeds {
    every imitation in imitations {
      if is_named(matches_in(result.of(imitation.kind)), imitation.name) {
        not is_named(result.of(imitation.kind).best, imitation.imitates)
      }
    }
  }

  Table(rules, imitations).identify(text)
}
