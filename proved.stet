// Laws about building a table and then using it. This file is only here for its proofs.
import ./src/meaning { ask }
import ./src/ranking { Imitation, is_named }
import ./src/rules { Kind, Rule }
import ./src/tables { Report, Table, matches_in }

// The whole answer follows from the caller's own rules, imitations and string.
pub fn the_answer_is_exact(rules: [Rule], imitations: [Imitation], text: Str) -> Report {
  claim if succeeds {
    every kind: Kind {
      ask(rules, kind, text).has_answer(imitations, result.of(kind))
    }
  }

  Table(rules, imitations).identify(text)
}

// Each match is either named or set aside, and if anything matched, something is named.
pub fn no_match_is_lost_or_made_up(
  rules: [Rule],
  imitations: [Imitation],
  text: Str,
  kind: Kind,
) -> Report {
  spec question = ask(rules, kind, text)

  claim if succeeds {
    every name: Text {
      is_named(matches_in(result.of(kind)), name) == question.matches(name)
    }
  }

  claim if succeeds {
    every name: Text {
      if question.matches(name) { result.of(kind).best.size > 0 }
    }
  }

  Table(rules, imitations).identify(text)
}

// Wherever a table lists an imitation, the original is never named while its imitator matches.
pub fn an_imitator_always_wins(rules: [Rule], imitations: [Imitation], text: Str) -> Report {
  claim if succeeds {
    every imitation in imitations {
      if is_named(matches_in(result.of(imitation.kind)), imitation.name) {
        not is_named(result.of(imitation.kind).best, imitation.imitates)
      }
    }
  }

  claim if succeeds {
    every imitation in imitations {
      if ask(rules, imitation.kind, text).matches(imitation.name) {
        not is_named(result.of(imitation.kind).best, imitation.imitates)
      }
    }
  }

  Table(rules, imitations).identify(text)
}
