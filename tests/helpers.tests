// Helpers that several files of tests share.
import clientid { Imitation, Rule }

pub fn client(name: Str, token: Str) -> Rule { Rule { kind: :client, name, token } }

pub fn link(name: Str, imitates: Str) -> Imitation { Imitation { kind: :client, name, imitates } }
