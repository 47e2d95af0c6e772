// Checks README.md's limit on memory where it's tightest, which is for short strings that match
// many clients. It's a script because a test's build charges 4 KB for the first Frozen value alone.
import clientid { Imitation, Rule, Table }
import tasks
import /tests/memory_limit { memory_allowed }

type Shape = unranked | one_wins | one_loses | chain

fn table_of(count: Size, shape: Shape) -> Table {
  var imitations = List<Imitation>()
  for i in 1..count {
    (winner, loser) = match shape {
      :unranked => continue
      :one_wins => (0, i)
      :one_loses => (i, 0)
      :chain => (i, i - 1)
    }

    imitations.push(Imitation { kind: :client, name: "c{winner}", imitates: "c{loser}" })
  }

  Table(List.filled_by(count, i => Rule { kind: :client, name: "c{i}", token: "a" }), imitations)
}

fn check(count: Size, shape: Shape, texts: [Text]) {
  known = table_of(count, shape)
  for text in texts {
    limits = tasks.Limits { memory: memory_allowed(text, known.identify(text).client) }
    _ = tasks.isolated(
      limits: limits,
      () => known.identify(text).client.best.size,
    ) catch tasks.StopReport(_) {
      fail OverLimit { text, count, shape }
    }
  }
}

data OverLimit { text: Text, count: Size, shape: Shape }

fn main() {
  for count in List.filled_by(140, i => i) + [257, 513, 1025] {
    for shape in Shape.all {
      check(count, shape, ["", "a", "a/1", "a a", "a(a(", "a/1a1a1a1a1"])
    }
  }

  for piece in ["a ", "a(", "a(b ", "a/1(", "(", "b "] {
    for count in 0..3 {
      check(count, :chain, List.filled_by(300, i => piece.repeat(i)))
    }
  }
}
