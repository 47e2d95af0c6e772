// Building a table may slow with the square of its imitations, and no faster.
import clientid { Rule, Table }
import random
import tasks
import ./helpers { client, link }

fn clients(count: Size) -> List<Rule> { List.filled_by(count, i => client("c{i}", "c{i}")) }

// The number of a client, and that of one that it imitates.
type Pair = (Int, Int)

// Each client imitates the one that's `step` before it.
fn chain(count: Size, step: Size = 1) -> List<Pair> {
  List.filled_by(count - step, i => (i + step, i))
}

// Builds a table, and returns how it ranks its first client and its last. The test fails if that
// takes longer than `limit`.
fn ends_within(limit: Duration, count: Size, pairs: [Pair]) -> Text {
  imitations = pairs.map(((winner, loser)) => link("c{winner}", "c{loser}"))
  tasks.isolated(limits: tasks.Limits { cpu: :total(limit) }, () => {
    known = Table(clients(count), imitations) catch e { return "{e}" }
    finding = known.identify("c0 c{count - 1}").client
    best = finding.best.map(identity => identity.name).join(", ")
    "{best} over {finding.set_aside.map(entry => entry.identity.name).join(", ")}"
  })
}

test "a long chain is quick to build if it's listed twice, and is still refused for a circle" {
  set_time_limit(120s)
  twice = chain(2000) + chain(2000)
  expect ends_within(5s, 2000, twice) == "c1999 over c0"
  expect ends_within(5s, 2000, twice + [(0, 1999)])
    == `the client "c0" imitates itself by imitating "c1999"`
}

test "a long chain is quick to build if it's followed by imitations that it implies" {
  set_time_limit(120s)
  expect ends_within(1.5s, 1000, chain(1000) + chain(1000, step: 2)) == "c999 over c0"
}

// Each of these ranks its last client over its first, by many routes.
type Shape = repeated | shortcuts | braid | bridges

fn pairs_of(shape: Shape, count: Size) -> List<Pair> {
  match shape {
    :repeated => chain(count).flat_map(pair => List.filled(2, pair))
    :shortcuts => chain(count) + chain(count, step: 2)
    :braid => chain(count, step: 3) + chain(count, step: 2) + [(1, 0)]
    :bridges => bridges(count)
  }
}

// Two hubs already rank the top quarter over the bottom one. Each bridge between the middle
// quarters ranks them all again, though the others don't imply it.
fn bridges(count: Size) -> List<Pair> {
  (quarter, upper_hub, lower_hub) = (count / 4 - 1, count / 2, count / 2 - 1)
  var pairs: List<Pair> = [(upper_hub, lower_hub)]
  for i in 0..quarter {
    pairs.extend([(count - 1 - i, upper_hub), (upper_hub, upper_hub + 1 + i)])
    pairs.extend([(lower_hub - 1 - i, lower_hub), (lower_hub, i)])
  }

  pairs + List.filled_by(quarter, i => (upper_hub + 1 + i, lower_hub - 1 - i))
}

type Order = listed | reversed | shuffled

test "a table of any shape and in any order is built in the square of its imitations" {
  set_time_limit(120s)
  var pairs = pairs_of(each(Shape.all), 1000)
  match each(Order.all) {
    :listed => {}
    :reversed => pairs.reverse()
    :shuffled => {
      var rng = random.new(1)
      rng.shuffle(edit pairs)
    }
  }

  limit = 1us * (pairs.size * pairs.size) / 8
  expect ends_within(limit, 1000, pairs) == "c999 over c0"
}
