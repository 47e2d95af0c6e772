// Building a table may slow with the square of its imitations, and no faster.
import clientid { Imitation, Rule, Table }
import random
import tasks

fn clients(count: Size) -> List<Rule> {
  List.filled_by(count, i => Rule { kind: :client, name: "c{i}", token: "c{i}" })
}

fn link(winner: Int, loser: Int) -> Imitation {
  Imitation { kind: :client, name: "c{winner}", imitates: "c{loser}" }
}

// Each client imitates the one that's `step` before it.
fn chain(count: Size, step: Size = 1) -> List<Imitation> {
  List.filled_by(count - step, i => link(i + step, i))
}

// Builds a table, and returns how it ranks its first client and its last. The test fails if that
// takes longer than `limit`.
fn ends_within(limit: Duration, count: Size, imitations: [Imitation]) -> Text {
  tasks.isolated(limits: tasks.Limits { cpu: :total(limit) }, () => {
    known = Table(clients(count), imitations) catch e { return "{e}" }
    finding = known.identify("c0 c{count - 1}").client
    best = finding.best.map(identity => identity.name).join(", ")
    "{best} over {finding.set_aside.map(entry => entry.identity.name).join(", ")}"
  })
}

test "a long chain is quick to build if it's listed twice, and is still refused for a circle" {
  set_time_limit(120s)
  twice = chain(2000) + chain(2000)
  expect ends_within(5s, 2000, twice) == "c1999 over c0"
  expect ends_within(5s, 2000, twice + [link(0, 1999)])
    == `the client "c0" imitates itself by imitating "c1999"`
}

test "a long chain is quick to build if it's followed by imitations that it implies" {
  set_time_limit(120s)
  expect ends_within(1.5s, 1000, chain(1000) + chain(1000, step: 2)) == "c999 over c0"
}

// Each of these ranks its last client over its first, by many routes.
type Shape = repeated | shortcuts | braid | bridges

fn imitations_of(shape: Shape, count: Size) -> List<Imitation> {
  match shape {
    :repeated => chain(count).flat_map(imitation => List.filled(2, imitation))
    :shortcuts => chain(count) + chain(count, step: 2)
    :braid => chain(count, step: 3) + chain(count, step: 2) + [link(1, 0)]
    :bridges => bridges(count)
  }
}

// Two hubs already rank the top quarter over the bottom one. Each bridge between the middle
// quarters ranks them all again, though the others don't imply it.
fn bridges(count: Size) -> List<Imitation> {
  (quarter, upper_hub, lower_hub) = (count / 4 - 1, count / 2, count / 2 - 1)
  var imitations: List<Imitation> = [link(upper_hub, lower_hub)]
  for i in 0..quarter {
    imitations.extend([link(count - 1 - i, upper_hub), link(upper_hub, upper_hub + 1 + i)])
    imitations.extend([link(lower_hub - 1 - i, lower_hub), link(lower_hub, i)])
  }

  imitations + List.filled_by(quarter, i => link(upper_hub + 1 + i, lower_hub - 1 - i))
}

type Order = listed | reversed | shuffled

test "a table of any shape and in any order is built in the square of its imitations" {
  set_time_limit(120s)
  var imitations = imitations_of(each(Shape.all), 1000)
  match each(Order.all) {
    :listed => {}
    :reversed => imitations.reverse()
    :shuffled => {
      var rng = random.new(1)
      rng.shuffle(edit imitations)
    }
  }

  limit = 1us * (imitations.size * imitations.size) / 8
  expect ends_within(limit, 1000, imitations) == "c999 over c0"
}
