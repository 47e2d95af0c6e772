import /tests/helpers { client }
import ./matching { RuleSet }
import ./rules { BadRule }

test "a rule that could never work is refused" {
  good = client("App", "App")
  expect RuleSet(:client, [client(" ", "App")]) fails BadRule { flaw: :blank_name, .. }

  blank =
    each(client("App", ""), Rule { ..good, also: ["()"] }, Rule { ..good, version: :from("") })
  expect RuleSet(:client, [good, blank]) fails BadRule { flaw: :blank_token, .. }

  backward = Rule { ..good, at_least: "10", below: each("9", "10.0") }
  expect RuleSet(:client, [backward]) fails BadRule { flaw: :empty_range, .. }
  expect "{BadRule { rule: backward, flaw: :empty_range }}"
    == "a rule for the client \"App\" allows no version"
}

test "a bound is refused just when all of its characters are punctuation" {
  code = each(0..256)
  c = Char(u8(code))
  bound = each("{c}", ".{c} ")
  rule = each(
    Rule { ..client("App", "App"), at_least: bound },
    Rule { ..client("App", "App"), below: bound },
  )
  if c is '0'..='9' | 'a'..='z' | 'A'..='Z' or code > 127 {
    expect RuleSet(:client, [rule]) succeeds
  } else {
    expect RuleSet(:client, [rule]) fails BadRule { .. }
  }
}
