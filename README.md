# clientid
A Stet package that parses user-agent strings into products, versions and nested comments, and uses your table to tell the real client from the ones that it claims to resemble. It does no input or output.

Add it to your project with `stet add DIR local/clientid`, where DIR is this folder.

```stet
import local/clientid { Imitation, Rule, Table, Version }

fn main() {
  rules = [
    Rule { kind: :client, name: "Chrome", token: "Chrome" },
    Rule { kind: :client, name: "Edge", token: "Edg" },
    Rule { kind: :platform, name: "Windows", token: "Windows NT" },
  ]

  // Build the table once, and use it for every string.
  known = Table(rules, [Imitation { kind: :client, name: "Edge", imitates: "Chrome" }])

  report = known.identify("Mozilla/5.0 (Windows NT 10.0) Chrome/120.0 Edg/120.1")
  if report.client.only() is some(client) and client.version is some(version) {
    is_recent = version.is_at_least(Version("99"))
    Console.print("{client.name} {version}, recent: {is_recent}")  // Edge 120.1, recent: true
  }
}
```

## The table
A `Rule` says that a token indicates a `:client`, an `:engine` or a `:platform`. An identity may have several rules, and matches if any of them does.

| Field | Meaning |
|-|-|
| `token` | A name (`"Edg"`), several in a row (`"Mac OS X"`), or one with an exact version (`"Windows NT 6.1"`). Names match whole, in any ASCII case, inside comments or outside. |
| `also` | Other tokens that all have to be there. |
| `at_least`, `below` | A range for `token`'s version, as in `at_least: "28"`. |
| `version` | Where to read the identity's version: `:own` (the default), `:from("Version")` or `:unknown`. |

An `Imitation` says that one identity imitates another of its kind, and so wins when both match. That carries along a chain: if Edge imitates Chrome, and Chrome imitates Safari, Edge wins over Safari too.

`Table(rules, imitations)` fails with `BadRule` for a blank name, a blank token or an empty range, with `UnknownName` if an imitation names an identity that has no rule, and with `CircularImitation` if imitations form a circle.

## The answer
`identify(text)` returns a `Report`, whose `client`, `engine` and `platform` are each a `Finding`:
- `best` lists the matches that no other match imitates. There may be none, one or several, and `only()` returns the one if there's just one.
- `set_aside` lists the rest, each with the names that it's `imitated_by`.

Each `Identity` has a `name`, perhaps a `version`, and its `evidence`: the tokens, with their offsets in the string.

## Parsing and versions
`clientid.parse(text)` accepts any string, and returns its `tokens` and `comments`. `products()` gives the tokens that are outside comments. A comment has its `text`, its `remarks`, the index of its `parent` comment and of the `product` token that it follows, and `is_closed`.

A `Version` has `==`, `is_before` and `is_at_least`. In order: `4.0b2`, `4`, `4.0.1`, `4.9`, `4.10`. NOTES.md has the rules for odd strings and versions.

## The demo
demo/browsers.stet is a table to start from. Build the demo with `stet build demo/main.stet -o tmp/demo`.

    $ echo 'Mozilla/5.0 (Linux; Android 13) AppleWebKit/537.36 Chrome/120.0 Safari/537.36 OPR/79.2' | tmp/demo
    client: Opera 79.2 [OPR/79.2]
      not Chrome 120.0 [Chrome/120.0], imitated by Opera
      not Safari [Safari/537.36], imitated by Chrome, Opera
    engine: Blink 120.0 [Chrome/120.0]
      not WebKit 537.36 [AppleWebKit/537.36], imitated by Blink
    platform: Android 13 [Android 13]
      not Linux [Linux], imitated by Android

It takes about 8 µs for an ordinary string. The package limits neither length nor nesting, and a hostile string can take about 250 times its size in memory, so keep your server's limit on headers.

## What's proved, and what's tested
Proved, for every string and every table that's accepted:
- If the table lists an imitation and the imitator is among the matches, the original is never among the best (proved.stet).
- Each match that was found is either among the best or set aside. It's set aside exactly when another match imitates it, directly or through a chain, so unranked matches stay together, in any order of the imitations. If anything matched, something is among the best.
- The text of each token of evidence is in the string, at the offset that it gives.
- Parsing drops nothing but separators, and keeps the tokens in order.
- Where two versions first differ in a number, the smaller whole number comes first, however many digits it has.
- Every call ends, and no index or sum in this package goes out of range. One lookup, of a matched token by its position, is checked at run time instead.

Only tested:
- Which rules match, with what evidence and version, and that the order of the rules doesn't matter. These are compared with a plain model, and tried on real browsers' strings.
- How comments nest, how a token splits into a name and a version, and how a version splits into parts.
- The order of versions that differ in a word, or where one has nothing left but zeros.
- That bad rules and unknown names are refused, and good ones accepted.
