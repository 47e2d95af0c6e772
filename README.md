# clientid
A Stet package that parses user-agent strings into products, versions and nested comments, and uses your table to tell the real client from the ones that it claims to resemble. It does no input or output.

Add it to your project with `stet add DIR local/clientid`, where DIR is this folder.

```stet
import local/clientid { Imitation, Rule, Table, Version }

fn main() {
  rules = [
    Rule { kind: :client, name: "Chrome", token: "Chrome" },
    Rule { kind: :client, name: "Edge", token: "Edg" },
    Rule { kind: :platform, name: "Windows", token: "Windows NT" },
  ]

  // Build the table once, and use it for every string.
  known = Table(rules, [Imitation { kind: :client, name: "Edge", imitates: "Chrome" }])

  report = known.identify("Mozilla/5.0 (Windows NT 10.0) Chrome/120.0 Edg/120.1")
  if report.client.only() is some(client) and client.version is some(version) {
    is_recent = version.is_at_least(Version("99"))
    Console.print("{client.name}, recent: {is_recent}")  // Edge, recent: true
  }
}
```

## The table
A `Rule` says that a token indicates a `:client`, an `:engine` or a `:platform`. An identity may have several rules, and matches if any of them does.

| Field | Meaning |
|-|-|
| `token` | A name (`"Edg"`), several in a row (`"Mac OS X"`), or one with an exact version (`"Windows NT 6.1"`). Names match in any ASCII case, inside comments or outside, and whole unless they have stars. |
| `also` | Other tokens that all have to be there. |
| `exceptions` | Tokens that stop this rule from matching, wherever they are in the string. The range doesn't apply to them, they aren't evidence, and the identity's other rules are unaffected. |
| `at_least`, `below` | A range for `token`'s version, as in `at_least: "28"`. |
| `version` | Where to read the identity's version: `:own` (the default), `:from("Version")` or `:unknown`. |

A number after a name is read as its version. If the number is part of the name, as in `PlayStation 5/2.26`, keep the slash: `token: "PlayStation 5/"`.

In any token that a table gives, a name may begin with `*`, end with it, or both. The star stands for any characters of that one name, or none, and never reaches into a version or another token. So `*bot` matches `bingbot/2.0` and `Bot`, but not `robots`, and the evidence is the whole token. It matches CUBOT phones too, unless the rule has `exceptions: ["CUBOT"]`. In the string that's identified, a star is an ordinary character.

An `Imitation` says that one identity imitates another of its kind, and so wins when both match. That carries along a chain: if Edge imitates Chrome, and Chrome imitates Safari, Edge wins over Safari too.

A table has no harmless tokens unless you give it some, as in `Table(rules, imitations).with_harmless(["Mozilla", "like Gecko"])`. They're written and matched like a rule's tokens, and all that they do is keep products off the answer's `unexplained` list. A second call replaces them.

`Table(rules, imitations)` fails with `UnknownName` if an imitation names an identity that has no rule, and with `CircularImitation` if imitations form a circle. It fails with `BadRule`, which names the rule and its `flaw`, for:
- a blank name, or a blank token, even in `also`, `exceptions` or `:from`,
- a star anywhere else in one of those tokens, or a name there that's only stars, as in `Go*bot`, `**bot`, `Android 4.*` and `*`,
- an exception that occurs in `token` or in one of `also`, with that read as a string, as in `token: "Googlebot", exceptions: ["*bot"]`,
- an `at_least` or a `below` that has no digit and no letter, such as `""` or `"*"` (every character outside ASCII is a letter),
- an empty range, whose `at_least` isn't before its `below`, or
- a `token` whose last word has a version that's outside the rule's range, as in `token: "App/1", at_least: "2"`.

`with_harmless` fails with `BadHarmlessToken`, which has the `token` and its `flaw`, for one that's blank, or has such a star or such a name.

## The answer
`identify(text)` returns a `Report`, whose `client`, `engine` and `platform` are each a `Finding`:
- `best` lists the matches that no other match imitates. There may be none, one or several, and `only()` returns the one if there's just one.
- `set_aside` lists the rest, each with the names that it's `imitated_by`.

Each `Identity` has a `name`, perhaps a `version`, and its `evidence`: the tokens, with their offsets in the string. Identities share those, so each is a `Frozen<Token>`, which reads like a `Token`.

The report's `unexplained` lists the products that are left over, which may be a client that your table lacks. Here a token is a product if it's outside all comments, or if a `/` follows its name. So in a comment, `Zed/1` is one, while `Pixel 7`, `rv:9` and a URL aren't. A product is unexplained unless it's evidence for a match of any kind, named or set aside, or part of an occurrence of a harmless token. They come in the string's order, with every repeat, and each is a `Frozen<Token>` with its `text`, `name`, `version` and `start`. They don't affect who is named.

An empty list doesn't show that the client is the one that's named. A client that's only a word in a comment, or adds no token, isn't listed as unexplained.

**Escape a token or a version before you print or log it.** A token's `text` is just as a stranger wrote it, so it may hold a carriage return, an escape or any other control character. Its `name` and `version` may hold U+007F to U+009F, and a comment's `text` and `remarks` may hold any. `print_line` in demo/main.stet shows one way.

## Reading a log
IIS writes each space of a user-agent string as `+` in its logs. Pass that field as it is, with `plus_is_space: true`. The same table serves both kinds of string.

```stet
field = "Mozilla/5.0+(Windows+NT+10.0)+Chrome/120.0+Edg/120.1"
report = known.identify(field, plus_is_space: true)  // Edge 120.1, on Windows 10.0
```

Every `+` then counts as a space, and so does a real space. Nothing else is decoded, so `%20` and `%2B` stay as they are. The answer is the one for the string with spaces, except that a token's `text` is as the log wrote it, as in `Android+13`. Without `plus_is_space`, and in `parse`, `+` is an ordinary character.

A log doesn't show which plus signs were real, and the package doesn't guess. So `App/1.0+build5` is App 1.0, followed by another product. A table's tokens are read as usual, so **a name with a `+` in it, such as `Notepad++`, never matches a string from a log.** That goes for exceptions and harmless tokens too.

## Parsing and versions
`clientid.parse(text)` accepts any string, and returns its `tokens` and `comments`. `products()` gives the tokens that are outside comments. A comment has its `text`, its `remarks`, the index of its `parent` comment and of the `product` token that it follows, and `is_closed`.

A `Version` has `==`, `is_before` and `is_at_least`. In order: `4.0b2`, `4`, `4.0esr`, `4.0.1`, `4.9`, `4.10`. At the first part where two versions differ, the order is:
1. a word that marks a pre-release,
2. the end of the version,
3. any other word,
4. a number.

Only these words mark a pre-release, whole and in any ASCII case: `a`, `alpha`, `b`, `beta`, `β`, `dev`, `nightly`, `pre`, `preview`, `rc` and `snapshot`. A string can't settle what its letters mean, so the list has a limit: `1.0.2a` is before `1.0.2`, even where its maker meant a later one, and any unlisted word counts as a release, as in `5.0-canary`.

NOTES.md has the rules for odd strings and versions.

## The demo
demo/browsers.stet is a table to start from. It's far from complete, and a client that it lacks is taken for the one that it imitates: Samsung Internet for Chrome, say, and Opera on iOS for Safari. Their products are then printed after the platform, as in `unexplained: SamsungBrowser/23.0`. A name that ends in `bot`, `crawler` or `spider` is "Other robot", which wins over every browser, and loses to Googlebot. The rule for `*bot` has the exception `CUBOT`.

A string isn't Googlebot if it has `like Googlebot`, or `like` before another of its names, such as `Googlebot-Image`. But **a robot that just copies Googlebot's string is still taken for it.**

A string with the whole name `iPhone`, `iPod` or `iPad` is on iOS. Its version is the one after `iPhone OS` or `CPU OS`, and it has none if neither is there.

Build the demo with `stet build demo/main.stet -o tmp/demo`.

    $ echo 'Mozilla/5.0 (Linux; Android 13) AppleWebKit/537.36 Chrome/120.0 Safari/537.36 OPR/79.2' | tmp/demo
    client: Opera 79.2 [OPR/79.2]
      not Chrome 120.0 [Chrome/120.0], imitated by Opera
      not Safari [Safari/537.36], imitated by Chrome, Opera
    engine: Blink 120.0 [Chrome/120.0]
      not WebKit 537.36 [AppleWebKit/537.36], imitated by Blink
    platform: Android 13 [Android 13]
      not Linux [Linux], imitated by Android

It prints each control character, U+0000 to U+001F and U+007F to U+009F, as `\x` and two lower-case hex digits, as in `Android\x0d\x1b13`.

With `--plus`, it reads every line as a log's field, as in `tmp/demo --plus < agents.txt`. With any other argument, it prints its usage on standard error and exits with status 2.

## Time and memory
An ordinary string takes about 7 µs with the demo's table, and one from a log about 2% more. The package limits neither length nor nesting, so keep your server's limit on headers.
- However large the table is, a string's memory is at most 4 KB plus 250 times its size, and 10 times its size more for each identity that it matches. The names in the answer come on top of that: each takes its length and up to 400 bytes, every time that it's in `best`, `set_aside` or `imitated_by`.
- A rule takes time for each repeat of its words, unless the string lacks a word that it needs.

For example, if 300 identities all use Chrome's token, a header of 8 KB that matches them all can take 9 MB or 40 ms, and one of 64 KB can take 70 MB or 0.3 s.

A name with no star is looked up, but one with a star is compared with each different name in the string. So a star costs time even where it matches nothing, and a rule that begins with one is tried on every string.
- On an ordinary string, a name with one star takes about 0.06 µs, and one with two 0.16 µs. A thousand rules like `*bot` take 60 µs, and a thousand like `*bot*` 160 µs.
- On a hostile string, the time grows with its size times the number of starred names. Those thousand rules can take 15 ms for 8 KB, and 0.1 s for 64 KB, if they match nothing.
- Each name that a star matches counts as a repeat of that word, and the limit on memory is the same. If 300 identities all use `*a*`, a header of 8 KB can take 0.15 s, and one of 64 KB 2 s.

An exception or a harmless token takes time for each repeat of its words too, unless the string lacks one of them. Every harmless token is tried on every string, for about 0.02 µs if it has no star and isn't there.

Building a table slows with the square of its imitations, whatever their shape and order, and even if they repeat or imply each other. It takes 0.2 s if 10,000 clients imitate Chrome. A chain of 2,000, each imitating the one before, takes 0.35 s, or about 1 s if it's listed twice.

## What's proved, and what's tested
**Proved of the answer,** for any rules, imitations, harmless tokens and string, ordinary or from a log. The laws are in proved.stet, and src/meaning.stet defines their terms.
- No match is lost or made up. An identity is in the answer exactly when one of its rules matches, with its stars, its `also`, its range and its exceptions. If anything of a kind matched, something of that kind is among the best.
- A rule never matches a string that has one of its exceptions, and then gives no evidence and no version.
- No product goes unnoticed. It's listed as unexplained exactly when it's neither evidence nor harmless. The list has nothing else, and is in the string's order.
- Harmless tokens never change which identities are named or set aside, nor their versions or evidence.
- An imitator wins. A match is set aside exactly when another match imitates it, directly or through a chain, and `imitated_by` lists just those. All other matches are among the best, together.
- An identity's evidence is just the tokens that its matching rules use, in the string's order. Its version is the highest that they read, and of equal ones the first.
- Every list of names is sorted by bytes, with no repeats.
- Reordering or repeating rules, imitations and harmless tokens changes neither the report nor whether the table is accepted.
- A table is refused exactly when it has one of the mistakes that are listed under "The table".
- If an accepted rule has no `also`, and its token ends in a version, it matches that token, read as an ordinary string.
- A string from a log gets the same identities, versions, evidence and unexplained products as the string with spaces, apart from those tokens' `text`. That is as the log wrote it, at the token's offset.
- Unless the caller asks, `+` is an ordinary character: the answer comes from the tokens of the string as it stands, and a `+` separates none of them.

All of these are about the tokens that `parse` finds in the string and in the table, and not about the raw text. So a string has an exception only if its tokens match it: `V8` isn't found in `like V8`, where it's a version, and `C++` is never found in a log's string. Of parsing, only the next list is proved. The rest is only tested, such as whether a word is a name or a version, and whether it's in a comment.

**Proved of parsing,** for any string:
- Each token's text is in the string, at the offset that it gives. The tokens are in order, and there's nothing but separators around them.
- A token ends at a separator or at the string's end.
- A token's text is its name and then its version, if it has one. All else that it can hold is a `/` or `:` after the name, and spaces. One of those always comes between a name and a version.
- No name or version holds a separator, except for a parenthesis after a backslash.

**Proved of versions,** for any text:
- They're split and ordered by the rules above and in NOTES.md, which src/proofs/version.stet restates.
- A suffix makes a version earlier only if its first word is on the list. Text isn't a suffix if it lengthens the last word or number (`1d` to `1dev`), or turns `v` into `v1`.
- If two are written alike up to a number, the smaller whole number comes first, however many digits it has and whatever follows.
- They fall into one order, and two are `==` exactly when neither is before the other.

**Proved of the demo:** it writes no control character to standard output but the ends of its own lines. What it writes in their place is only tested (demo/main.tests).

It's also proved that every call of the package ends, and that none panics. All of the proofs assume that memory doesn't run out, and none is about time or memory used.

**Only tested:**
- Which `/` or `:` begins a version, when a word is taken as the version of the word before it, which backslashes escape, and which tokens continue a phrase. These are compared with a plain model, on every short string of some chosen characters and on generated ones (tests/parsing.tests).
- Comments, with their nesting, remarks and products, and `products()`.
- What a refusal says, and which rule, imitation or harmless token it names. If a table has several mistakes, that may depend on its order.
- That a rule which is refused for an exception in its own tokens could never have matched (tests/model.tests).
- That a table's name with a `+` in it never matches a string from a log (tests/logs.tests).
- How a hostile string's time and memory grow (tests/hostile.tests), and the limit on memory with large tables (tests/large_tables.tests) and short strings (test/short_strings.stet).
- How the time to build a table grows, for several shapes and orders of imitations (tests/building.tests).
- That the demo's table identifies some twenty real strings, robots, iOS devices, and Chrome, Edge and Firefox on a desktop, Android and iOS (demo/browsers.tests), and that with it, hostile strings of a megabyte take under 30 seconds (test/demo.sh). That script also tests the demo's arguments.
