# clientid
This Stet package tells you which client, engine and platform a user-agent string comes from. It does no input or output.

That's harder than it sounds, because one client's string names others. Web sites used to send their best pages only to browsers that they recognized, so each new browser copied the names of older ones. Today Edge's string says Chrome and Safari too, and Chrome's says Safari.

You supply a table, which says which tokens indicate which identity, and who imitates whom. A *token* is a name in the string with its version, if it has one, such as `Chrome/120.0`. An *identity* is a client, an engine or a platform. The package finds every identity that matches, sets aside those that another match imitates, and names the rest.

## Identifying a string
Add the package to your project with `stet add DIR local/clientid`, where DIR is this folder. Then build a table once, and use it for every string.

```stet
import local/clientid { Imitation, Rule, Table, Version }

fn main() {
  rules = [
    Rule { kind: :client, name: "Chrome", token: "Chrome" },
    Rule { kind: :client, name: "Edge", token: "Edg" },
    Rule { kind: :platform, name: "Windows", token: "Windows NT" },
  ]
  known = Table(rules, [Imitation { kind: :client, name: "Edge", imitates: "Chrome" }])

  report = known.identify("Mozilla/5.0 (Windows NT 10.0) Chrome/120.0 Edg/120.1")
  if report.client.only() is some(client) and client.version is some(version) {
    Console.print("client: {client.name}, at least 99: {version.is_at_least(Version("99"))}")
  }

  for entry in report.client.set_aside {
    Console.print("not {entry.identity.name}, imitated by {entry.imitated_by.join(", ")}")
  }

  for platform in report.platform.best { Console.print("platform: {platform.name}") }
}
```

It prints:

```text
client: Edge, at least 99: true
not Chrome, imitated by Edge
platform: Windows
```

A `Rule` says that a token indicates a `:client`, an `:engine` or a `:platform`. It may also need other tokens or a range of versions, and list *exceptions* that stop it. An identity may have several rules. An `Imitation` says that one identity imitates another of its kind. demo/browsers.stet is a larger table to start from.

The report's `client`, `engine` and `platform` are each a `Finding`. Its `best` lists the identities that are named, and `only()` returns the one if there's just one. Its `set_aside` lists the other matches. Each `Identity` has a `name`, perhaps a `version`, and the tokens that are its `evidence`. The report's `unexplained` lists the products, such as `Mozilla/5.0` here, that your table doesn't account for. One of them may be a client that it lacks.

**Escape a token or a version before you print or log it.** A token's `text` is just as a stranger wrote it, so it may hold a carriage return, an escape or any other control character. Its `name` and `version` may hold U+007F to U+009F, and a comment's `text` and `remarks` may hold any. `print_line` in demo/main.stet shows one way.

## What's proved, and what's tested
**These are proved of the answer,** for any table and any string, ordinary or from a log:
- No match is lost or made up. An identity is in the answer exactly when one of its rules matches. If anything of a kind matched, something of that kind is named.
- An imitator wins. A match is set aside exactly when another match imitates it, directly or through a chain, even if the middle of the chain didn't match. `imitated_by` lists just those winners, and all other matches are named together.
- An identity's evidence is just the tokens that its matching rules use, in the string's order. Its version is the highest that they read, and of equal ones the first.
- A rule never matches a string that has one of its exceptions.
- A product is unexplained exactly when it's neither harmless nor evidence for a match, named or set aside. The list has nothing else, and is in the string's order.
- Harmless tokens change nothing but that list.
- Every list of names is sorted by bytes, with no repeats.
- Reordering or repeating a table's entries changes neither the report nor whether the table is accepted.
- A table is refused exactly when it has a mistake that's listed under "Refusals". If an accepted rule has no `also`, and its token ends in a version, it matches that token, read as an ordinary string.
- A string from a log gets the answer of the string with spaces, except that a token's `text` is as the log wrote it. Unless the caller says that it's from a log, `+` is an ordinary character.

These proofs are about the tokens that `parse` finds, and not about the raw text. So **a rule or an exception can miss a word that's plainly there.** For example, `V8` isn't found in `like V8`, where it's read as a version.

**These are proved of the rest:**
- Parsing drops no word. Each token's text is in the string at its offset, and ends at a separator or at the string's end. The tokens are in order, with only separators around them.
- A token's text is its name and then any version, with a `/`, a `:` or spaces between them. All else that it can hold is a `/` or `:` after the name, and spaces. No name or version holds a separator, except for a parenthesis after a backslash.
- Versions are split and ordered as "Versions" and NOTES.md say. They fall into one order, and two are `==` exactly when neither is before the other.
- If two versions are written alike up to a number, the smaller number comes first, however many digits it has and whatever follows.
- A suffix makes a version earlier only if its first word marks a pre-release. Text isn't a suffix if it lengthens the last word or number (`1d` to `1dev`), or turns `v` into `v1`.
- Every call of the package ends, and none panics. Like all the proofs, this assumes that memory doesn't run out.
- The demo writes no control character to standard output but the ends of its own lines.

**These are only tested:**
- The rest of parsing is tested against a plain model and on examples. That includes whether a word is a name or a version, which backslashes escape, which tokens continue a phrase, and all about comments and `products()`.
- Tests check what a refusal says and which entry it names, and that a rule refused for its own exception could never have matched.
- Tests check that a name with a `+` in it never matches a string from a log.
- Time and memory are tested with hostile strings, large tables, short strings and many shapes of imitations.
- The demo is tested on some twenty real strings, on robots and iOS devices, and on hostile strings of a megabyte, which have to take under 30 seconds. So are its arguments, and what it writes in place of a control character.

## The finer points
NOTES.md has the rules for odd strings and versions.

### Rules
| Field | Meaning |
|-|-|
| `token` | This is a name (`"Edg"`), several in a row (`"Mac OS X"`), or one with an exact version (`"Windows NT 6.1"`). Names match in any ASCII case, inside comments or outside, and whole unless they have stars. |
| `also` | These other tokens all have to be there. |
| `exceptions` | Any of these tokens stops the rule, wherever it is in the string. The range doesn't apply to them, they aren't evidence, and the identity's other rules are unaffected. |
| `at_least`, `below` | These give a range for `token`'s version, as in `at_least: "28"`. |
| `version` | This says where to read the identity's version. It's `:own` (the default), `:unknown`, or another token that needn't be there, as in `:from("Version")`. |

A number after a name is read as its version. If the number is part of the name, as in `PlayStation 5/2.26`, keep the slash: `token: "PlayStation 5/"`.

In any token that a table gives, a name may begin with `*`, end with it, or both. The star stands for any characters of that one name, or none, and never reaches into a version or another token. So `*bot` matches `bingbot/2.0` and `Bot`, but not `robots`, and the evidence is the whole token. It matches CUBOT phones too, unless the rule has `exceptions: ["CUBOT"]`. In the string that's identified, a star is an ordinary character.

### Unexplained products and harmless tokens
A token is a *product* if it's outside all parenthesized comments, or if a `/` follows its name. So in a comment, `Zed/1` is one, while `Pixel 7`, `rv:9` and a URL aren't. **An empty `unexplained` list doesn't show that the client is the one that's named,** since a client may add only a word in a comment, or no token at all.

To keep common products off the list, give the table *harmless* tokens, as in `Table(rules, imitations).with_harmless(["Mozilla", "like Gecko"])`. They're written and matched like a rule's tokens. A table has none at first, and a second call replaces them.

Evidence and unexplained products include every repeat. Each is a `Frozen<Token>`, which reads like a `Token`, and has its `text`, `name`, `version` and its offset, `start`.

### Refusals
`Table(rules, imitations)` fails with `UnknownName` if an imitation names an identity that has no rule, and with `CircularImitation` if imitations form a circle. It fails with `BadRule`, which names the rule and its `flaw`, for:
- a blank name, or a blank token, even in `also`, `exceptions` or `:from`,
- a star in one of those tokens that isn't at an end of a name, or a name there that's only stars, as in `Go*bot`, `**bot`, `Android 4.*` and `*`,
- an exception that occurs in `token` or in one of `also`, with that read as a string, as in `token: "Googlebot", exceptions: ["*bot"]`,
- an `at_least` or a `below` that has no digit and no letter, such as `""` or `"*"` (every character outside ASCII is a letter),
- an empty range, whose `at_least` isn't before its `below`, or
- a `token` whose last word has a version that's outside the rule's range, as in `token: "App/1", at_least: "2"`.

`with_harmless` fails with `BadHarmlessToken`, which has the `token` and its `flaw`, for one that's blank, or has such a star or such a name. If a table has several mistakes, which one is named may depend on its order.

### Reading a log
IIS writes each space of a user-agent string as `+` in its logs. Pass that field as it is, with the same table, as in `known.identify(field, plus_is_space: true)`. Every `+` then counts as a space, and so does a real space. Nothing else is decoded, so `%20` and `%2B` stay as they are.

A log doesn't show which plus signs were real, so `App/1.0+build5` is App 1.0, followed by another product. A table's tokens are read as usual, so **a name with a `+` in it, such as `Notepad++`, never matches a string from a log.** That goes for exceptions and harmless tokens too.

### Parsing
`clientid.parse(text)` accepts any string, and returns its `tokens` and `comments`. Its `products()` gives just the tokens that are outside comments. A comment has its `text`, its `remarks`, the index of its `parent` comment and of the `product` token that it follows, and `is_closed`.

### Versions
A `Version` has `==`, `is_before` and `is_at_least`. The first part where two versions differ decides. A word that marks a pre-release comes first, then the end of the version, then any other word, and then a number. So these are in order: `4.0b2`, `4`, `4.0esr`, `4.0.1`, `4.9` and `4.10`.

Only these words mark a pre-release, whole and in any ASCII case: `a`, `alpha`, `b`, `beta`, `β`, `dev`, `nightly`, `pre`, `preview`, `rc` and `snapshot`. A string can't settle what its letters mean, so `1.0.2a` is before `1.0.2` even where its maker meant a later one, and `5.0-canary` counts as a release.

### Time and memory
An ordinary string takes about 7 µs with the demo's table, and one from a log about 2% more. **The package limits neither length nor nesting, so keep your server's limit on headers.**

However large the table is, a string's memory is at most 4 KB plus 250 times its size, and 10 times its size more for each identity that it matches. The names in the answer come on top of that. Each takes its length and up to 400 bytes, every time that it's in `best`, `set_aside` or `imitated_by`.

A rule, an exception or a harmless token takes time for each repeat of its words, unless the string lacks a word that it needs. Every harmless token is tried on every string, for about 0.02 µs if it has no star and isn't there.

A name with a star is compared with each different name in the string, so it costs time even where it matches nothing, and a rule that begins with one is tried on every string. On an ordinary string, such a name takes about 0.06 µs with one star, and 0.16 µs with two. On a hostile one, the time grows with its size times the number of starred names, and each name that a star matches counts as a repeat.

| The table | A hostile 8 KB can take | A hostile 64 KB can take |
|-|-|-|
| 300 identities that all use Chrome's token, and match | 9 MB or 40 ms | 70 MB or 0.3 s |
| 300 identities that all use `*a*`, and match | 0.15 s | 2 s |
| 1,000 rules with stars, which match nothing | 15 ms | 0.1 s |

Building a table slows with the square of its imitations, whatever their shape and order, and even if they repeat or imply each other. It takes 0.2 s if 10,000 clients imitate Chrome. A chain of 2,000 takes 0.35 s, or about 1 s if it's listed twice.

## The demo
The demo explains each line of its input. Build it with `stet build demo/main.stet -o tmp/demo`.

    $ echo 'Mozilla/5.0 (Linux; Android 13) AppleWebKit/537.36 Chrome/120.0 Safari/537.36 OPR/79.2' | tmp/demo
    client: Opera 79.2 [OPR/79.2]
      not Chrome 120.0 [Chrome/120.0], imitated by Opera
      not Safari [Safari/537.36], imitated by Chrome, Opera
    engine: Blink 120.0 [Chrome/120.0]
      not WebKit 537.36 [AppleWebKit/537.36], imitated by Blink
    platform: Android 13 [Android 13]
      not Linux [Linux], imitated by Android

With `--plus`, it reads every line as a log's field. With any other argument, it prints its usage on standard error and exits with status 2. It prints each control character, U+0000 to U+001F and U+007F to U+009F, as `\x` and two lower-case hex digits.

**Its table is far from complete, and a client that it lacks is taken for the one that it imitates.** So Samsung Internet is taken for Chrome, and Opera on iOS for Safari. Their products are then printed after the platform, as in `unexplained: SamsungBrowser/23.0`. **A robot that just copies Googlebot's string is taken for it.** NOTES.md has the table's rules for robots and iOS.

## Where the proofs are
- proved.stet has the laws, and src/meaning.stet defines what a table means.
- Each other module in src has its code and its claims. Its terms and lemmas are in the file of the same name in src/proofs.
- src/proofs/laws has the lemmas about meaning.stet that the laws need.
- proofs/found is where `stet prove` saves its long searches.
