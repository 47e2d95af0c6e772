# Reviews

## 2027-01-08, at 4f496c8
**No bug found.**

Tried:
- A separate model of README.md's and NOTES.md's rules, against a caller of the package. They agreed on 5,000 random tables (804 refused), 84,000 answers (half from a log), the products and comments of 100,000 strings, and 100,000 pairs of versions.
- The demo on some fifty real or odd strings, CR LF, a byte order mark, control characters, a folder as input, and wrong arguments.
- Hostile strings of up to 2 MB, ordinary and from a log, and headers of 8 and 64 KB against 300 or 1,000 rules. They kept within README.md's limit on memory, and none took over half a second.
- Tables with long chains, wide layers and repeated imitations, in several orders.

### For the owner to decide
None of these is counted as a bug. The first five follow from the written rules, but could hurt a user.

1. **A robot that names Googlebot is taken for it, with nothing unexplained.** With the demo's table, `Mozilla/5.0 (compatible; Feedbot/1.0; like Googlebot)` is Googlebot alone. `Feedbot/1.0` shows only as evidence for Other robot, which is set aside. And `Chrome/120 (compatible; bingbot) (CUBOT)` is Chrome, also with nothing unexplained.
2. **An exception can miss text that's plainly in the string.** `App` except `C++` refuses `App/1 (C++)`, but matches the log's `App/1+(C++)`. `Kit` except `V8` refuses `Kit/2 V8`, but matches `Kit/2 like V8`, where `V8` is read as a version.
3. **A `+` in a version changes a log's answer too.** README.md's warning in bold is only about names. The rule `Zed/1.0+build5` matches that string, but not from a log. With `at_least: "2"`, `Kit/2+beta` is too old as an ordinary string, and new enough from a log.
4. **Some rules that miss their obvious target are accepted without a word.** `Android 4*` doesn't match `Android 4.4`, and `PlayStation 5` doesn't match `PlayStation 5/2.26`.
5. **A version can be lost or misjudged.** `(Linux; Android 12L)` and `(Linux; Android 4.4.2/KOT49H)` give Android with no version, which is outside every range. With `at_least: "2"`, `Kit/2-canary` matches and `Kit/2a` doesn't.
6. **Building a table can slow with more than the square of its imitations, which is what README.md says.** Take a chain of clients, each imitating the one before, and list those imitations twice. It takes 0.24 s for 500 clients, 2.7 s for 1,000 and 44 s for 2,000. Listed once, the 2,000 take 0.2 s. A real table is unlikely to have so long a chain, and the wide tables that were tried took 0.3 s.

## 2027-01-08, at b7e1113
**One bug, in memory and time. No wrong answer was found in the package itself.**

Tried, where the first review didn't look:
- The cost of `identify` with large tables that are ranked as the demo's is. The first review timed only the building of tables with many imitations.
- Adding the package to a new project with `stet add`, and running both of README.md's examples there.
- One table used by 64 tasks for 20,000 strings, which gave the same reports as a loop. Calling `with_harmless` twice, an empty table, and the wording of seven refusals.
- Using a `Version` as a key, sorting versions, and `<`. The compiler refuses each, so none can order them by their spelling.
- The demo on some forty real or damaged strings, on its own output, and with a full disk.

### Bug: with a large table, a string can take ten times the memory that README.md allows
**Input.** Extend the demo's table in its own style, where a robot wins over every browser:
- 1,000 clients, `Browser0` to `Browser999`. Each imitates Chrome, and Other robot imitates each.
- Some more clients, `Robot0`, `Robot1` and so on. Each imitates Other robot, as Googlebot does.

Each has one rule, whose token is its name. Identify the string `Robot0 Robot1 …`, which names all of those robots and no browser.

**Right answer.** README.md allows about 250 times the string's size, and 10 times more for each identity that it matches. NOTES.md's rule 9 says that no string can cost more. The names in the answer come on top, but here they're only the robots', since nothing is set aside.

**What it did.** The report is right, but it costs this much:

| Robots in the table | String | Allowed | Took | Time | If Other robot imitates none of the 1,000 |
|-|-|-|-|-|-|
| 100 | All of them, 789 bytes | 1 MB | 10 MB | 18 ms | 0.15 MB, 0.1 ms |
| 800 | All of them, 7,089 bytes | 58 MB | 65 MB | 175 ms | 1 MB, 1.3 ms |
| 100 | Googlebot's own, 72 bytes | 19 KB | 231 KB | 127 µs | 3 KB, 3 µs |

The last string is `Mozilla/5.0 (compatible; Googlebot/2.1; +http://www.google.com/bot.html)`, so ordinary traffic pays too. With 300 browsers, the first and last rows still take three and four times what's allowed.

"Took" is the least `memory` in `tasks.Limits` with which the call finishes, as tests/hostile.tests measures it. So a caller who sets that limit from README.md has Googlebot's requests stopped. The process's peak memory confirms it: with 300 robots, 2,589 bytes raise it by 30 MB, where 8.4 MB is allowed.

A table with no imitations can break the limit too, though by few bytes. With 1,000 clients whose tokens are `App/0` to `App/999`, the string `App/7` matches one, and takes 129 KB where 1.3 KB is allowed.

### For the owner to decide
Neither is counted as a bug.

1. **The demo's table takes some iPhones for Macs, with nothing unexplained.** `Mozilla/5.0 (iPhone; CPU OS 13_3 like Mac OS X) AppleWebKit/605.1.15 (KHTML, like Gecko) FxiOS/21.0 Mobile/15E148 Safari/605.1.15` is Firefox on macOS alone. With `iPad` for `iPhone`, it's iOS 13_3. From memory, older Firefox for iOS sent that form. README.md says that the table is far from complete, but its examples are all of clients, and it names Firefox on iOS as tested.
2. **A token's `text` can hold control characters.** They count as spaces between a name and its version. So `Android`, a carriage return, an escape and `13` are one token, and the demo prints it with those bytes. A caller that writes evidence or unexplained products to a log passes them on, and README.md doesn't warn of it.
