# Reviews

## 2027-01-08, at 4f496c8
**No bug found.**

Tried:
- A separate model of README.md's and NOTES.md's rules, against a caller of the package. They agreed on 5,000 random tables (804 refused), 84,000 answers (half from a log), the products and comments of 100,000 strings, and 100,000 pairs of versions.
- The demo on some fifty real or odd strings, CR LF, a byte order mark, control characters, a folder as input, and wrong arguments.
- Hostile strings of up to 2 MB, ordinary and from a log, and headers of 8 and 64 KB against 300 or 1,000 rules. They kept within README.md's limit on memory, and none took over half a second.
- Tables with long chains, wide layers and repeated imitations, in several orders.

### For the owner to decide
None of these is counted as a bug. The first five follow from the written rules, but could hurt a user.

1. **A robot that names Googlebot is taken for it, with nothing unexplained.** With the demo's table, `Mozilla/5.0 (compatible; Feedbot/1.0; like Googlebot)` is Googlebot alone. `Feedbot/1.0` shows only as evidence for Other robot, which is set aside. And `Chrome/120 (compatible; bingbot) (CUBOT)` is Chrome, also with nothing unexplained.
2. **An exception can miss text that's plainly in the string.** `App` except `C++` refuses `App/1 (C++)`, but matches the log's `App/1+(C++)`. `Kit` except `V8` refuses `Kit/2 V8`, but matches `Kit/2 like V8`, where `V8` is read as a version.
3. **A `+` in a version changes a log's answer too.** README.md's warning in bold is only about names. The rule `Zed/1.0+build5` matches that string, but not from a log. With `at_least: "2"`, `Kit/2+beta` is too old as an ordinary string, and new enough from a log.
4. **Some rules that miss their obvious target are accepted without a word.** `Android 4*` doesn't match `Android 4.4`, and `PlayStation 5` doesn't match `PlayStation 5/2.26`.
5. **A version can be lost or misjudged.** `(Linux; Android 12L)` and `(Linux; Android 4.4.2/KOT49H)` give Android with no version, which is outside every range. With `at_least: "2"`, `Kit/2-canary` matches and `Kit/2a` doesn't.
6. **Building a table can slow with more than the square of its imitations, which is what README.md says.** Take a chain of clients, each imitating the one before, and list those imitations twice. It takes 0.24 s for 500 clients, 2.7 s for 1,000 and 44 s for 2,000. Listed once, the 2,000 take 0.2 s. A real table is unlikely to have so long a chain, and the wide tables that were tried took 0.3 s.
