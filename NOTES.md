# Notes

## Rules that must always hold
1. A client that imitates another wins over it when both match. So does an engine or a platform.
2. Reordering or repeating a table's entries, such as its imitations, never changes the answer.
3. Matches that the table doesn't rank are reported together.
4. No match is lost or made up. Each is either named or set aside, and if anything of a kind matched, something of that kind is named.
5. The evidence is tokens that are really in the string.
6. Versions fall into one order, in which their parts compare as whole numbers, however long they are, so 10 comes after 9.
7. A suffix makes a version earlier only if its first word is on README.md's list of pre-release words.
8. Every string can be parsed, however broken it is, and none of its words is dropped.
9. No string can crash or hang the caller, or cost more than README.md says, whatever the table.
10. A table is refused only for a mistake that README.md lists, whatever its order.
11. No product goes unnoticed. It's listed as unexplained exactly when it's neither evidence nor harmless.
12. A rule never matches a string that has one of its exceptions.
13. Harmless tokens never change which identities are named or set aside, nor their versions or evidence.
14. A string from a log that writes spaces as `+` gets the same identities and versions as the string with spaces.
15. Unless the caller says that a string is from such a log, `+` is an ordinary character.
16. The demo prints no control character but the ends of its own lines.

## Other rules
Parsing:
- Spaces, the control characters below them, and `( ) [ ] ; , "` separate tokens. Only parentheses make a comment. A remark is a run of tokens in a comment with only spaces between them.
- A comment with no `)` runs to the end of the string, and its tokens still match rules. A `)` with no `(` is just a separator.
- `\(`, `\)` and `\\` are part of a word, and are kept as written.
- A version follows a word's first `/`, or else its first `:` if a digit comes next (`rv:109`). If that mark ends the word (`App/`, `rv:`), it's left out of the name, and the word has no version. A URL, or a word that begins with that mark, is all name.
- A word with no version takes the next word as its version if that is digits, alone or followed by `.` or `_`, with an optional `v` or `V` and no `/` (`Android 13`, `MSIE 7.0b`, but not `Phone 420dpi`). That word is then not a token of its own.

Versions:
- Each run of digits is a number, and each run of letters is a word. Every character outside ASCII counts as a letter. Punctuation only separates, and a `v` or `V` that begins a version before a digit is ignored.
- Zeros at the end or before a word don't count, so `4.0` equals `4`, and `4.0b2` equals `4b2`. A version with no parts, such as `*`, equals `0`.
- README.md's order holds for a version's first part too, so `nightly` is before `0`, and `W.X.Y.Z` is between `0` and `0.0.1`. Two listed words compare by their bytes, ignoring ASCII case, and so do two other words.

Matching:
- A version in a rule's token is not a prefix, so `Android 4` doesn't match `Android 4.4`. A range does that.
- A number after a name is a version in a rule too, so `PlayStation 5/2.26` needs the rule `PlayStation 5/`. A version is never matched as a name, so `V8` doesn't match `like V8`.
- A word of a rule's token that has no version matches one with any, so `Mobile Safari` matches `Mobile/15E148 Safari/604.1`.
- If a rule's token has several words, its range and its own version are about the last.
- A token with no version is outside every range.
- Evidence lists every repeat of a token.
- If an identity's rules find several versions, the highest is reported. Of equal ones, it's the first in the string.
- An identity is its kind and its exact name. Every list of identities in an answer is sorted by the bytes of their names.

Stars and exceptions:
- A star stands for any characters of one name, or none, at the name's start or end. A URL is all name, so `*bot` matches `+http://a.b/bot`.
- A token is parsed before its stars are read. So in `Android 4*` and `rv:*` the star ends a name, and they're accepted, but they don't match `Android 4` or `rv:9`.
- Only tokens have stars. In `at_least` and `below`, a star is punctuation, as in any version.
- An exception stops its rule wherever it is in the string, even if the rule's token is somewhere else too. So `*bot` except `CUBOT` doesn't match `(CUBOT) bingbot/2`.
- A rule doesn't need its `:from` token, so an exception may occur in that.

Unexplained products:
- A token in a comment is a product if a `/` follows its name, even with no version (`Zed/`). An address with no `://`, such as `a.b/c`, is one too.
- A URL outside all comments is a product, and so is a token in square brackets there.
- Evidence and harmless tokens explain just the tokens that they matched, and not others of the same name. An exception explains nothing.

Logs that write spaces as `+`:
- A token's text is as the log wrote it, since evidence has to be really in the string (rule 5). So `Android+13` has the name `Android` and the version `13`, and keeps its `+` in the evidence and among the unexplained products.
- The demo takes `--plus` just once. A second one is refused like any other argument.

Ranking:
- Imitation carries along a chain, even through a client that didn't match. If Edge imitates Chrome and Chrome imitates Safari, then Edge wins over Safari in a string with no Chrome token.
- A table whose imitations form a circle is refused, since its clients can't each win over the other.
- More evidence breaks no tie. Only imitation sets a match aside.
- In the demo's table, curl isn't a browser, so it's reported together with a robot. Googlebot wins over Other robot, and so over every browser.

The demo:
- `like Googlebot` stops both of Googlebot's rules, even if Googlebot is named elsewhere in the string too. That name still ends in `bot`, so it's evidence for Other robot, and its version counts: `Feedbot/1.0 (like Googlebot/2.1)` is Other robot 2.1.
- It escapes only control characters. A backslash is printed as it is, so `\x1b` in its output may also be those four characters.
