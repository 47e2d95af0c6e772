# Notes

## Rules that must always hold
1. An identity wins over one that it imitates when both match. Nothing else sets a match aside, not even more evidence, so matches that the table doesn't rank are reported together.
2. No match is lost or made up. Each is either named or set aside, and if anything of a kind matched, something of that kind is named.
3. A rule never matches a string that has one of its exceptions.
4. The evidence is tokens that are really in the string.
5. No product goes unnoticed. It's listed as unexplained exactly when it's neither evidence nor harmless, and harmless tokens change nothing else in the answer.
6. A table is refused only for a mistake that README.md lists. Reordering or repeating its entries changes neither that nor any answer.
7. Versions fall into one order, in which their parts compare as whole numbers, however long they are. A suffix makes one earlier only if its first word is on README.md's list of pre-release words.
8. Every string can be parsed, however broken it is, and none of its words is dropped.
9. No string can crash or hang the caller, or cost more than README.md says, whatever the table.
10. A `+` is an ordinary character, unless the caller says that the string is from a log. Then the string gets the same identities and versions as the one with spaces.
11. The demo prints no control character but the ends of its own lines.

## Other rules
Parsing:
- Spaces, the control characters below them, and `( ) [ ] ; , "` separate tokens. Only parentheses make a comment. A remark is a run of tokens in a comment with only spaces between them.
- A comment with no `)` runs to the end of the string, and its tokens still match rules. A `)` with no `(` is just a separator.
- `\(`, `\)` and `\\` are part of a word, and are kept as written.
- A version follows a word's first `/`, or else its first `:` if a digit comes next (`rv:109`). If that mark ends the word (`App/`, `rv:`), it's left out of the name, and the word has no version.
- A URL, or a word that begins with that mark, is all name. So `*bot` matches `+http://a.b/bot`. An address with no `://`, such as `a.b/c`, is a name and a version, and so a product even in a comment.
- A word with no version takes the next word as its version if that is digits, alone or followed by `.` or `_`, with an optional `v` or `V` and no `/` (`Android 13`, `MSIE 7.0b`, but not `Phone 420dpi`). That word is then not a token of its own.

Versions:
- Each run of digits is a number, and each run of letters is a word. Every character outside ASCII counts as a letter. Punctuation only separates, and that includes a star, even in `at_least` or `below`. A `v` or `V` that begins a version before a digit is ignored.
- Zeros at the end or before a word don't count, so `4.0` equals `4`, and `4.0b2` equals `4b2`. A version with no parts, such as `*`, equals `0`.
- README.md's order holds for a version's first part too, so `nightly` is before `0`, and `W.X.Y.Z` is between `0` and `0.0.1`. Two listed words compare by their bytes, ignoring ASCII case, and so do two other words.

Matching:
- An identity is its kind and its exact name.
- A word of a rule's token that has no version matches one with any, so `Mobile Safari` matches `Mobile/15E148 Safari/604.1`. A version there isn't a prefix, so `Android 4` doesn't match `Android 4.4`.
- If a rule's token has several words, its range and its own version are about the last. A token with no version is outside every range.
- A token is parsed before its stars are read. So `Android 4*` and `rv:*` are accepted as names, and don't match `Android 4` or `rv:9`.
- Evidence and harmless tokens explain just the tokens that they matched, and not others of the same name.

The demo:
- A name that ends in `bot`, `crawler` or `spider` is Other robot, but `CUBOT` stops the rule for `*bot`. Other robot wins over every browser, and loses to Googlebot. curl isn't a browser, so it's reported together with a robot.
- A string isn't Googlebot if it has `like` before one of Googlebot's names, such as `Googlebot` or `Googlebot-Image`, even if it names Googlebot elsewhere too. `Googlebot` still ends in `bot`, so `Feedbot/1.0 (like Googlebot/2.1)` is Other robot 2.1.
- A string with the whole name `iPhone`, `iPod` or `iPad` is on iOS. Its version is the one after `iPhone OS` or `CPU OS`, and it has none if neither is there.
- It takes `--plus` just once, and refuses a second like any other argument.
- It escapes only control characters. A backslash is printed as it is, so `\x1b` in its output may also be those four characters.
