# Notes

## Open questions
- **Does imitation carry through a client that didn't match?** We say yes. If Edge imitates Chrome and Chrome imitates Safari, then Edge wins over Safari even in a string with no Chrome token.
- **What if clients imitate each other?** They can't each win over the other, so a table with such a circle is refused.
- **Does "best-supported" mean that more tokens win?** We say no, since matches that the table doesn't rank are to be reported together. Only imitation sets a match aside.

## Rules that must always hold
1. A client that imitates another wins over it when both match. So does an engine or a platform.
2. The order of the table never changes the answer.
3. Matches that the table doesn't rank are reported together.
4. No match is lost or made up. Each is either named or set aside, and if anything of a kind matched, something of that kind is named.
5. The evidence is tokens that are really in the string.
6. Version parts compare as whole numbers, however long they are, so 10 comes after 9.
7. Every string can be parsed, however broken it is, and none of its words is dropped.
