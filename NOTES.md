# Notes

## Open questions
- Should a definition be refused for a zero byte in a comment? The rule is only given for logs, so it isn't. Zeros that run on from a comment can hide `face` lines, and the die is accepted if the rest still balance. The only sign is then more tilted rolls, with the warning if there are enough.

## Rules that must always hold
1. No roll is lost or counted twice. Each is tallied under exactly one face or listed as too tilted, and the tallies add up to the rolls that weren't listed.
2. A roll goes to the face that points most nearly up, or down if the die is read from the face that it rests on.
3. A roll is listed as too tilted exactly when its best face is further from vertical than the limit.
4. Every face number in the report is on the die.
5. A malformed log line is reported by its line number, and never skipped or tallied.
6. The statistic and the p-value are those of the printed counts, against a die whose faces are equally likely.
7. No report is printed for a definition whose faces don't balance, and every die in dice/ is accepted.
8. A log line is passed over only if it's a comment, is blank and has no tab, or with `--header` is the first row and is column titles.
9. A roll never counts toward a face whose tilt is above the limit.
10. With `--by-die`, each roll counts toward the die that its line names, and no other. The dice's rolls and counts add up to the pooled ones.
11. A tested die's counts, statistic and p-value are those that its rolls would get alone.
12. A die fails exactly when Holm's method says so. An untested die never fails, and changes no other's verdict.
13. With `--header`, a log that starts with column titles gets the report and exit code that it would get if that row were made a comment and `--header` left out, except that the report ends by showing the row.
14. A log line that holds a zero byte is never passed over or tallied.
15. With `--header`, the first row is never tallied, and no report omits it without giving its line number.
16. The warning about tilted rolls comes exactly when more than a tenth of the rolls are too tilted.

## Other rules
- Counts are printed in the order that the faces are defined, including those that never came up.
- Faces with the same number, as on a d20 that's marked 0 to 9 twice, each have their own tally. The test is of the faces, so a bias between the two is still found.
- A printed number may be any whole number, including 0 or a negative one. It's reported by its value, so a percentile die's `00` is shown as 0.
- A definition is refused if two faces point exactly the same way, if it doesn't say how the die is read, or if it isn't UTF-8, even in a comment. One that also doesn't balance is refused for its other mistake.
- Faces that balance needn't enclose a solid, and may be a hair apart.
- Up is the rig's +z. A log from a rig whose y is up needs converting first.
- A quaternion is a roll if its length is from 0.98 to 1.02, which allows for a rig that prints two decimals. Any other is a malformed line, so a log of scaled integers needs converting first.
- A repeated option takes its last value.
- The tilt limit is from 0 to 180 degrees, with at most nine decimals.
- A face ties with the best one if their rounded tilts are within a billionth of a degree. A called roll goes to the first tied face that's within the limit. A listed roll has the least tilt, and names the first tied face. Calling a tie takes a limit of at least half the angle between two faces: 45 degrees for a d6, or about 20.9 for a d20.
- A tilt is printed to three decimals, or in full if it would then seem to be within the limit.
- A malformed line doesn't stop the audit. The other lines are audited, the report lists it, and the exit code is 1.
- Line numbers count blank lines and comments. Without `--header`, a row of titles is malformed. So are `#N/A`, `nan`, `inf` and a field that commas leave empty.
- To tell titles from a damaged roll, `nan`, `inf` and `#N/A` count as numbers, in either case and with any sign. Empty fields are left out, and with `--by-die` so is the first of two to five fields, which could be a name. So `,yaw,pitch,roll` is titles, and `nan nan nan`, `,,` and a named `A,,,` are malformed.
- A blank line with a tab is still malformed if it comes before the titles, but it doesn't take their place as the first row. Any other malformed line does.
- Where titles are shown, a character is a Unicode code point, and the control characters are U+0000 to U+001F and U+007F to U+009F. Each byte that isn't UTF-8 gets its own `?`. Control characters become spaces before the ends are trimmed, and a byte order mark at either end is trimmed on any line. If nothing is left, the line is still printed.
- Between numbers, a run of whitespace is one separator, even if it has several tabs, so that columns can be lined up.
- Lines end with LF or CR LF. CR alone doesn't end one, so a log of several rolls that uses it is one malformed line, even if it starts with titles.
- A last line with no line ending is trusted, since hand-written logs often end that way. So if a rig dies while it's writing `0 0 179.5`, then `0 0 1` is tallied, and the exit code is 0.
- With fewer than five called rolls for each face on average, the p-value comes with a warning. With none there's no test, which isn't an error.
- A p-value is printed to four significant digits, or as "below 1e-300".
- With `--by-die`, a line is checked for a zero byte first, then its field count, then its name, then its numbers. A malformed line belongs to no die, and creates none.
- A name may look like a number. So a quaternion log with no names, if it's read with `--euler` and `--by-die`, has its first parts taken for names wherever they're whole numbers.
- The table of dice always has its heading, even with no rows. It has a column for each face, so two faces with the same number have two columns with the same heading.
- If two faces of a failed die are equally far from their fair share, the one that's defined first is named.
- For a p-value that's exactly at its bound in Holm's method, rounding may go either way.
