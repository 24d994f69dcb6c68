# Notes

## Rules that must always hold
1. No roll is lost or counted twice. Each is tallied under exactly one face or listed as too tilted, and the tallies add up to the rolls that weren't listed.
2. A roll's best face is the one that points most nearly up, or down if the die is read from the face that it rests on. The roll is listed as too tilted exactly when that face is further from vertical than the limit. Otherwise it goes to that face, and never to one that's above the limit, even in a tie.
3. Every face number in the report is on the die.
4. A log line is passed over only if it has no zero byte and is a comment, a blank line with no tab, or the titles that `--header` expects. Any other line that isn't a roll is malformed, as is every line with a zero byte. A malformed line is reported by its line number, and never tallied.
5. With `--header`, the first row is never tallied, and every report gives its line number. If it's column titles, the report and exit code are those that the log would get with that row made a comment and `--header` left out, except that the report ends by showing the row.
6. No report is printed for a definition whose faces don't balance, and every die in dice/ is accepted.
7. The statistic and the p-value are those of the printed counts, against a die whose faces are equally likely.
8. The warning about tilted rolls comes exactly when more than a tenth of the rolls are too tilted.
9. With `--by-die`, each roll counts toward the die that its line names, and no other. So a die's counts, and its statistic and p-value if it's tested, are those that its rolls would get alone, and the dice's rolls and counts add up to the pooled ones.
10. A die fails exactly when Holm's method says so. An untested die never fails, and changes no other's verdict.

## Other rules
These are the ones that neither SPEC.md nor README.md gives.

### Options
- A repeated option takes its last value.
- The tilt limit is from 0 to 180 degrees, with at most nine decimals.

### Definitions
- A printed number may be any whole number, including 0 or a negative one. It's reported by its value, so a percentile die's `00` is shown as 0.
- Faces with the same number, as on a d20 that's marked 0 to 9 twice, each have their own tally, and their own column in the table of dice. The test is of the faces, so a bias between the two is still found.
- A definition is refused if it isn't UTF-8, even in a comment.
- A definition that doesn't balance, and has another mistake too, is refused for the other one.

### Logs
- Lines end with LF or CR LF, and the last needs no ending. CR alone doesn't end one, so a log of several rolls that uses it is one malformed line, even if it starts with titles.
- Line numbers count blank lines and comments.
- Between numbers, a run of whitespace is one separator, even if it has several tabs, so that columns can be lined up.
- `#N/A`, `nan`, `inf` and a field that commas leave empty all make a roll malformed.
- A line's field count is checked before its name, and its name before its numbers. A malformed line belongs to no die, and creates none.
- A name may look like a number. So a quaternion log with no names, if it's read with `--euler` and `--by-die`, has its first parts taken for names wherever they're whole numbers.

### Column titles
- To tell titles from a damaged roll, `nan`, `inf` and `#N/A` count as numbers, in either case and with any sign, and empty fields are left out. So `,yaw,pitch,roll` is titles, and `nan nan nan`, `,,` and, with `--by-die`, `A,,,` are malformed.
- A blank line with a tab that comes before the titles is malformed, but doesn't take their place as the first row. Any other malformed line does.
- Where titles are shown, a character is a Unicode code point, and the control characters are U+0000 to U+001F and U+007F to U+009F. Each byte that isn't UTF-8 gets its own `?`. Control characters become spaces before the ends are trimmed, and a byte order mark at either end is trimmed on any line. If nothing is left, the line is still printed.

### The report
- A face ties with the best one if their rounded tilts are within a billionth of a degree. A called roll goes to the first tied face that's within the limit. A listed roll has the least tilt, and names the first tied face. Calling a tie takes a limit of at least half the angle between two faces: 45 degrees for a d6, or about 20.9 for a d20.
- A tilt is printed to three decimals, or in full if it would then seem to be within the limit.
- A p-value is printed to four significant digits, or as "below 1e-300".
- The table of dice always has its heading, even with no rows.
- If two faces of a failed die are equally far from their fair share, the one that's defined first is named.
- For a p-value that's exactly at its bound in Holm's method, rounding may go either way.
