# Reviews

## 2027-01-07, at fa82726
No bug was found. Six known gaps could hurt a user, and are listed below for the owner.

### What was tried
- 672 random logs (282,000 rolls) against a separate calculation in Python. They covered each die in dice/, read up and down, both quaternion orders, the 12 Euler orders with either axes and unit, `--by-die` and `--header`. Counts, tilts, line numbers, statistics, p-values and verdicts all agreed.
- Rolls exactly at the limit and a billionth of a degree over it, ties, huge and tiny numbers, odd options, wrong definitions, and about 60 first rows under `--header`.
- A log that's doubled, cut short, linked, or replaced, emptied or added to during the run. The report piped back in, and pipes that stall for two minutes on either side.
- 5 million rolls (12 s), a 110 MB line (0.3 s), and a million dice of one roll each (5 s, but 2.4 GB of memory).

### For the owner to decide
README.md or NOTES.md admits each of these. The worst is first. Unless it says otherwise, each was run with `dice/d6.die --tilt-limit 5 --euler zyx`.

1. **Numbered titles are tallied as a roll, with exit code 0.** With `--header`, the lines `0,1,2` and `0,0,90` give 2 rolls, and face 1 gains one that was never thrown. pandas writes such titles for unnamed columns. With `--by-die` too, `0,1,2,3` and `Die,1,2,3` each create a die, though NOTES.md says that `0,1,2,3` is malformed. The ticket, and rule 13 in NOTES.md, would pass over all three. Should `--header` pass over a first row that could be a roll, or at least warn of it?
2. **`--header` can hide damage, with exit code 0.** In a log of titles and 1,000 rolls, the first 4,100 bytes were set to zero, as a crash might leave them. The report had 806 rolls and no malformed line. If a log has no titles, a first row of `ERR,0,ERR`, `NA,NA,NA`, `#DIV/0!,#DIV/0!,#DIV/0!` or `"0","0","90"` is dropped in the same way. Should the report say which line it took for titles, or refuse titles that aren't text?
3. **Large batches of fair dice fail much more often than alpha says.** With `--by-die` and an alpha of 0.05, some die failed in 9 of 40 batches of 10,000 fair d20, at 100 rolls each. That's about 22%, from a small sample. README.md gives only the 8% for 100 dice, which was confirmed (17 of 200). Should a die need more rolls to be tested in a large batch?
4. **A wrong definition that balances can clear a loaded die.** Without faces 1 and 6, the d6 is accepted, and the p-value of examples/d6.log goes from 0.01991 to 0.9573. With face 1 mistyped as `0 0.5 1`, it's 0.0004501. The exit code is 0, and the only sign is more tilted rolls: 27 and 7, where there were 2. Should a definition have to be symmetric?
5. **A last line that's cut off is tallied, with exit code 0.** `0 0 179.5` is face 6, but cut to `0 0 1` with no line ending it's face 1. Should a missing line ending get a warning?
6. **Some sound titles are listed as malformed.** With `--header`, `1. Yaw`, `2. Pitch` and `3. Roll` are passed over if commas separate them, but not if tabs do. Quoted titles with a line break inside, as a spreadsheet exports a two-line cell, leave their later lines malformed, which neither page mentions. The counts are right, but the exit code is 1, and the ticket says that titles are worded as the rig likes. Should these be accepted?

### What's called proved
In a scratch copy, three slips were made at once: every die was judged at 0.05 whatever `--alpha` said, `read down` was measured from straight up, and `xyzw` was read as `wxyz`. `stet prove` still passed. The program as committed gets all three right, but README.md read as if they were proved.

## 2027-01-07, at c4ed1f5
A second review, of what the first didn't try. No bug was found. Three more gaps could hurt a user, and are listed below for the owner.

### What was tried
- Dice that aren't in dice/: 68 definitions with every count of faces from 4 to 20, turned at random, with repeated and negative numbers, and directions from 1e-300 to 1e300 long. Batches of 4,080 dice in all were built from known counts, with tied p-values and alphas from 0.000000001 to 0.999999999. Counts, statistics, verdicts and named faces all agreed with exact fractions and mpmath. So did the p-values, 517 of which were between 1e-300 and 1e-250.
- 27,200 rolls of those dice, at the limit or a billionth of a degree over it. Just those over it were listed.
- Logs from a named pipe, a terminal, a pipe that doesn't block, a partly read file and oddly named files. Ten signals during the read, a connection that's reset, a terminal that hangs up, closed streams, and a limit on the report's size. No run that was cut short ended with exit code 0 or 1.
- Definitions with a byte order mark, tabs or other line endings. Logs in UTF-16, with decimal commas, or with numbers of a million digits.
- A 4.5 GB log (5 s, 13 MB of memory), 5 GB of zeros after a log (5 s, but 5 GB of memory), 10 million malformed lines (2 s), and 200,000 tested dice with only two p-values among them (5 s).

### For the owner to decide
These go on from the six above. The worst is first. Unless it says otherwise, each was run with `dice/d6.die --tilt-limit 5 --euler zyx`, and each ends with exit code 0.

7. **Rolls that end up in a comment are lost without a sign, even without `--header`.** In examples/d6.log, the 512 bytes from offset 20, which is inside the opening comment, were set to zero. The report had 36 of the 62 rolls and no malformed line, and the p-value went from 0.01991 to 0.2474. The same damage from offset 100 is listed. A roll is also lost if its log is joined to one that ends in a comment with no line ending. And if `M10` in examples/batch.log is named `# 10`, the die that fails under `--by-die` isn't in the report at all. Each of these lines is a comment by README.md's rule, but its list of damage that isn't noticed leaves them out. Should a comment that holds a zero byte be malformed, and should the report count the lines that it passed over?
8. **A log from a rig whose y is up can clear a loaded die.** 700 flat rolls, 200 of them sixes, have a p-value of 5.167e-14 with `--quaternion wxyz`. Logged with y up, the same rolls get 0.9168, from 77 that are called by a face on the die's side. The only sign is that the other 623 are too tilted. NOTES.md says that such a log needs converting. Should the p-value come with a warning when most rolls are too tilted? That would also show a wrong order: read as `xyzw`, 444 of the 700 were too tilted.
9. **One mistyped name can keep a loaded die from failing.** In examples/batch.log with `--by-die`, the first `M10` was changed to `m10`. That leaves M10 with 29 called rolls, 14 of them sixes, and the summary reads `Failed dice (alpha 0.05): 0 of 1 tested`. The table does show both as untested, as README.md says. Should the summary count the untested dice too?

Two of the earlier gaps reach further than was said:
- **Gap 2.** With `--header`, a whole log on one line of JSON is taken for titles, and audited as empty. If the titles are written as a comment, as in `# yaw,pitch,roll`, a damaged first roll such as `ERR,ERR,ERR` is dropped in their place. First rows of `-nan(ind),-nan(ind),-nan(ind)` and `Infinity,0,Infinity` are dropped too.
- **Gap 6.** `1,i,j,k`, which are a quaternion's usual titles in mathematics, are listed as malformed, with exit code 1.
