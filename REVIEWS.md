# Reviews

## 2027-01-07, at fa82726
No bug was found. Six known gaps could hurt a user, and are listed below for the owner.

### What was tried
- 672 random logs (282,000 rolls) against a separate calculation in Python. They covered each die in dice/, read up and down, both quaternion orders, the 12 Euler orders with either axes and unit, `--by-die` and `--header`. Counts, tilts, line numbers, statistics, p-values and verdicts all agreed.
- Rolls exactly at the limit and a billionth of a degree over it, ties, huge and tiny numbers, odd options, wrong definitions, and about 60 first rows under `--header`.
- A log that's doubled, cut short, linked, or replaced, emptied or added to during the run. The report piped back in, and pipes that stall for two minutes on either side.
- 5 million rolls (12 s), a 110 MB line (0.3 s), and a million dice of one roll each (5 s, but 2.4 GB of memory).

### For the owner to decide
README.md or NOTES.md admits each of these. The worst is first. Unless it says otherwise, each was run with `dice/d6.die --tilt-limit 5 --euler zyx`.

1. **Numbered titles are tallied as a roll, with exit code 0.** With `--header`, the lines `0,1,2` and `0,0,90` give 2 rolls, and face 1 gains one that was never thrown. pandas writes such titles for unnamed columns. With `--by-die` too, `0,1,2,3` and `Die,1,2,3` each create a die, though NOTES.md says that `0,1,2,3` is malformed. The ticket, and rule 13 in NOTES.md, would pass over all three. Should `--header` pass over a first row that could be a roll, or at least warn of it?
2. **`--header` can hide damage, with exit code 0.** In a log of titles and 1,000 rolls, the first 4,100 bytes were set to zero, as a crash might leave them. The report had 806 rolls and no malformed line. If a log has no titles, a first row of `ERR,0,ERR`, `NA,NA,NA`, `#DIV/0!,#DIV/0!,#DIV/0!` or `"0","0","90"` is dropped in the same way. Should the report say which line it took for titles, or refuse titles that aren't text?
3. **Large batches of fair dice fail much more often than alpha says.** With `--by-die` and an alpha of 0.05, some die failed in 9 of 40 batches of 10,000 fair d20, at 100 rolls each. That's about 22%, from a small sample. README.md gives only the 8% for 100 dice, which was confirmed (17 of 200). Should a die need more rolls to be tested in a large batch?
4. **A wrong definition that balances can clear a loaded die.** Without faces 1 and 6, the d6 is accepted, and the p-value of examples/d6.log goes from 0.01991 to 0.9573. With face 1 mistyped as `0 0.5 1`, it's 0.0004501. The exit code is 0, and the only sign is more tilted rolls: 27 and 7, where there were 2. Should a definition have to be symmetric?
5. **A last line that's cut off is tallied, with exit code 0.** `0 0 179.5` is face 6, but cut to `0 0 1` with no line ending it's face 1. Should a missing line ending get a warning?
6. **Some sound titles are listed as malformed.** With `--header`, `1. Yaw`, `2. Pitch` and `3. Roll` are passed over if commas separate them, but not if tabs do. Quoted titles with a line break inside, as a spreadsheet exports a two-line cell, leave their later lines malformed, which neither page mentions. The counts are right, but the exit code is 1, and the ticket says that titles are worded as the rig likes. Should these be accepted?

### What's called proved
In a scratch copy, three slips were made at once: every die was judged at 0.05 whatever `--alpha` said, `read down` was measured from straight up, and `xyzw` was read as `wxyz`. `stet prove` still passed. The program as committed gets all three right, but README.md read as if they were proved.
