# Reviews

## 2027-01-09, after `resize` was added
One small bug, in an exit code. No run lost a basket, doubled one or outgrew its size, unless
another program wrote over the store.

### What was tried, on the built program
- 1,819 random stores of 1 to 25 columns, with ties, sorted input and the largest amounts. `absorb`
  was stopped 5,788 times by a kill or a disk error at a chosen write or sync. Totals, widths and
  sizes were exact, and the clusters matched those of a run that wasn't stopped.
- 6,097 resizes of those stores, 1,059 of them in the middle of a rebuild and 2,718 to the least size
  that a refusal gave, with 8,635 kills and disk errors. `show --sums` never changed, `status` matched
  `create`'s figures, and one error always left the old size. Power cuts weren't tried.
- `segments` against a separate model in exact fractions, 2,675 times, and `label` on what it printed.
- Stores that were cut short, damaged, linked, removed, or read during resizes. Slow pipes, a
  terminal, closed descriptors, odd sizes and widths, and piping the program into itself.
- Six million baskets in a 256M store (12 s), and 400 baskets of 65,535 columns (7 s, and 25 s for
  `segments`).

### Bugs
1. **Minor: `absorb` exits 101 if it can't print its last line,** as when its log's disk is full.
   - Input: `clusters create s --columns 1 --size 1M; echo 7 | clusters absorb s > /dev/full`
   - Right answer: exit 1 with the reason. README.md gives 1 for a command that fails, and `show`,
     `status`, `segments` and `label` all exit 1 with `"standard output": the disk is full`.
   - It printed `The program couldn't write its standard output.` and exited 101. The basket was saved.

### For the owner to decide
Each of these was seen. None clearly breaks a rule, but each could hurt a user.
1. **Should `show` put clusters of one size in order of their centers?** NOTES.md ranks clusters that
   way, though perhaps only for `segments`. With the one-column baskets 2, 2, 5, 5, 10 and 10, `show`
   prints the centers as 10, 2, 5, `show --sums` as 5, 10, 2, and `segments` as 2, 5, 10. So the lines
   of `show` and `show --sums` can't be paired. In a 1M store of shop baskets, 586 of 1,348 differed.
2. **A full store can hardly be made smaller.** This is the open question in NOTES.md. That same 1M
   store was refused 512K, and needed 624K. Someone who can't spare the disk has no way to go lower.
3. **A row whose first cell is `#N/A` or `#DIV/0!` is dropped with no warning,** as a comment, by
   `absorb` and `label`. The same cell in a later column is reported. Spreadsheets export such rows.
4. **Should README.md warn against copying a store during `absorb`, or copying over it?**
   - One of six copies that `cp` took of a busy 256M store was damaged, which only `status` revealed.
   - After `cp backup store` or `truncate` during a run, `absorb` printed `absorbed 20020 baskets,
     20020 in all` and exited 0, and the store was then damaged. After `mv` or `rm`, it exits 1.
5. **A suspended reader stops everything.** With `status` stopped as by Ctrl-Z, `absorb` waited and
   saved nothing, and a second `status` waited too. Neither said why. NOTES.md allows this.
6. **A kill while `absorb` checks what it read before leaves the batch finished,** as NOTES.md says.
   The next batch was then accepted, and the line that had been appended to the last was never counted.
7. **A disk that keeps failing can leave the new size after `resize` exits 1,** as NOTES.md says. The
   message doesn't tell you that the size has changed.
