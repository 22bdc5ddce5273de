# Reviews

## 2027-01-09, after `resize` was added
One small bug, in an exit code. No run lost a basket, doubled one or outgrew its size, unless
another program wrote over the store.

### What was tried, on the built program
- 1,819 random stores of 1 to 25 columns, with ties, sorted input and the largest amounts. `absorb`
  was stopped 5,788 times by a kill or a disk error at a chosen write or sync. Totals, widths and
  sizes were exact, and the clusters matched those of a run that wasn't stopped.
- 6,097 resizes of those stores, 1,059 of them in the middle of a rebuild and 2,718 to the least size
  that a refusal gave, with 8,635 kills and disk errors. `show --sums` never changed, `status` matched
  `create`'s figures, and one error always left the old size. Power cuts weren't tried.
- `segments` against a separate model in exact fractions, 2,675 times, and `label` on what it printed.
- Stores that were cut short, damaged, linked, removed, or read during resizes. Slow pipes, a
  terminal, closed descriptors, odd sizes and widths, and piping the program into itself.
- Six million baskets in a 256M store (12 s), and 400 baskets of 65,535 columns (7 s, and 25 s for
  `segments`).

### Bugs
1. **Minor: `absorb` exits 101 if it can't print its last line,** as when its log's disk is full.
   - Input: `clusters create s --columns 1 --size 1M; echo 7 | clusters absorb s > /dev/full`
   - Right answer: exit 1 with the reason. README.md gives 1 for a command that fails, and `show`,
     `status`, `segments` and `label` all exit 1 with `"standard output": the disk is full`.
   - It printed `The program couldn't write its standard output.` and exited 101. The basket was saved.

### For the owner to decide
Each of these was seen. None clearly breaks a rule, but each could hurt a user.
1. **Should `show` put clusters of one size in order of their centers?** NOTES.md ranks clusters that
   way, though perhaps only for `segments`. With the one-column baskets 2, 2, 5, 5, 10 and 10, `show`
   prints the centers as 10, 2, 5, `show --sums` as 5, 10, 2, and `segments` as 2, 5, 10. So the lines
   of `show` and `show --sums` can't be paired. In a 1M store of shop baskets, 586 of 1,348 differed.
2. **A full store can hardly be made smaller.** This is the open question in NOTES.md. That same 1M
   store was refused 512K, and needed 624K. Someone who can't spare the disk has no way to go lower.
3. **A row whose first cell is `#N/A` or `#DIV/0!` is dropped with no warning,** as a comment, by
   `absorb` and `label`. The same cell in a later column is reported. Spreadsheets export such rows.
4. **Should README.md warn against copying a store during `absorb`, or copying over it?**
   - One of six copies that `cp` took of a busy 256M store was damaged, which only `status` revealed.
   - After `cp backup store` or `truncate` during a run, `absorb` printed `absorbed 20020 baskets,
     20020 in all` and exited 0, and the store was then damaged. After `mv` or `rm`, it exits 1.
5. **A suspended reader stops everything.** With `status` stopped as by Ctrl-Z, `absorb` waited and
   saved nothing, and a second `status` waited too. Neither said why. NOTES.md allows this.
6. **A kill while `absorb` checks what it read before leaves the batch finished,** as NOTES.md says.
   The next batch was then accepted, and the line that had been appended to the last was never counted.
7. **A disk that keeps failing can leave the new size after `resize` exits 1,** as NOTES.md says. The
   message doesn't tell you that the size has changed.

## 2027-01-09, a second look, where the first didn't go
No new bug. The exit code above is still wrong. The program kept its rules throughout, but two of
those rules can give useless segments with no warning (items 1 and 2 below).

### What was tried, on the built program
- Power cuts, by replaying a real run's writes with those since the last sync lost, torn or garbled:
  7,332 in `absorb` (2,007 in a rebuild) and 15,275 in `resize`. Each store opened within its size
  with exact totals. A resumed `absorb` gave the same clusters, and a cut `resize` changed none.
- 2,530 stores made by four earlier versions, 486 of them killed in a rebuild. Each showed the same
  clusters, was resized, and resumed to exact totals.
- 19,257 single baskets of 6 to 40 columns, against an exact model that read the file's pages.
- Two `absorb`s, two `resize`s and two readers at once, through hard and symbolic links, on an input
  that was still being written. All 23,697 reads had the totals of some first part of the input.
- 1,185 stores resized to their least size and given 60 more baskets. None rebuilt more than 3 times.
- Named pipes, a reset socket, Ctrl-C on a whole pipeline, `nohup`, a limit on file size, racing
  `create`s, and odd file names and numbers.
- Sorted, repeated and sparse baskets, bulk orders, `--spare 0`, and 1,000 to 20,000 columns. The
  slowest were 1,500 baskets of 20,000 columns, at 16 s each for `absorb` and `segments`.

### For the owner to decide
Each was seen, and each follows SPEC.md, a ticket or NOTES.md as written.
1. **Should `segments` start its groups differently when clusters tie in size?** Until a store with
   the default width first fills, most clusters may have one basket. "The 500 largest" are then the
   500 with the lowest first column, so a larger store can give far worse segments.
   - Input: `(seq 1 1000; seq 100001 101000; seq 200001 201000)`, one column, and `--count 3`.
   - A 64K store gives the three groups of 1,000. A 1M store gives 2,715, 157 and 128, with all three
     groups mixed in the first. `--within 5000` sends two whole groups to segment 0.
   - 20,000 baskets of four distinct kinds gave 5,000 each at 1M, and 12,654, 3,589, 2,506 and 1,251
     at 4M.
2. **Should rare bulk orders be able to widen the whole store?** Each stays a cluster of its own, so
   they come to set the width limit, and the ordinary baskets merge for good.
   - Input: a million baskets in a 1M store. They're of four kinds at least 4,500 apart, except that
     1% have three random amounts below 1,000,000.
   - The limit reached 48,872, and all 989,925 ordinary baskets were in one cluster, which
     `--min-size` and `--within` can't undo. Without the 1%, it was 61, and the four kinds were found.
3. **Restarting `absorb` on a live stream throws baskets away before it refuses.** It first reads as
   many bytes as the batch had, saying nothing. After a week's stream, that's another week's baskets.
   README.md's "run the same command again" doesn't mention that a stream needs a new `--batch`.
   - Input, with one column: `seq 100000 | clusters absorb s`, then 50,000 other baskets through a
     slow pipe. It read them all, kept none, and only then said `this isn't the input of batch 1`.
4. **Mending a bad line can lead to counting baskets twice,** if the editor also changes the earlier
   lines, as by saving with CRLF. The messages then suggest a higher `--batch`, and next `--abandon`.
   Neither says that the lines before the bad one are already in.
   - Input: the lines `1,2`, `3,4`, `x` and `5,6`. With the `x` removed and CRLF endings, following
     the messages ended in `absorbed 3 baskets, 5 in all`.
5. **An export under 1 MiB whose lines end in carriage returns alone can be taken for one comment.**
   - Input: `# milk,bread\r1,2\r3,4\r`. `absorb` asks for a final newline. Once that's added, it
     prints `absorbed 0 baskets, 0 in all` and exits 0.
