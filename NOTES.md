# Notes

## Rules that must always hold
1. Each basket that's accepted is counted exactly once in the clusters' counts, sums and sums of
   squares. That holds through splits and rebuilds, and when the same command is run again after a
   kill, a power cut or a failed write.
2. A basket joins its nearest candidate cluster, and only if the width limit still holds. Nothing
   joins a cluster whose center is farther from it than the limit, in a rebuild or outside one. No
   cluster is ever wider than the limit.
3. The file is never larger than its allowance, even during an interrupted rebuild or resize.
4. A full store never turns a basket away. It widens its clusters and goes on.
5. A damaged file is reported, and never shown as clusters.
6. Resizing changes no cluster, but only the store's size and how many leaves it may have. After a
   kill or a power cut during it, the store opens with the old size or the new one.
7. However long a line of baskets is, `absorb` and `label` hold no more than a few megabytes for it.
   `label`'s memory doesn't grow with its input.
8. A row that begins with one of the seven spreadsheet errors is never dropped without a report
   being sent to standard error. `--skip-invalid` goes on even if that can't be written.
9. Each line of `show` is about the same cluster as that line of `show --sums`.
10. The segments, with segment 0, hold each of the store's baskets exactly once, and none of the
    copies that groups are merged with. Their sizes, sums and squares add up to the store's, even in
    the middle of a rebuild.
11. A basket's label is its nearest segment, or 0 just when that's farther than `--within`.
12. Neither `segments` nor `label` changes a store, and `segments` holds up a save only while it
    reads.

## Other rules

### Clusters
- A basket's candidates are the clusters in the leaf that it reaches, though a nearer one may be in
  another leaf. If it can't join the nearest candidate, it starts its own, and no other is tried.
- Distances are straight lines. A cluster that a rebuild moves is held to the new limit.
- The clusters depend only on the store's options, the baskets' order and where among them it was
  resized, and not on when it was saved or killed.
- A rebuild aims for the least width at which, in half of the leaves that have more than one
  cluster, half of them could join another there, by both width and distance.
- Centers and widths are printed to three places, with a tie going to the even digit.

### The file
- A store is full when its tree has filled the share of the file that isn't kept spare.
- K, M, G and T are powers of 1,024. The format holds up to 65,535 columns, 2^48 baskets and 16 TiB,
  and more is refused.
- A page with more baskets than the format holds is damage. So, for `segments`, is a store with more
  than that in all, or a segment whose squares are too small for its sums to give it a width.
- The header is kept twice. Damage to one copy isn't reported, as it can't be told from a write that
  a power cut tore. The other copy is used, and the next `absorb` repairs it.
- A store that was made under earlier rules keeps its clusters and goes on under these, even from
  the middle of a rebuild. The lines that it has already read aren't judged again.

### Lines and batches
- A last line with no newline is held back with exit 1, unless it's blank and not too long. A writer
  that was killed in the middle of `12,345` leaves `12,3`, and a basket can't be taken out again.
- A line that's too long stops the run as soon as it passes the limit. With `--skip-invalid`, it's
  reported once its newline comes, and counts as one line.
- A spreadsheet's error has to be in capitals. Tabs around it count as spaces, as around an amount.
- When a run stops at a bad line, all the lines before it are saved. A skipped line is never read
  again.
- A basket is saved about a second after it's read, or once a rebuild that's under way has ended. If
  an input can't be given again, a kill or Ctrl-C loses what wasn't saved.
- A batch is unfinished from when a run has checked what was read of it before, until a run reaches
  the end of its input. So Ctrl-C leaves it unfinished.
- The lines that a refusal says were read are those that `status` counts, with comments, blank lines
  and skipped ones. If there are none, it has no warning.

### Commands that run at the same time
- Only one `absorb` or `resize` runs on a store at a time, and another is refused, with the same
  message whichever is running.
- `show`, `status` and `segments` see the latest save, even one from the middle of a rebuild. The
  next save or resize waits while they read, and any that start during that wait go after it.

### Resizing
- A store fits a new size if its trees, as they stand, have no more leaves and levels than a store
  of that size can have. That counts the sixteenth of the leaves that's kept for a rebuild, so
  `status` may then show more leaves than the figure after "of", and the store is simply full. A
  higher `--spare` leaves fewer leaves, so it can be refused even at the same size.
- An unfinished rebuild is still unfinished after a resize, and the next basket finishes it.
- `resize` checks every page first, and refuses a damaged store. A refusal writes nothing.
- If a disk error stops `resize`, the store keeps its old size, though its file may have got
  shorter. Only if the disk also fails while the old size is being put back can it have the new one.

### Segments
- Groups start in the order that `show` ranks their clusters in, whatever their copies, and a merged
  group keeps the earlier place, however large it grows. That's the order that settles ties, both
  between merges and between a cluster's nearest groups.
- Segments are ranked as clusters are.
- In a file of segments, the number and the size are plain digits, and the width and the center have
  exactly three places. A center has to be within the range of an amount. A blank line, a comment or
  a space is another form, and segment 0's line is held to the same rules.
- That file may begin with a byte-order mark, its last line needs no newline, and its lines can be
  of any length.
