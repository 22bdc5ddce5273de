# Notes

## Rules that must always hold
1. The clusters' counts, sums and sums of squares add up to exactly those of the baskets accepted.
   A split or a rebuild loses nothing and doubles nothing.
2. After a kill, a power cut or a failed write, running the same command again counts each basket
   of the input once.
3. A basket joins its nearest candidate cluster, and only if the width limit still holds. Nothing
   joins a cluster whose center is farther from it than the limit, in a rebuild or outside one. No
   cluster is ever wider than the limit.
4. The file is never larger than its allowance, even during an interrupted rebuild or resize.
5. A full store never turns a basket away. It widens its clusters and goes on.
6. A damaged file is reported, and never shown as clusters.
7. However long a line of baskets is, `absorb` and `label` hold no more than a few megabytes for it.
   `label`'s memory doesn't grow with its input.
8. The segments, with segment 0, hold each of the store's baskets exactly once. Their sizes, sums
   and squares add up to the store's, even in the middle of a rebuild. They hold none of the copies
   that groups are merged with.
9. A basket's label is its nearest segment, or 0 just when that's farther than `--within`.
10. Neither `segments` nor `label` changes a store, and `segments` holds up a save only while it
    reads.
11. Resizing changes no cluster. It only changes the store's size, and how many leaves it may have.
12. After a kill or a power cut during `resize`, the store opens with the old size or the new one.
13. A row that begins with one of the seven spreadsheet errors is never dropped without a report
    being sent to standard error. `--skip-invalid` goes on even if that can't be written.
14. Each line of `show` is about the same cluster as that line of `show --sums`.

## Other rules
- A basket is a row of whole numbers, one for each product category, such as items or cents. The
  number of columns is fixed when the store is made.
- A cluster's width is the root mean square distance between two of its baskets.
- A basket's candidates are the clusters in the leaf that it reaches by following the nearest center
  at each level. A nearer cluster may be in another leaf. If the basket can't join the nearest
  candidate, it starts its own cluster, and no other is tried.
- The distance that's limited is the straight line to the center as it is before the join. It's
  compared exactly, and one that equals the limit joins. For a cluster that a rebuild adds to the
  new tree, it's the distance between the two centers, and the limit is the new one.
- A store from before distances were limited keeps its clusters, and goes on under these rules, even
  from the middle of a rebuild.
- The page allowance has run out when the tree has filled its share of the file. The rest is kept
  spare, because a save that survives a kill can't overwrite the pages of the last one.
- A last line with no newline isn't a basket. A writer that was killed in the middle of `12,345`
  leaves `12,3`, and a basket can't be taken out again.
- Centers are compared as exact fractions. A tie for the nearest goes to the entry that comes first
  in its node.
- The clusters depend only on the store's options, the baskets' order and where among them it was
  resized, and not on when it was saved or killed.
- A rebuild raises the width limit by at least a thirty-second, and aims for the width at which half
  of the clusters could join a neighbor: the least at which, in half of the leaves that have more
  than one cluster, half of them could join another there, by both width and distance. The limit
  never falls. That aim holds for sparse data too, though with no pattern it gives one huge cluster.
- A store counts as damaged if it has a cluster that's wider than its limit, a page with more
  baskets than the format holds, or a tree that leaves too few free pages to add a basket.
- The header is kept twice. Damage to one copy isn't reported, as it can't be told from a write that
  a power cut tore. The other copy is used, and the next `absorb` repairs it.
- A basket is saved about a second after it's read, or once a rebuild that's under way has ended. If
  an input can't be given again, a kill or Ctrl-C loses what wasn't saved.
- A batch is unfinished from when a run has checked what was read of it before, until a run reaches
  the end of its input. So Ctrl-C leaves it unfinished.
- The lines that a refusal says were read are those that `status` counts, with comments, blank lines
  and skipped ones. If there are none, it has no warning.
- When a run stops at a bad line, all the lines before it are saved. A skipped line is never read
  again.
- A line that's too long stops the run as soon as it passes the limit. With `--skip-invalid`, it's
  reported once its newline comes, and counts as one line. If the input ends first, it's held back
  with exit 1 for having no newline, even if it's blank so far.
- A spreadsheet's error has to be in capitals. Tabs around it count as spaces, as around an amount.
- Lines that a store has already read aren't judged again when it resumes, even if they're too long
  or begin with a spreadsheet's error.
- Only one `absorb` or `resize` runs on a store at a time, and another is refused, with the same
  message whichever is running. `show`, `status` and `segments` see the latest save, even one from
  the middle of a rebuild, and the next save or resize waits while they read. Any that start during
  that wait go after it.
- A store fits a new size if its trees, as they stand, have no more leaves and levels than a store
  of that size can have. That counts the sixteenth of the leaves that's kept for a rebuild, so
  `status` may then show more leaves than the figure after "of", and the store is simply full. A
  higher `--spare` leaves fewer leaves, so it can be refused even at the same size.
- `resize` never widens or repacks clusters to make them fit. It exits 1, and gives the least size.
- An unfinished rebuild is still unfinished after a resize, and the next basket finishes it.
- `resize` checks every page first, and refuses a damaged store. A refusal writes nothing.
- If a disk error stops `resize`, the store keeps its old size, though its file may have got shorter.
  Only if the disk also fails while the old size is being put back can it have the new one.
- The file begins at 8 KiB and grows toward its allowance. K, M, G and T are powers of 1,024.
- The format holds up to 65,535 columns, 2^48 baskets and 16 TiB. More is refused.
- Centers and widths are rounded to three places, with a tie going to the even digit.
- Groups start in the order that `show` ranks their clusters in, whatever their copies. A merged
  group keeps the earlier place, however large it grows.
- Of two merges that cost the same, `segments` makes the one with the earlier first group, and then
  the earlier second. A cluster that's as near to two groups goes to the earlier.
- Segments are ranked as clusters are.
- `segments` also counts a store as damaged if it has more baskets in all than the format holds, or
  if a segment's squares are too small for its sums, so that it has no width.
- In a file of segments, the number and the size are plain digits, and the width and the center have
  exactly three places. A center has to be within the range of an amount. A blank line, a comment or
  a space is another form, and segment 0's line is held to the same rules.
- That file may begin with a byte-order mark, its last line needs no newline, and its lines can be
  of any length.
