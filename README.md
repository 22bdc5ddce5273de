# clusters

Groups an endless stream of shopping baskets into clusters, in one file that never outgrows the size
that you give it. A cluster is only a count, sums and sums of squares. When the file is full, the
clusters are allowed to be wider, and their tree is rebuilt in place.

Build it with `stet build -o tmp/clusters`, and put that on your PATH. Then:

    $ printf '# milk,bread,beer\n2,1,0\n3,1,0\n0,0,12\n2,2,0\n0,1,11\n' > monday.csv
    $ clusters create shop.clusters --columns 3 --size 1M --width 3
    $ clusters absorb shop.clusters monday.csv
    absorbed 5 baskets, 5 in all
    $ printf '3,2,0\n' | clusters absorb shop.clusters --batch 2
    absorbed 1 basket, 6 in all
    $ clusters show shop.clusters
    4,2.500,1.500,0.000
    2,0.000,0.500,11.500

A real store has thousands of clusters. For a campaign, boil them down to a few segments and keep
those in a file. Then label any baskets with them, while the store moves on:

    $ clusters segments shop.clusters --count 2 > campaign.csv
    $ cat campaign.csv
    1,4,1.155,2.500,1.500,0.000
    2,2,1.414,0.000,0.500,11.500
    $ printf '# milk,bread,beer\n0,0,10\n3,1,1\n400,0,0\n' | clusters label campaign.csv --within 5
    2,2
    3,1
    4,0

## Commands
- **`create STORE --columns N --size BYTES`** makes an empty store. `--width` is the first width
  limit, 0 by default. A cluster's width is the root mean square distance between two of its baskets.
  The same limit bounds how far a basket can be from the center of a cluster that it joins.
- **`resize STORE --size BYTES`** changes a store's size, up or down, and none of its clusters. It
  takes `--size` and `--spare` as `create` does, so `--spare` is 25 again unless you give it. The
  width limit and the place in the input stay as they are. It's refused while `absorb` is running.
  - If the clusters don't fit, it's refused, and tells you the least size that would do. A lower
    `--spare` needs less. At that least size the store is full, so new baskets soon widen it.
  - It works in place, and needs no other disk space. After a kill or a power cut, the store has
    the old size or the new one, and you can run it again.
- **`absorb STORE [INPUT]`** adds baskets from a file or standard input. Each is a line of 32-bit
  whole numbers with commas between them, and has to end with a newline. Blank lines and those that
  begin with `#` are ignored. Any line may have up to 1,048,576 bytes before its newline, counting a
  carriage return. An invalid line, such as a heading or one that's too long, stops the run unless
  you pass `--skip-invalid`.
  - A spreadsheet's error isn't a comment. A line is invalid if its whole first cell, apart from
    spaces around it, is `#N/A`, `#DIV/0!`, `#VALUE!`, `#REF!`, `#NAME?`, `#NUM!` or `#NULL!`.
- **`show STORE`** prints each cluster's size and center, the largest first. With `--sums`, it prints
  the size, the exact sums and then the sums of squares. It works while `absorb` is running.
  - The order is the same either way. Clusters of one size go by their exact centers, and then by
    their sums of squares, each lowest first and column by column.
- **`status STORE`** checks every page in use, and prints the counts, the width limit and how much
  of the input has been read.
- **`segments STORE --count K`** prints up to K segments, the largest first, as
  `number,size,width,center…`. K is 1 to 500. Up to 500 clusters each start a group, and the
  cheapest two groups are merged until at most K are left. For sizes m and n, the cost is m·n/(m+n)
  times the squared distance between the centers. Then every cluster goes whole to the nearest
  group, and what a group receives is a segment. It works while `absorb` is running.
  - If more than 500 clusters could start a group, a sample of them does. Their N baskets are
    numbered from 0, taking the clusters in `show`'s order, and a cluster starts a group if it holds
    basket ⌊i·N/500⌋ for some i from 0 to 499. While groups are merged, one of n baskets counts as
    ⌊N/(500·n)⌋ copies of itself, or as one if that's 0. The segments hold no copies.
  - So a kind with under a five-hundredth of the baskets may get no group, and there may be fewer
    than K segments. A larger kind can be missed too, if its clusters alternate with another's in
    that order.
  - Two options keep rare bulk orders from taking over. With `--min-size M`, a cluster needs M
    baskets to start a group. With `--within D`, one that's farther than D from every group goes to
    segment 0, which is printed last. They all go there if none starts a group.
  - With `--sums`, it prints the number, the size, the exact sums and then the sums of squares.
- **`label SEGMENTS [INPUT]`** prints `line,segment` for each basket in a file or standard input,
  where `line` is its line number. The segment is the one, other than 0, whose printed center is
  nearest, and the lowest number wins a tie. With `--within D`, it's 0 if that's farther than D.
  - SEGMENTS is what `segments` printed without `--sums`. You can delete or reorder its lines, and
    they may end in CRLF. It's refused if a line has another form, a number repeats, the columns
    differ between lines, or there's no segment but 0.
  - The input follows `absorb`'s rules, including `--skip-invalid`, and may be endless. If a line
    stops the run, the labels before it have all been printed.

Costs and distances are compared exactly, and a distance that equals D is within it.

The exit code is 2 for a wrong option, and 1 if a command fails, even if it's only that the disk is
too full for what it prints. `absorb` has saved its baskets by then.

**After a kill, run the same command again.** The store remembers how much of its input it has, checks
that the input still begins with those bytes, and goes on from there. That also picks up lines that
were appended. For a new input, pass a higher `--batch` number, such as the date. That's refused
while the last batch is unfinished, unless you add `--abandon`. With no `--batch`, the number is 1.

A new batch doesn't take out the baskets of the last, even an abandoned one. Any that you give again
are counted twice. So when `absorb` refuses a changed input, or a new batch while the last is
unfinished, it says how many lines it has read. Leave those out of the new batch.

**Speed.** A save never overwrites the last one, so `create --spare PERCENT` keeps a share of the
file free, 25 by default. With less, the file holds more clusters but is synced more often. At 50
it's only synced about once a second, unless the cache of 64 MiB of pages fills. On one machine, a
million baskets of 8 columns took 0.6 s in a 1M store and 6 s in a 64M one, or 0.4 s and 3 s at 50.
`show` and `segments` hold all the clusters in memory. On four cores, a 64M store of a million
clusters took each about 125 MB and under a second. `segments` took 4 s when the clusters were
almost as far from each of 500 groups. `resize` reads every page, and took 1.5 s and 13 MB for a
store of 1 GB.

## What's proved
The proofs are about the clusters in memory, and where and in what order things are written. Three
things that they rely on are only tested:
- That the store opens again with what was saved. That needs each page to read back as it was
  written, the header to lead to the right pages, and no page in use to be overwritten or cut off.
- That the options and lines that you give reach these rules unchanged, and that the answers are
  printed correctly.
- That the floats which find a nearest center are close enough to the true distances. Close calls
  are settled exactly, and `label` uses no floats.

The rules:
- **Totals.** Absorbing a basket adds exactly its count, amounts and squares to the tree's totals,
  and one that fails adds nothing. No split, and no step of a rebuild, changes them. Each branch's
  totals equal those of the entries below it.
- **The nearest cluster.** At each level of the tree, a basket goes to the nearest center, and to
  the first of a tie.
- **Joining.** A basket joins the cluster that it reaches just when the result is within the width
  limit, and so is the basket's distance from the center before the join. Otherwise it joins none.
  Both tests are exact. The same goes for each cluster that a rebuild moves singly, by the distance
  between the centers. However big a cluster is, it never takes in a group whose average differs
  from its own by more than the limit in any column.
- **Width.** No cluster is wider than the limit, even during a rebuild, and none that's wider is
  written or accepted from the file. The limit never falls while baskets are absorbed, and each
  rebuild raises it by more than a thirty-second.
- **The allowance.** The file starts at 8 KiB, and nothing is written beyond the store's size.
  Opening and saving don't change that size. `resize` is proved to write within the new size. That
  the file also stays within the old one until the change is only tested.
- **Room to save.** A save has a free page for each part of the tree that has changed, and leaves
  none out, because room is checked before every step. That the check passes is proved only for a
  run that starts with an empty store, until its cache first fills. Each step of a rebuild moves at
  least one basket out of the old tree.
- **The order of a save.** Its pages are synced before its header is written, and the header has the
  current limit, count and place in the input. A save syncs one copy of the header before it writes
  the other. On opening a store, `absorb` syncs the file and its name, and rewrites the header,
  starting with the copy that it didn't read. When a run ends, or stops at a bad line, all that it
  wrote has been synced. That it has written all of its baskets by then is only tested.
- **Resizing.** Each page that `resize` copies has the same clusters or totals as one that it read,
  and is synced before the next header. Each header has the old size or the one that you asked for,
  and the same limit, counts, batch and place in the input. If it's refused because the store is in
  use or the size is too small, it has written nothing. The rest is only tested: that `show` prints
  the same afterwards, that the new size and `--spare` take effect, and that the file is cut before
  a smaller size is recorded.
- **Long lines.** `absorb` and `label` never ask for more than 1,048,577 bytes of their baskets at
  once. The memory that they then use was only measured by hand, at about 2 MB more for a line of
  2 GB. `label` took under 3 MB for a million baskets, and the same for 50 million.
- **Segments add up.** With segment 0, their sizes, sums and squares are exactly those of the
  clusters that were read, and there are at most K others. That all of a store's clusters are read,
  even in the middle of a rebuild, is only tested.
- **The sample that starts the groups.** It has just the clusters that hold one of the 500 evenly
  spaced baskets, once each and in order. No unbroken run of clusters with a five-hundredth of the N
  baskets is passed over. That a sample is taken just when there are more than 500 clusters, that
  they're in rank order, and how many copies each counts as, are only tested.
- **Merging.** Each merge is of the pair of groups that's exactly the cheapest at the time, with a
  tie going to the earliest first member and then the earliest second. Merging stops at K groups.
- **A cluster's group.** The group that's chosen for a cluster is the first of the nearest. Segment
  0 is chosen just when that's farther than D, or there's no group. A group is never chosen if its
  average differs from the cluster's by more than D in any column. That the cluster is then added
  to the chosen segment is only tested.
- **Labels.** A basket's label is its exactly nearest segment, the lowest of a tie, and is 0 just
  when every segment is farther than D.
- **Only reading.** `segments` and `label` can't change any file, apart from printing.

## What's checked as it runs
Each page that's read has to match the checksum, the level and the totals that its parent has for
it, and its clusters have to be within the width limit. Before each step, there has to be room to
save it. If any of that fails, the store is reported as damaged, and its last save stays as it was.

## What's only tested
- Reading baskets, printing clusters, and writing pages and headers and reading them back.
- How clusters are ranked, and that `show` and `show --sums` line up.
- Which lines are too long or begin with a spreadsheet's error, and refusing, skipping and resuming
  past them.
- That the floats are close enough, on exact ties at every size. Each basket and each step of a
  rebuild is also compared with an exact model, in up to five columns.
- That there's room for each step once the tree has been read back from its pages, and that a page
  which is counted as free isn't part of the last save.
- That a store is rebuilt just when it's full, that a rebuild only moves a leaf whole if it has no
  room for its last cluster, and that rebuilding ends with room for the basket.
- The width that a rebuild aims for, to within a thousandth or two.
- Resuming. A simulated run is stopped at each of its writes, by a kill, a power cut or a disk
  error, and has to end with the very same clusters. The built program is killed too.
- That `resize` is refused just when the trees don't fit, the least size that it gives, and that
  `absorb` then goes by the new size. A simulated resize is stopped at each of its writes, and has
  to leave the same trees at the old size or the new, or at the old after an error.
- Batches: that a repeated command counts nothing twice, that a stopped one holds up the next, and
  that the refusals warn of counting twice.
- Which clusters are large enough to start a group, and how segments are ranked and numbered. The
  segments are compared with a plain model in fractions, on small sets of clusters with many ties.
  So are the starting groups and their copies, on sets of more than 500.
- Rounding and printing a segment's width, reading a file of segments, and printing labels with
  their line numbers. `label`'s rules for lines are compared with `absorb`'s.
- The exit code when the output's disk is full.
- That `segments` lets go of the store before it prints.
- Damaged files, commands that run at the same time and how long they wait for each other, saving
  every second, and the cache's limit.
