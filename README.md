# clusters

This program finds groups of similar shopping baskets, for analysts who can't keep every basket. A
basket is a row of whole numbers, one for each product category, such as items bought or cents
spent. You feed any number of baskets to a *store*, which is one file that never outgrows the size
that you give it.

The store doesn't keep the baskets. It keeps a tree of *clusters*, each of which is only a count,
sums and sums of squares. A new basket joins a nearby cluster, or else starts its own. When the file
is full, the clusters are allowed to be wider, and the tree is rebuilt in place.

## Getting started
Build the program from the top of this project, and go to an empty folder to try it:

    stet build -o tmp/clusters
    export PATH="$PWD/tmp:$PATH"
    cd "$(mktemp -d)"

Make a store, give it two days' baskets, and print each cluster's size and center:

    $ printf '# milk,bread,beer\n2,1,0\n3,1,0\n0,0,12\n2,2,0\n0,1,11\n' > monday.csv
    $ clusters create shop.clusters --columns 3 --size 1M --width 3
    $ clusters absorb shop.clusters monday.csv
    absorbed 5 baskets, 5 in all
    $ printf '3,2,0\n' | clusters absorb shop.clusters --batch 2
    absorbed 1 basket, 6 in all
    $ clusters show shop.clusters
    4,2.500,1.500,0.000
    2,0.000,0.500,11.500

A real store has thousands of clusters. For a campaign, boil them down to a few *segments* and keep
those in a file. Each line has a segment's number, size, width and center. Then label any baskets
with them, while the store moves on. Here the basket on line 4 is near neither, so it gets 0:

    $ clusters segments shop.clusters --count 2 > campaign.csv
    $ cat campaign.csv
    1,4,1.155,2.500,1.500,0.000
    2,2,1.414,0.000,0.500,11.500
    $ printf '# milk,bread,beer\n0,0,10\n3,1,1\n400,0,0\n' | clusters label campaign.csv --within 5
    2,2
    3,1
    4,0

## Commands
- **`create STORE --columns N --size BYTES`** makes an empty store for baskets of N amounts.
  `--width` is the first width limit, which is 0 by default. A cluster's width is the root mean
  square distance between two of its baskets. The same limit bounds how far a basket can be from the
  center of a cluster that it joins. `--spare` is explained under "Speed and memory".
- **`resize STORE --size BYTES`** changes a store's size, up or down, and none of its clusters. It
  takes `--size` and `--spare` as `create` does, so `--spare` is 25 again unless you give it. The
  width limit and the place in the input stay as they are. It's refused while `absorb` is running.
  - If the clusters don't fit, it's refused, and tells you the least size that would do. A lower
    `--spare` needs less. At that least size the store is full, so new baskets soon widen it.
  - It works in place, and needs no other disk space. After a kill or a power cut, the store has
    the old size or the new one, and you can run it again.
- **`absorb STORE [INPUT]`** adds baskets from a file or standard input. Each is a line of 32-bit
  whole numbers with commas between them, and has to end with a newline. Blank lines and those that
  begin with `#` are ignored. Any line may have up to 1,048,576 bytes before its newline, counting a
  carriage return. An invalid line, such as a heading or one that's too long, stops the run unless
  you pass `--skip-invalid`.
  - A spreadsheet's error isn't a comment. A line is invalid if its whole first cell, apart from
    spaces around it, is `#N/A`, `#DIV/0!`, `#VALUE!`, `#REF!`, `#NAME?`, `#NUM!` or `#NULL!`.
- **`show STORE`** prints each cluster's size and center, the largest first. With `--sums`, it
  prints the size, the exact sums and then the sums of squares. It works while `absorb` is running.
  - The order is the same either way. Clusters of one size go by their exact centers, and then by
    their sums of squares, each lowest first and column by column.
- **`status STORE`** checks every page in use, and prints the counts, the width limit and how much
  of the input has been read.
- **`segments STORE --count K`** prints up to K segments, the largest first, as
  `number,size,width,center…`. K is 1 to 500. Up to 500 clusters each start a group, and the
  cheapest two groups are merged until at most K are left. For sizes m and n, the cost is m·n/(m+n)
  times the squared distance between the centers. Then every cluster goes whole to the nearest
  group, and what a group receives is a segment. It works while `absorb` is running.
  - If more than 500 clusters could start a group, a sample of them does. Their N baskets are
    numbered from 0, taking the clusters in `show`'s order, and a cluster starts a group if it holds
    basket ⌊i·N/500⌋ for some i from 0 to 499. While groups are merged, one of n baskets counts as
    ⌊N/(500·n)⌋ copies of itself, or as one if that's 0. The segments hold no copies.
  - Two options keep rare bulk orders from taking over the groups. With `--min-size M`, a cluster
    needs M baskets to start a group. With `--within D`, one that's farther than D from every group
    goes to segment 0, which is printed last. They all go there if none starts a group.
  - With `--sums`, it prints the number, the size, the exact sums and then the sums of squares.
- **`label SEGMENTS [INPUT]`** prints `line,segment` for each basket in a file or standard input,
  where `line` is its line number. The segment is the one, other than 0, whose printed center is
  nearest, and the lowest number wins a tie. With `--within D`, it's 0 if that's farther than D.
  - SEGMENTS is what `segments` printed without `--sums`. You can delete or reorder its lines, and
    they may end in CRLF. It's refused if a line has another form, a number repeats, the columns
    differ between lines, or there's no segment but 0.
  - The input follows `absorb`'s rules, including `--skip-invalid`, and may be endless. If a line
    stops the run, the labels before it have all been printed.

Costs and distances are compared exactly, and a distance that equals D is within it.

The exit code is 2 for a wrong option, and 1 if a command fails, even if it's only that the disk is
too full for what it prints. `absorb` has saved its baskets by then.

## Resuming, and new inputs
After a kill, run the same command again. The store remembers how much of its input it has, checks
that the input still begins with those bytes, and goes on from there. That also picks up lines that
were appended.

Each input is a *batch*, with a number that's 1 by default. For a new input, pass a higher `--batch`
number, such as the date. That's refused while the last batch is unfinished, unless you add
`--abandon`.

A new batch doesn't take out the baskets of the last, even an abandoned one. Any that you give again
are counted twice. So when `absorb` refuses a changed input, or a new batch while the last is
unfinished, it says how many lines it has read. Leave those out of the new batch.

## Limits
These can make the segments less useful, with no warning:
- Rare bulk orders can widen a whole store for good. With 1% of them, a 1M store put 99% of a
  million baskets in one cluster. No option of `segments` can undo that.
- In a roomy store most clusters are tiny, so `--min-size` can leave few groups, or none.
- When the groups start from a sample, a kind of basket with under a five-hundredth of the baskets
  may get no group, and there may be fewer than K segments.
- The sample is evenly spaced, so it can miss a larger kind too, if that kind's clusters alternate
  with another's in `show`'s order.

These matter when you run it:
- A live stream needs a higher `--batch` when it's restarted, and `--abandon` if it was killed.
  Otherwise `absorb` reads and drops as many bytes as the batch had, and then refuses.
- Don't copy a store, or copy over it, during `absorb`. The copy or the store can end up damaged.
- A carriage return alone doesn't end a line. So an export that ends its lines that way, and has a
  `#` heading, is one comment.
- A reader that's suspended, such as a `status` after Ctrl-Z, holds up `absorb`.
- The report of a skipped line goes to standard error, and is lost if that can't be written.

## Speed and memory
A save never overwrites the last one, so `create --spare PERCENT` keeps a share of the file free,
25 by default. With less, the file holds more clusters but is synced more often. At 50 it's only
synced about once a second, unless the cache of 64 MiB of pages fills.

These figures were measured by hand, on one machine with four cores:
- `absorb` took 0.6 s for a million baskets of 8 columns in a 1M store, and 6 s in a 64M one. With
  `--spare 50`, it took 0.4 s and 3 s.
- `show` and `segments` hold all the clusters in memory. For a 64M store of a million clusters, each
  took about 125 MB and under a second. `segments` took 4 s when the clusters were almost as far
  from each of 500 groups.
- `resize` reads every page, and took 1.5 s and 13 MB for a store of 1 GB.
- `label` took under 3 MB for a million baskets, and the same for 50 million. A line of 2 GB took
  about 2 MB more, in `absorb` or `label`.

## What's proved, and what's only tested
In short, it's proved that the clusters in memory count each basket once and stay within the width
limit, that nothing is written beyond the store's size, and that the segments add up. It's only
tested that a store reads back as it was saved, that it resumes after a kill, and that input and
output are handled correctly. The two lists below have the details, topic by topic.

### Proved
Each of these holds for every input, given the first three items under "Only tested".
- **Totals.** Absorbing a basket adds exactly its count, amounts and squares to the tree's totals,
  and one that fails adds nothing. No split, and no step of a rebuild, changes them. Each branch's
  totals equal those of the entries below it.
- **Joining.** At each level of the tree, a basket goes to the nearest center, and to the first of a
  tie. It joins the cluster that it reaches just when the result is within the width limit, and so
  is its distance from the center before the join. Otherwise it joins none. The same goes for each
  cluster that a rebuild moves singly, by the distance between the centers. However big a cluster
  is, it never takes in a group whose average differs from its own by more than the limit in any
  column.
- **Width and rebuilding.** No cluster is wider than the limit, even during a rebuild, and none
  that's wider is written or accepted from the file. The limit never falls while baskets are
  absorbed, and each rebuild raises it by more than a thirty-second. Each step of a rebuild moves at
  least one basket out of the old tree.
- **The file's size.** The file starts at 8 KiB, and nothing is written beyond the store's size.
  Opening and saving don't change that size, and `resize` writes within the new one.
- **Room to save.** A save has a free page for each part of the tree that has changed, and leaves
  none out, because room is checked before every step. That check always passes in a run that starts
  with an empty store, until its cache first fills.
- **Saving.** A save's pages are synced before its header is written, and the header has the current
  limit, count and place in the input. A save syncs one copy of the header before it writes the
  other. On opening a store, `absorb` syncs the file and its name, and rewrites the header, starting
  with the copy that it didn't read. When a run ends, or stops at a bad line, all that it wrote has
  been synced.
- **Resizing.** Each page that `resize` copies has the same clusters or totals as one that it read,
  and is synced before the next header. Each header has the old size or the one that you asked for,
  and the same limit, counts, batch and place in the input. If it's refused because the store is in
  use or the size is too small, it has written nothing.
- **Lines.** `absorb` and `label` never ask for more than 1,048,577 bytes of their baskets at once.
- **The sample.** It has just the clusters that hold one of the 500 evenly spaced baskets, once each
  and in order. No unbroken run of clusters with a five-hundredth of the N baskets is passed over.
- **Merging.** Each merge is of the pair of groups that's exactly the cheapest at the time, with a
  tie going to the earliest first member and then the earliest second. Merging stops at K groups.
- **Segments.** With segment 0, their sizes, sums and squares are exactly those of the clusters that
  were read, and there are at most K others. The group that's chosen for a cluster is the first of
  the nearest. Segment 0 is chosen just when that's farther than D, or there's no group. A group is
  never chosen if its average differs from the cluster's by more than D in any column.
- **Labels.** A basket's label is its exactly nearest segment, the lowest of a tie, and is 0 just
  when every segment is farther than D.
- **Sharing a store.** `segments` and `label` can't change any file, apart from printing.

### Only tested
The proofs rely on the first three of these.
- **Reading back.** A store opens again with what was saved. That needs each page and header to read
  back as it was written, the header to lead to the right pages, and no page in use to be counted as
  free, overwritten or cut off.
- **Input and output.** The options, baskets and files of segments that you give reach the rules
  unchanged. The answers are ranked, numbered, rounded and printed correctly, and `show` lines up
  with `show --sums`. A command exits 1 when its output's disk is full.
- **Floats.** The floats that find a nearest center are close enough to the true distances, which is
  tried on exact ties at every size. Close calls are settled exactly, and `label` uses no floats.
- **Width and rebuilding.** A store is rebuilt just when it's full, and rebuilding ends with room
  for the basket. A leaf only moves whole if there's no room for its last cluster. The new limit is
  the one that's aimed for, to within a thousandth or two. Each basket and each step of a rebuild is
  compared with an exact model, in up to five columns.
- **The file's size.** During `resize`, the file stays within the old size until the change, and is
  cut before a smaller size is recorded.
- **Room to save.** There's room for each step once the tree has been read back from its pages, and
  the cache keeps to its limit.
- **Saving.** `absorb` saves about once a second, and has written all of its baskets when it ends.
- **Resuming.** A simulated run is stopped at each of its writes, by a kill, a power cut or a disk
  error, and has to end with the very same clusters. The built program is killed too. A repeated
  command counts nothing twice, a stopped batch holds up the next, and the refusals warn of counting
  twice.
- **Resizing.** `show` prints the same afterwards, and the new size and `--spare` take effect. It's
  refused just when the trees don't fit, and gives the least size that would do. A simulated resize
  is stopped at each of its writes, and has to leave the same trees at the old size or the new, or
  at the old after an error.
- **Lines.** Lines that are too long or invalid, such as a spreadsheet's errors, are refused or
  skipped in the same way by `absorb` and `label`, and `absorb` resumes past those that it skipped.
- **The sample.** Only the clusters that are large enough can start a group, and they're taken in
  rank order. They're sampled just when there are more than 500, and each counts as the right number
  of copies. That's compared with a plain model.
- **Segments.** All of a store's clusters are read, even in the middle of a rebuild, and each is
  added to the segment that was chosen for it. The segments are compared with a plain model in
  fractions, on small sets of clusters with many ties.
- **Sharing a store.** Commands that run at the same time act as if one ran after the other, or one
  is refused. A save only waits for the readers that came before it, and `show` and `segments` let
  go of the store before they print.
- **Damage.** A damaged store is reported, and its last save stays as it was. The program checks for
  damage as it runs. Each page that's read has to match the checksum, the level and the totals that
  its parent has for it, its clusters have to be within the limit, and each step needs room to save.

## Finding your way in the code
The program is written in Stet. SPEC.md is the owner's brief, and NOTES.md has the rules that must
always hold and the finer ones that aren't given here. Check a change with `stet prove --thorough`
and then `stet test --thorough --scripts`.

| For | Read these in src/ |
|-|-|
| The commands and what they print | main, report |
| Reading baskets | lines, basket, feed |
| The store | store and its parts rebuilding and resizing, widening, relocation, locks |
| The tree of clusters | tree, node, routing, nearness, summary |
| The file | layout, header, pager, page |
| Segments and labels | segments, sampling, merging, campaign, labeling |
| Terms and lemmas for the proofs | census, room |

A module's tests are in the .tests file beside it, and each command's are in src/commands/. The
scripts in test/ try the built program. model.tests and segment_model.tests are slow, plain models
that the program is compared with, so keep them apart from the code that they check.
