// The `clusters` command, which drives the storage engine in store.stet.
import cli
import io
import settings
import ./campaign
import ./feed
import ./header
import ./labeling
import ./layout { Allowance, Columns, SparePercent }
import ./locks
import ./merging { GroupCount }
import ./pager
import ./report
import ./sampling { MinSize }
import ./segments
import ./store
import ./summary { Width }

// Nothing else can write to a file, so nothing else can make a store grow.
claim never uses files except [
  files.read,
  io.open_to_write,
  io.sync_parent,
  io.File.sync,
  locks.try_lock,
  store.create,
  header.write,
  pager.Pager.write,
  pager.Pager.trim,
]

// However long a line is, no more of the input is asked for at once than a mebibyte and a newline.
// The reader's buffer only grows to fit what's asked for, and there's no other way to read from it.
claim before io.Reader.fill(_, size) { size <= 1_048_577 }
claim never uses Stdin except [io.reader_or_stdin, io.Reader.fill]

// Console can't fail, so output that it lost would end in exit 101, with no reason.
claim never uses Console except [io.with_stdout, io.write_stdout, cli.read, cli.report]

// Groups similar shopping baskets into clusters, in a file of a fixed size.
type Command =
  // make an empty store
  | create(store: cli.File, CreateOptions)
  // change a store's size, and none of its clusters
  | resize(store: cli.File, ResizeOptions)
  // add baskets, or resume adding them
  | absorb(store: cli.File, input: cli.FileOrDash?, AbsorbOptions)
  // print each cluster's size and center
  | show(store: cli.File, ShowOptions)
  // check every page, and describe the store
  | status(store: cli.File)
  // boil the clusters down to a few segments
  | segments(store: cli.File, SegmentsOptions)
  // print each basket's segment
  | label(segments: cli.File, input: cli.FileOrDash?, LabelOptions)

data CreateOptions {
  columns: Columns,          // how many amounts a basket has
  size: Text,                // the most that the file may take, such as 500K or 64M
  width: Width = 0,          // the width limit to begin with
  spare: SparePercent = 25,  // the share kept free for saving; 50 is fastest, 0 holds the most
}

data ResizeOptions {
  size: Text,                // the most that the file may take, such as 500K or 64M
  spare: SparePercent = 25,  // the share kept free for saving; 50 is fastest, 0 holds the most
}

data AbsorbOptions {
  batch: Size = 1,     // the input's number: the last one resumes, and a higher one begins anew
  abandon: Bool,       // begin a new batch even though the last is unfinished
  skip_invalid: Bool,  // report an invalid line and go on
}

data ShowOptions {
  sums: Bool,  // print exact sums and sums of squares, in place of the center
}

data SegmentsOptions {
  count: GroupCount,      // the most segments, not counting segment 0
  min_size: MinSize = 1,  // the fewest baskets in a cluster that starts a group
  within: Width?,         // send a cluster to segment 0 if it's farther than this from every group
  sums: Bool,             // print exact sums and sums of squares, in place of the width and center
}

data LabelOptions {
  within: Width?,      // label a basket 0 if it's farther than this from every segment
  skip_invalid: Bool,  // report an invalid line and go on
}

Command is cli.Cli

CreateOptions is cli.Cli {
  columns as "--columns N", size as "--size BYTES", spare as "--spare PERCENT"
}

ResizeOptions is cli.Cli { size as "--size BYTES", spare as "--spare PERCENT" }
AbsorbOptions is cli.Cli { batch as "--batch N" }
ShowOptions is cli.Cli

SegmentsOptions is cli.Cli {
  count as "--count K", min_size as "--min-size M", within as "--within D"
}

LabelOptions is cli.Cli { within as "--within D" }

fn parse_allowance(text: Str) -> Allowance {
  size = settings.SizeBase.binary.parse_size(text)
    else fail cli.invalid("clusters", "--size has to be a size, such as 500K or 64M")
  Allowance.of(size) else fail cli.invalid("clusters", "--size has to be at most 16T")
}

fn too_small(columns: Columns, spare: SparePercent) -> cli.Error {
  least = layout.least_allowance(columns, spare)
  cli.invalid("clusters", "--size has to be at least {least / 1024}K for this store")
}

fn create(path: Path, options: CreateOptions) {
  planned = layout.plan(parse_allowance(options.size), options.columns, options.spare)
    else fail too_small(options.columns, options.spare)
  store.create(path, planned, options.width)
}

fn resize(path: Path, options: ResizeOptions) {
  store.resize(path, parse_allowance(options.size), options.spare) catch store.BelowLeast(below) {
    fail too_small(below.columns, options.spare)
  }
}

fn absorb(path: Path, input_path: Path?, options: AbsorbOptions) {
  var input = io.reader_or_stdin(input_path), opened = store.open_to_write(path)
  before = opened.baskets
  feed.absorb(edit opened, edit input, feed.Options {
    batch: options.batch,
    abandons: options.abandon,
    skips_invalid: options.skip_invalid,
  })

  added = opened.baskets - before
  noun = if added == 1 { "basket" } else { "baskets" }
  io.with_stdout(add => add("absorbed {added} {noun}, {opened.baskets} in all\n"))
}

// The store is closed before anything is printed, so that a slow reader can't hold up a writer.
fn show(path: Path, options: ShowOptions) {
  clusters = report.ranked_clusters(store.open_to_read(path))
  io.with_stdout(add => for cluster in clusters { add(report.cluster_line(cluster, options.sums)) })
}

fn status(path: Path) {
  text = report.status(store.open_to_read(path))
  io.write_stdout(text)
}

fn print_segments(path: Path, options: SegmentsOptions) {
  claim never uses files except [files.read, locks.try_lock]

  found = segments.of_store(path, segments.Options {
    count: options.count,
    min_size: options.min_size,
    within: options.within,
  })

  lines = report.segment_lines(found, options.sums)
  io.with_stdout(add => for line in lines { add(line) })
}

fn label(path: Path, input_path: Path?, options: LabelOptions) {
  claim never uses files except [files.read]

  fixed = campaign.read(path)
  var input = io.reader_or_stdin(input_path)
  rules = labeling.Options { within: options.within, skips_invalid: options.skip_invalid }
  io.with_stdout(add => labeling.label(fixed, edit input, rules, add))
}

fn run() {
  match cli.read<Command>("clusters", prints_help: false) {
    :create(file, options) => create(file.path(), options)
    :resize(file, options) => resize(file.path(), options)
    :absorb(file, input, options) => absorb(file.path(), input?.path(), options)
    :show(file, options) => show(file.path(), options)
    :status(file) => status(file.path())
    :segments(file, options) => print_segments(file.path(), options)
    :label(file, input, options) => label(file.path(), input?.path(), options)
  }
}

// Prints the help that was asked for, or what's wrong with the command line. If `cli.read` printed
// the help, it would end the program before a full disk could be reported.
fn report_usage(usage: cli.Error) -> u8 {
  code = cli.report(usage)
  if Stdout.flush() is :failed(reason) { fail io.Error { path: "standard output", reason } }
  code
}

fn main() -> u8 {
  {
    run() catch cli.Error(usage) { return report_usage(usage) }
  } catch e {
    return io.report(1, "clusters: {e}")
  }

  0
}
