// The rule for joining a cluster, written plainly in exact whole numbers. It shares no arithmetic
// with the program. How a node is split is left open, so it starts from the program's tree.
import ./node { Entry, Node }
import ./pager { Pager }
import ./summary { Amount, Summary, Width }

pub data Group { count: i128, sums: List<i128>, squares: List<i128> }

pub Group is Ordered

pub fn of_basket(amounts: [Amount]) -> Group {
  Group { count: 1, sums: amounts.map(x => i128(x)), squares: amounts.map(x => i128(x) * x) }
}

pub fn of_summary(summary: Summary) -> Group {
  sums = summary.columns.map(column => column.sum)
  Group { count: summary.count, sums, squares: summary.columns.map(column => column.squares) }
}

pub fn Group.plus(self, other: Group) -> Group {
  var total = copy self
  total.count += other.count
  for at in 0..@sums.size {
    total.sums[at] += other.sums[at]
    total.squares[at] += other.squares[at]
  }

  total
}

// Whether the root mean square distance between two of its baskets is within the limit.
pub fn Group.is_within(self, width: Width) -> Bool {
  var spread: i128 = 0
  for at, sum in @sums { spread += @count * @squares[at] - sum * sum }
  2_000_000 * spread <= i128(width.units) * width.units * @count * (@count - 1)
}

// The square of the distance between the centers, as a numerator and a denominator.
fn Group.squared_distance(self, other: Group) -> (i128, i128) {
  var total: i128 = 0
  for at, sum in @sums {
    difference = sum * other.count - other.sums[at] * @count
    total += difference * difference
  }

  (total, @count * @count * other.count * other.count)
}

// Together they have to be within the limit, and so does the distance between their centers.
pub fn Group.can_join(self, other: Group, width: Width) -> Bool {
  (numerator, denominator) = @squared_distance(other)
  @plus(other).is_within(width)
    and 1_000_000 * numerator <= i128(width.units) * width.units * denominator
}

fn first_nearest(entries: [Entry], to: Group) -> Entry {
  var best = 0
  for at, entry in entries {
    (a, b) = (
      of_summary(entry.summary).squared_distance(to),
      of_summary(entries[best].summary).squared_distance(to),
    )
    if a.0 * b.1 < b.0 * a.1 { best = at }
  }

  entries[best]
}

fn child(entry: Entry, pager: Pager) -> Node {
  match entry.below {
    :nothing => panic("a branch's entries have children")
    :stored(link) => pager.read(link)
    :loaded(node) => node
  }
}

// The clusters below a node, in the order of the tree.
pub fn clusters(node: Node, pager: Pager) -> List<Group> {
  if node.level == 0 { return node.entries.map(entry => of_summary(entry.summary)) }
  node.entries.flat_map(entry => clusters(child(entry, pager), pager))
}

pub fn last_leaf(node: Node, pager: Pager) -> List<Group> {
  if node.level == 0 { return clusters(node, pager) }
  last_leaf(child(node.entries[node.entries.size - 1], pager), pager)
}

fn nearest_leaf(node: Node, to: Group, pager: Pager) -> Node {
  if node.level == 0 { return node }
  nearest_leaf(child(first_nearest(node.entries, to), pager), to, pager)
}

// A tree's clusters once this group is added, sorted, or none if that would take a leaf too many.
pub fn after_adding(
  root: Node,
  added: Group,
  width: Width,
  max_leaves: Int,
  pager: Pager,
) -> List<Group>? {
  var all = clusters(root, pager), has_room = pager.leaves < max_leaves
  if not all.is_empty() {
    leaf = nearest_leaf(root, added, pager)
    candidate = of_summary(first_nearest(leaf.entries, added).summary)
    if candidate.can_join(added, width) {
      all.remove(all.find(candidate) else panic("the leaf is in the tree"))
      return (all + [candidate.plus(added)]).sorted()
    }

    if leaf.entries.size < pager.layout.capacity() { has_room = true }
  }

  if has_room { (all + [added]).sorted() } else { none }
}
