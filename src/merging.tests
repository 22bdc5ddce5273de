import random
import ./helpers { copies }
import ./model
import ./sampling { starting_groups }
import ./segment_model { random_clusters }

// Each group's size and first sum, once clusters of these sizes and centers are merged.
fn merged(clusters: [(Int, Int)], count: GroupCount) -> List<(Int, i128)> {
  var groups = starting_groups(clusters.map(((size, center)) => copies(size, [center])), 1)
  merge_down(edit groups, count)
  groups.map(group => (Int(group.count), group.columns[0].sum))
}

test "there may be fewer groups than were asked for" {
  expect merged([(1_000_000, -1)] + List.filled_by(500, at => (1, at)), 3)
    == [(1_000_000, -1_000_000)]
}

test "the copies in the fullest store can all be merged" {
  (size, lowest) = (1 << 36, -2147483648)
  large = List.filled(each(0, 1, 200), (16 * size, lowest))
  small = List.filled(4096 - 16 * large.size, (size, lowest))
  [(count, sum)] = merged(large + small, 1) else panic("one was asked for")
  expect 1 << 47 < count <= 1 << 48 and sum == i128(count) * lowest
}

test "two small groups merge before two large ones that are nearer" {
  expect merged([(100, 0), (100, 1), (1, 50), (1, 59)], 3) == [(100, 0), (100, 100), (2, 109)]
}

test "a merged group keeps the earlier rank, though it has outgrown those before it" {
  expect merged([(3, 100), (2, 0), (2, 1)], 2) == [(3, 300), (4, 2)]
}

test "a tie goes to the earliest first member, and then the earliest second" {
  expect merged([(2, 0), (2, 10), (1, -3), (1, 13)], 3) == [(3, -3), (2, 20), (1, 13)]
  expect merged([(2, 10), (2, 20), (1, 13), (1, 23)], 3) == [(3, 33), (2, 40), (1, 23)]
  expect merged([(2, 0), (1, -3), (1, 3)], 2) == [(3, -3), (1, 3)]

  // The first and the fourth cost 12, and so do the second and the third.
  expect merged([(12, 0), (6, 50), (6, 52), (4, 2)], 3) == [(16, 8), (6, 300), (6, 312)]
}

test "huge costs that differ by one part in 2^47 are put in order" {
  (size, far) = (1 << 46, 2_000_000_000)
  expect merged([(size, -far), (size, 0), (size - 1, far)], 2)
    == [(size, i128(size) * -far), (2 * size - 1, i128(size - 1) * far)]
}

test "the groups are those of the model" (seed: u64) {
  var rng = random.new(seed)
  clusters = random_clusters(edit rng)
  (count, min_size) = (1 + rng.below(6), 1 + rng.below(3))
  var groups = starting_groups(clusters, min_size)
  merge_down(edit groups, count)
  expect groups.map(group => model.of_summary(group))
    == segment_model.groups(clusters.map(cluster => model.of_summary(cluster)), count, min_size)
}
