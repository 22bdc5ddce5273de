import random
import ./helpers { copies }
import ./model
import ./segment_model

test "groups start with the largest cluster, and then the lowest center, column by column" {
  ranked = [copies(3, [9, 9]), copies(2, [-10, 7]), copies(2, [-9, 2]), copies(2, [-9, 10])]
  expect starting_groups([copies(1, [-99, 0])] + ranked.reversed(), 2) == ranked
  expect starting_groups(ranked, 4).is_empty()
}

test "500 clusters that are large enough all start a group, and none is copied" {
  ranked = [copies(100_000, [0])] + List.filled_by(499, at => copies(2, [at]))
  expect starting_groups([copies(1, [0])] + ranked.reversed(), 2) == ranked
}

test "of more than 500, those that hold an evenly spaced basket do" {
  singles = List.filled_by(501, at => copies(1, [at]))
  expect starting_groups(singles, 1) == singles[..500]

  // Of 1,500 baskets, every third is chosen. The first 300 of those are all in one cluster.
  clusters = [copies(900, [-1])] + List.filled_by(600, at => copies(1, [at]))
  expect starting_groups(clusters, 1)
    == [clusters[0]] + List.filled_by(200, i => copies(3, [3 * i]))
}

// Up to five kinds of basket, which are a million apart. Each is a run of clusters of one size, and
// there are often more than 500 in all.
fn random_kinds(edit rng: random.Rng) -> List<List<Summary>> {
  List.filled_by(1 + rng.below(5), kind => {
    size = [1, 1, 2, 3, 40, 1 << 36][rng.below(6)]
    clusters = [1 + rng.below(5), 250, 1 + rng.below(600)][rng.below(3)]
    List.filled_by(clusters, at => copies(size, [kind * 1_000_000 + at / 2, -(at % 2)]))
  })
}

test "a kind with a five-hundredth of the baskets gets a group, whatever its clusters' size" (
  seed: u64,
) {
  var rng = random.new(seed)
  kinds = random_kinds(edit rng)
  clusters = kinds.flat_map(kind => kind)
  groups = starting_groups(clusters, 1)
  total = clusters.sum(cluster => Int(cluster.count))

  // With their copies, they never have more baskets than the store, so merging can count them.
  expect groups.size <= 500 and groups.sum(group => Int(group.count)) <= total
  for number, kind in kinds {
    if 500 * kind.sum(cluster => Int(cluster.count)) >= total {
      expect groups.any(group => group.columns[0].sum / group.count / 1_000_000 == number)
    }
  }
}

test "the starting groups are those of the model" (seed: u64) {
  var rng = random.new(seed)
  var clusters = random_kinds(edit rng).flat_map(kind => kind)
  rng.shuffle(edit clusters)
  min_size = 1 + rng.below(3)
  expect starting_groups(clusters, min_size).map(group => model.of_summary(group))
    == segment_model.starting_groups(clusters.map(cluster => model.of_summary(cluster)), min_size)
}
