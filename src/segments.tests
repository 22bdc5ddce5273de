import random
import ./helpers { copies, totals_of_clusters }
import ./model
import ./segment_model { random_clusters }

fn sizes(segments: Segments) -> (List<Int>, Int) {
  (segments.ranked.map(segment => Int(segment.count)), segments.rest?.count else 0)
}

test "with no cluster that's large enough, all go to segment 0" {
  expect sizes(of_clusters([copies(2, [0]), copies(1, [5])], Options { count: 3, min_size: 3 }))
    == ([], 3)
  expect of_clusters([], Options { count: 3 }) == Segments { ranked: [], rest: none }
}

test "a cluster that's as near to two groups goes to the earlier" {
  clusters = [copies(1, [5]), copies(3, [0]), copies(4, [10])]
  expect sizes(of_clusters(clusters, Options { count: 2, min_size: 2 })) == ([5, 3], 0)
}

test "a cluster at the limit's distance is within it" {
  clusters = [copies(9, [0, 0]), copies(1, [3, 4])]
  expect sizes(of_clusters(clusters, Options { count: 1, min_size: 2, within: 5 })) == ([10], 0)
  expect sizes(of_clusters(clusters, Options { count: 1, min_size: 2, within: 4.999 })) == ([9], 1)
}

test "a group that receives nothing is dropped, even though large clusters made it" {
  clusters = [copies(5, [0]), copies(5, [10]), copies(2, [1000])]
  expect sizes(of_clusters(clusters, Options { count: 2, within: 4 })) == ([2], 10)
  expect sizes(of_clusters([copies(2, [7]), copies(2, [7])], Options { count: 2 })) == ([4], 0)
}

test "segments are ranked by what they received" {
  clusters = [copies(3, [0]), copies(2, [10]), copies(1, [11]), copies(1, [12])]
  expect sizes(of_clusters(clusters, Options { count: 2, min_size: 2 })) == ([4, 3], 0)
}

test "the segments are those of the model, and add up to the clusters" (seed: u64) {
  var rng = random.new(seed)
  clusters = random_clusters(edit rng)
  limits: [Width?; 7] = [none, none, 0, 0.5, 1, 2, 1_000_000_000]
  (count, min_size, within) = (1 + rng.below(6), 1 + rng.below(3), limits[rng.below(7)])
  Segments { ranked, rest } = of_clusters(clusters, Options { count, min_size, within })
  plain = clusters.map(cluster => model.of_summary(cluster))
  expect (ranked.map(group => model.of_summary(group)), rest.map(group => model.of_summary(group)))
    == segment_model.segments(plain, count, min_size, within)

  all = if rest is some(last) { ranked + [last] } else { ranked }
  expect totals_of_clusters(all) == totals_of_clusters(clusters)
}
