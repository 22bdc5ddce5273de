// Chooses the clusters that start a group, for merging.stet to merge.
import ./summary { Count, Summary }

// The most clusters that start a group. The claims below say 500 in its place, as README.md does,
// so that a wrong value here would fail their proofs and not change what they mean.
pub const max_groups = 500

pub type MinSize = Int where it >= 1

// The clusters that are large enough, by rank. If there are too many, it's a sample of them, in
// which a small one is copied to stand for those that were passed over.
pub fn starting_groups(clusters: [Summary], min_size: MinSize) -> List<Summary> {
  var large = List.filled_by(clusters.size, at => at).filter(at => clusters[at].count >= min_size)
  large.sort_with((a, b) => clusters[a].outranks(clusters[b]))
  if large.size <= max_groups { return large.map(at => clusters[at]) }

  sizes = large.map(at => clusters[at].count)
  baskets = sizes.sum(size => Int(size))
  sample(sizes, baskets).map(at => {
    clusters[large[at]].times(max(baskets / (max_groups * sizes[at]), 1))
  })
}

spec fn baskets_before(sizes: [Count], at: Int) -> Int {
  if 0 <= at <= sizes.size { sizes[..at].sum(size => Int(size)) } else { 0 }
}

// The number of one of the 500 evenly spaced baskets.
spec fn sampled(i: Int, baskets: Int) -> Int {
  opaque
  i * baskets / 500
}

// Whether one of them is numbered from `first` to just before `end`.
spec fn has_sampled_basket(first: Int, end: Int, baskets: Int) -> Bool {
  opaque
  any i in 0..500 { first <= sampled(i, baskets) < end }
}

// How many of them come before this number.
spec fn sampled_before(number: Int, baskets: Int) -> Int {
  opaque
  if baskets > 0 { (number * 500).ceil_div(baskets) } else { 0 }
}

// The positions of the clusters that hold one of `max_groups` evenly spaced baskets, when the
// baskets are numbered from 0, a cluster at a time.
fn sample(sizes: [Count], baskets: Count) -> List<Size> {
  proved require baskets == sizes.sum(size => Int(size))

  claim result.size <= 500 and every at in result { at < sizes.size }
  claim every later in 1..result.size { result[later - 1] < result[later] }
  claim every at in 0..sizes.size {
    result.has(at)
      == has_sampled_basket(baskets_before(sizes, at), baskets_before(sizes, at + 1), baskets)
  }

  // No run of clusters with a five-hundredth of the baskets is passed over.
  claim every end in 0..=sizes.size {
    every start in 0..end {
      if 500 * (baskets_before(sizes, end) - baskets_before(sizes, start)) >= baskets {
        any at in result { start <= at < end }
      }
    }
  }

  var chosen = List<Size>(), first = 0
  for at, size in sizes {
    invariant first == baskets_before(sizes, at)
    invariant chosen.size <= sampled_before(first, baskets)
    invariant every earlier in chosen { earlier < at }

    // A run that has a sampled basket has a chosen cluster.
    invariant every end in 0..=at {
      every start in 0..end {
        sampled_before(baskets_before(sizes, end), baskets)
            == sampled_before(baskets_before(sizes, start), baskets)
          or any earlier in chosen { start <= earlier < end }
      }
    }

    // Counting the sampled baskets from 0, this is the first that isn't in an earlier cluster.
    next_sampled = (first * max_groups).ceil_div(baskets)
    proof next_sampled_decides(first, first + size, baskets)
    if next_sampled * baskets / max_groups < first + size { chosen.push(at) }
    first += size
  }

  chosen
}

proof fn next_sampled_decides(first: Int, end: Int, baskets: Int) {
  require 0 <= first < end <= baskets

  spec next_sampled = sampled_before(first, baskets)
  claim next_sampled == (first * 500).ceil_div(baskets)
  claim has_sampled_basket(first, end, baskets) == (next_sampled * baskets / 500 < end)
  claim next_sampled <= sampled_before(end, baskets) <= 500
  claim (next_sampled < sampled_before(end, baskets)) == (next_sampled * baskets / 500 < end)

  prove if next_sampled * baskets / 500 < end {
    0 <= next_sampled < 500 and first <= sampled(next_sampled, baskets) < end
  }
}
